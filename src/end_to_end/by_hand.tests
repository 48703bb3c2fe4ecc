// Spells out envelopes field by field, from README.md's formats. These bytes check the program's
// encoder, so this module imports nothing of the program, and each checksum and CRC is written out.

pub data Header {
  to: Text? = none,
  origin: Text,
  name: Text,
  size: Size,
  expiry: Size,
  checksum: u64,
}

pub fn fragment(header: Header, offset: Size, route: [Str], bytes: Str, crc: u32) -> List<u8> {
  carriers = route.flat_map(carrier => sized(carrier))
  envelope('F', [header.bytes(), number(offset), number(route.size), carriers, bytes], crc)
}

pub fn acknowledgment(header: Header, crc: u32) -> List<u8> { envelope('R', [header.bytes()], crc) }

pub fn time(seconds: Size, crc: u32) -> List<u8> { envelope('T', [number(seconds)], crc) }

pub fn writer(name: Str, acknowledged: [u64], crc: u32) -> List<u8> {
  var ids = List<u8>()
  for id in acknowledged { ids.put_be64(id) }
  envelope('K', [sized(name), ids], crc)
}

// Confirms one range of one report.
pub fn receipt(id: u64, start: Size, end: Size, crc: u32) -> List<u8> {
  envelope('S', [id.be_bytes(), number(1), number(start), number(end)], crc)
}

pub const no_receipts: List<u8> = envelope('S', [], crc: 0)

fn envelope(tag: u8, fields: [[u8]], crc: u32) -> List<u8> {
  concat([[tag], sized(concat(fields)), crc.be_bytes()])
}

fn Header.bytes(self) -> List<u8> {
  rest =
    concat([sized(@origin), sized(@name), number(@size), number(@expiry), @checksum.be_bytes()])
  if @to is some(addressee) { concat([[0], sized(addressee), rest]) } else { rest }
}

fn sized(bytes: [u8]) -> List<u8> { number(bytes.size) + bytes }

fn number(value: Size) -> List<u8> {
  if value < 128 { [u8(value)] } else { [u8(128 + value % 128)] + number(value / 128) }
}
