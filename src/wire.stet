// How fragments are written for the radio. Every byte of a header comes out of a contact's
// allowance, so this is a compact format of its own. README.md has the layout.
import codec
import cursor
import leb128
import ./envelopes { Malformed }
import ./fragments { Fragment, Name, Piece, Report, UnixTime }
import ./spans { Span }

// A short name for a report, which every handset works out from the report's header.
pub data ReportId { hash: u64 }

pub ReportId is Shown, FromText {
  misfit = "must be a report's id, which is 16 hex digits"

  fn text(self) -> Text { @hash.hex(16) }

  fn read(text: Str) -> ReportId? {
    if text.size != 16 { return none }
    ReportId { hash: try (try codec.from_hex(text)).be64(0) }
  }
}

pub fn id_of(report: Report) -> ReportId {
  ReportId { hash: fragments.checksum(report_bytes(report)) }
}

pub fn encode(fragment: Fragment) -> List<u8> {
  piece = fragment.piece
  envelopes.seal(:fragment, header(fragment.report, piece.offset, piece.carriers) + piece.bytes)
}

// Returns as much of the start of a fragment as can be written in `room` bytes, or none if there's
// no room for its header and one byte.
pub fn fit(fragment: Fragment, room: Size) -> Fragment? {
  claim if result is some(part) { encode(part).size <= room }
  claim if result is some(part) {
    part.report == fragment.report and part.piece.is_part_of(fragment.piece)
  }

  piece = fragment.piece
  capacity = try envelopes.capacity(room)
  header_size = header(fragment.report, piece.offset, piece.carriers).size
  count = min(capacity - header_size, piece.bytes.size)
  if count <= 0 { return none }

  proof envelopes.varint_size_grows(header_size + count, capacity)
  Fragment { ..fragment, piece: piece.cut(Span { start: piece.offset, end: piece.offset + count }) }
}

// The fragments of a transfer, as far as the position of the first one that's damaged.
pub data Decoded { fragments: List<Fragment>, damaged_at: Size? }

pub fn decode(transfer: [u8]) -> Decoded {
  var input = cursor.new(transfer), intact = List<Fragment>()
  while not input.is_at_end() {
    position = input.position()
    fragment = read_fragment(envelopes.open_next(:fragment, edit input)) catch _ {
      return Decoded { fragments: intact, damaged_at: position }
    }

    intact.push(fragment)
  }

  Decoded { fragments: intact, damaged_at: none }
}

fn header(report: Report, offset: Size, carriers: [Name]) -> List<u8> {
  var out = report_bytes(report)
  leb128.put(edit out, u64(offset))
  leb128.put(edit out, u64(carriers.size))
  for carrier in carriers { cursor.put_length_prefixed(edit out, carrier) }
  out
}

fn report_bytes(report: Report) -> List<u8> {
  var out = List<u8>()
  cursor.put_length_prefixed(edit out, report.origin)
  cursor.put_length_prefixed(edit out, report.name)
  leb128.put(edit out, u64(report.size))
  leb128.put(edit out, u64(report.expiry))
  out.put_be64(report.checksum)
  out
}

fn read_fragment(body: [u8]) -> Fragment {
  var input = cursor.new(body), carriers = List<Name>()
  report = read_report(edit input)
  offset = input.varint_size()
  for _ in 0..input.varint_size() { carriers.push(read_name(edit input)) }
  if not (0 < input.remaining() <= report.size - offset) { fail Malformed {} }
  Fragment { report, piece: Piece { offset, bytes: input.rest, carriers } }
}

fn read_report(edit input: cursor.Cursor) -> Report {
  origin = read_name(edit input)
  name = read_name(edit input)
  size = input.varint_size()
  expiry = UnixTime.of(input.varint_size()) else fail Malformed {}
  if size == 0 { fail Malformed {} }
  Report { origin, name, size, expiry, checksum: input.be64() }
}

fn read_name(edit input: cursor.Cursor) -> Name {
  text = input.length_prefixed().utf8() else fail Malformed {}
  Name.of(text) else fail Malformed {}
}
