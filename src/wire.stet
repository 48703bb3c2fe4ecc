// How fragments and acknowledgments are written for the radio. Every byte of a header comes out of
// a contact's allowance, so this is a compact format of its own. README.md has the layout.
//
// Each part has a spec function that gives its layout. Its writer claims to produce those bytes,
// and its reader claims that if they come next, it returns the same value and moves past them.
import codec
import cursor
import leb128
import sha256
import ./envelopes { Malformed }
import ./fragments { AddressedReport, Fragment, Item, Name, Piece, Report, UnixTime }
import ./spans { Span }

// A short name for a report, which every handset works out from the report's header.
pub data ReportId { hash: u64 }

pub ReportId is Shown, FromText {
  misfit = "must be a report's id, which is 16 hex digits"

  fn text(self) -> Text { @hash.hex(16) }

  fn read(text: Str) -> ReportId? {
    if text.size != 16 { return none }
    ReportId { hash: try (try codec.from_hex(text)).be64(0) }
  }
}

pub fn id_of(report: Report) -> ReportId {
  // If a field were left out, reports that differ only in it would share a receipt.
  claim result.hash == big_endian(sha256.sha256_of(header_layout(report))[..8])

  ReportId { hash: fragments.checksum(header(report)) }
}

pub spec fn transfer_layout(sent: [Item]) -> List<u8> { sent.flat_map(item_layout) }

spec fn item_layout(item: Item) -> List<u8> {
  match item {
    :fragment(fragment) => fragment_layout(fragment)
    :acknowledgment(report) => acknowledgment_layout(report)
  }
}

pub spec fn acknowledgment_layout(report: Report) -> List<u8> {
  opaque

  claim result.size > 0

  envelopes.envelope(:acknowledgment, header_layout(report))
}

pub spec fn fragment_layout(fragment: Fragment) -> List<u8> {
  opaque

  claim result.size > 0

  envelopes.envelope(:fragment, body_layout(fragment))
}

spec fn body_layout(fragment: Fragment) -> List<u8> {
  piece = fragment.piece
  preamble_layout(fragment.report, piece.offset, piece.carriers) + piece.bytes
}

// All of a fragment's body that comes before the report's bytes.
spec fn preamble_layout(report: Report, offset: Size, carriers: [Name]) -> List<u8> {
  header_layout(report) + leb128.encoding(offset) + route_layout(carriers)
}

spec fn header_layout(report: Report) -> List<u8> {
  address_layout(report.addressee)
    + name_layout(report.origin)
    + name_layout(report.name)
    + leb128.encoding(report.size)
    + leb128.encoding(report.expiry)
    + big_endian_bytes(Int(report.checksum), 8)
}

// No name is empty, so a header that begins with its origin never begins with this.
const address_mark: u8 = 0

spec fn address_layout(addressee: Name?) -> List<u8> {
  name = addressee else return []
  [address_mark] + name_layout(name)
}

spec fn route_layout(carriers: [Name]) -> List<u8> {
  leb128.encoding(carriers.size) + carriers.flat_map(name_layout)
}

pub spec fn name_layout(name: Name) -> List<u8> { leb128.encoding(name.size) + name.bytes }

pub fn encode_fragment(fragment: Fragment) -> List<u8> {
  claim result == fragment_layout(fragment)

  piece = fragment.piece
  envelopes.seal(:fragment, preamble(fragment.report, piece.offset, piece.carriers) + piece.bytes)
}

pub fn encode_acknowledgment(report: AddressedReport) -> List<u8> {
  claim result == acknowledgment_layout(report)

  envelopes.seal(:acknowledgment, header(report))
}

// What it takes to send the byte at `at` alone.
pub spec fn least_size(report: Report, at: Size, carriers: [Name]) -> Int {
  opaque

  envelopes.sealed_size(preamble_layout(report, at, carriers).size + 1)
}

pub proof fn least_size_grows(report: Report, earlier: Size, later: Size, carriers: [Name]) {
  require earlier <= later
  claim 2 <= least_size(report, earlier, carriers) <= least_size(report, later, carriers)

  envelopes.varint_size_grows(earlier, later)
  envelopes.varint_size_grows(
    preamble_layout(report, earlier, carriers).size + 1,
    preamble_layout(report, later, carriers).size + 1,
  )
}

// Returns as much of a span of a fragment as can be written in `room` bytes, from the span's start,
// or none if there's no room for its preamble and one byte.
pub fn fit(fragment: Fragment, span: Span, room: Size) -> Fragment? {
  require fragment.piece.offset <= span.start and span.end <= fragment.piece.end()
  claim if result is some(part) { encode_fragment(part).size <= room }
  claim if result is some(part) {
    part.report == fragment.report
      and part.piece.is_part_of(fragment.piece)
      and part.piece.offset == span.start
      and part.piece.end() <= span.end
  }

  // No byte that's left out would fit in the room that remains.
  claim every at in span.start..span.end {
    needed = least_size(fragment.report, at, fragment.piece.carriers)
    match result {
      some(part) => part.piece.has(at) or fragment_layout(part).size + needed > room
      none => needed > room
    }
  }

  piece = fragment.piece
  prove every at in span.start..span.end {
    2
      <= least_size(fragment.report, span.start, piece.carriers)
      <= least_size(fragment.report, at, piece.carriers)
  } by {
    least_size_grows(fragment.report, span.start, at, piece.carriers)
  }

  capacity = try envelopes.capacity(room)
  preamble_size = preamble(fragment.report, span.start, piece.carriers).size
  proof if capacity <= preamble_size {
    envelopes.varint_size_grows(capacity + 1, preamble_size + 1)
  }

  proof envelopes.varint_size_grows_by_one(capacity)
  count = min(capacity - preamble_size, span.end - span.start)
  if count <= 0 { return none }

  proof envelopes.varint_size_grows(preamble_size + count, capacity)
  Fragment { ..fragment, piece: piece.cut(Span { start: span.start, end: span.start + count }) }
}

// The items of a transfer, as far as the position of the first one that's damaged.
pub data Decoded { items: List<Item>, damaged_at: Size? }

pub fn decode_transfer(transfer: [u8]) -> Decoded {
  claim every sent: List<Item> {
    if transfer == transfer_layout(sent) { result.items == sent and result.damaged_at is none }
  }

  // Whole items are read whatever follows them.
  claim every sent: List<Item> {
    if transfer.starts_with(transfer_layout(sent)) { sent.is_prefix_of(result.items) }
  }

  var input = cursor.new(transfer), intact = List<Item>()
  while not input.is_at_end() {
    invariant every sent: List<Item> {
      if transfer == transfer_layout(sent) {
        intact.is_prefix_of(sent) and input.rest == transfer_layout(sent[intact.size..])
      }
    }

    invariant every sent: List<Item> {
      if transfer.starts_with(transfer_layout(sent)) and not sent.is_prefix_of(intact) {
        intact.is_prefix_of(sent) and input.rest.starts_with(transfer_layout(sent[intact.size..]))
      }
    }

    prove every sent: List<Item> {
      if transfer.starts_with(transfer_layout(sent)) and not sent.is_prefix_of(intact) {
        intact.size < sent.size
          and transfer_layout(sent[intact.size..])
            == item_layout(sent[intact.size]) + transfer_layout(sent[intact.size + 1..])
          and input.rest.starts_with(item_layout(sent[intact.size]))
      }
    }

    position = input.position()
    item = read_item(edit input) catch _ { return Decoded { items: intact, damaged_at: position } }

    intact.push(item)
  }

  Decoded { items: intact, damaged_at: none }
}

fn preamble(report: Report, offset: Size, carriers: [Name]) -> List<u8> {
  claim result == preamble_layout(report, offset, carriers)

  var out = header(report)
  leb128.put(edit out, u64(offset))
  put_route(edit out, carriers)
  out
}

fn put_route(edit out: List<u8>, carriers: [Name]) {
  claim out == old out + route_layout(carriers)

  leb128.put(edit out, u64(carriers.size))
  for i, carrier in carriers {
    invariant out == old out + leb128.encoding(carriers.size) + carriers[..i].flat_map(name_layout)

    cursor.put_length_prefixed(edit out, carrier)
  }
}

fn header(report: Report) -> List<u8> {
  claim result == header_layout(report)

  var out = List<u8>()
  if report.addressee is some(addressee) {
    out.push(address_mark)
    cursor.put_length_prefixed(edit out, addressee)
  }

  cursor.put_length_prefixed(edit out, report.origin)
  cursor.put_length_prefixed(edit out, report.name)
  leb128.put(edit out, u64(report.size))
  leb128.put(edit out, u64(report.expiry))
  out.put_be64(report.checksum)
  out
}

fn read_item(edit input: cursor.Cursor) -> Item {
  claim every sent: Item {
    if (old input.rest).starts_with(item_layout(sent)) {
      succeeds and result == sent and old input.rest == item_layout(sent) + input.rest
    }
  }

  if input.rest.first() == envelopes.Kind.acknowledgment.tag {
    :acknowledgment(read_acknowledgment(envelopes.open_next(:acknowledgment, edit input)))
  } else {
    :fragment(read_body(envelopes.open_next(:fragment, edit input)))
  }
}

fn read_acknowledgment(body: [u8]) -> AddressedReport {
  claim every sent: AddressedReport {
    if body == header_layout(sent) { succeeds and result == sent }
  }

  var input = cursor.new(body)
  report = read_header(edit input)
  if report.addressee is none or not input.is_at_end() { fail Malformed {} }
  report
}

fn read_body(body: [u8]) -> Fragment {
  claim every sent: Fragment {
    if body == body_layout(sent) { succeeds and result == sent }
  }

  var input = cursor.new(body)
  report = read_header(edit input)
  offset = input.varint_size()
  carriers = read_route(edit input)
  if not (0 < input.remaining() <= report.size - offset) { fail Malformed {} }
  Fragment { report, piece: Piece { offset, bytes: input.rest, carriers } }
}

fn read_header(edit input: cursor.Cursor) -> Report {
  claim every sent: Report {
    if (old input.rest).starts_with(header_layout(sent)) {
      succeeds and result == sent and old input.rest == header_layout(sent) + input.rest
    }
  }

  addressee = read_address(edit input)
  origin = read_name(edit input)
  name = read_name(edit input)
  size = input.varint_size()
  expiry = UnixTime.of(input.varint_size()) else fail Malformed {}
  if size == 0 { fail Malformed {} }
  Report { origin, name, size, expiry, checksum: input.be64(), addressee }
}

fn read_address(edit input: cursor.Cursor) -> Name? {
  claim every sent: Name?, origin: Name {
    if (old input.rest).starts_with(address_layout(sent) + name_layout(origin)) {
      succeeds and result == sent and old input.rest == address_layout(sent) + input.rest
    }
  }

  if input.rest.first() != address_mark { return none }
  _ = input.u8()
  read_name(edit input)
}

fn read_route(edit input: cursor.Cursor) -> List<Name> {
  claim every sent: List<Name> {
    if (old input.rest).starts_with(route_layout(sent)) {
      succeeds and result == sent and old input.rest == route_layout(sent) + input.rest
    }
  }

  count = input.varint_size()
  var carriers = List<Name>()
  for i in 0..count {
    invariant every sent: List<Name> {
      if (old input.rest).starts_with(route_layout(sent)) {
        count == sent.size
          and carriers == sent[..i]
          and old input.rest
            == leb128.encoding(count) + sent[..i].flat_map(name_layout) + input.rest
      }
    }

    carriers.push(read_name(edit input))
  }

  carriers
}

pub fn read_name(edit input: cursor.Cursor) -> Name {
  claim every sent: Name {
    if (old input.rest).starts_with(name_layout(sent)) {
      succeeds and result == sent and old input.rest == name_layout(sent) + input.rest
    }
  }

  text = input.length_prefixed().utf8() else fail Malformed {}
  Name.of(text) else fail Malformed {}
}
