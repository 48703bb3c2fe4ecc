// Reports, and the fragments that they're divided into.
import sha256
import ./spans { Span }

// Two names and an id have to fit in the name of a delivered file.
const max_name_bytes = 100

// The name of a handset or a report. It's safe to print, and to use in a file's name.
pub type Name = Text
  where is_name(it), "has to be 1 to 100 bytes, with no slash or control character"

fn is_name(text: Str) -> Bool {
  1 <= text.size <= max_name_bytes
    and not text.chars.any(char => char is '/' | '\\' or char.is_unsafe_to_print())
}

// Seconds since 1970, as far as the end of the year 9999.
pub type UnixTime = Int where 0 <= it <= 253_402_300_799

// What every fragment says about its report. Fragments belong together only if all of it matches,
// so a camp that uses a name twice can't have the two reports spliced.
pub data Report {
  origin: Name,
  name: Name,
  size: Size,
  expiry: UnixTime,
  checksum: u64,
  addressee: Name? = none,
} where size > 0

pub fn Report.is_addressed_to(self, handset: Name) -> Bool { @addressee == handset }

pub fn Report.is_expired(self, now: Moment) -> Bool { now >= Moment.from_seconds(@expiry) }

// These contents have the report's checksum.
pub spec fn Report.matches(self, contents: [u8]) -> Bool {
  big_endian(sha256.sha256_of(contents)[..8]) == @checksum
}

// Returns the first 64 bits of the SHA-256 hash.
pub fn checksum(contents: [u8]) -> u64 {
  claim result == big_endian(sha256.sha256_of(contents)[..8])

  sha256.sha256(contents).be64(0) else panic("a SHA-256 hash has 32 bytes")
}

// A run of a report's bytes. `offset` counts from the start of the original report, and `carriers`
// are the handsets that these bytes have reached since they left the origin.
pub data Piece { offset: Size, bytes: List<u8>, carriers: List<Name> }
  where bytes.size > 0 and Size.of(offset + bytes.size) is not none

pub fn Piece.end(self) -> Size { @offset + @bytes.size }

pub fn Piece.span(self) -> Span { Span { start: @offset, end: @end() } }

pub spec fn Piece.has(self, at: Int) -> Bool { @offset <= at < @offset + @bytes.size }

// The piece says that the original report has `byte` at offset `at`.
pub spec fn Piece.says(self, at: Int, byte: u8) -> Bool {
  @offset <= at < @offset + @bytes.size and @bytes[at - @offset] == byte
}

// Every byte of this piece is in `whole`, at the same offset and with the same route.
pub spec fn Piece.is_part_of(self, whole: Piece) -> Bool {
  whole.offset <= @offset
    and @end() <= whole.end()
    and @bytes == whole.bytes[@offset - whole.offset..@end() - whole.offset]
    and @carriers == whole.carriers
}

// Returns a part of the piece. `span` is in the original report's offsets.
pub fn Piece.cut(self, span: Span) -> Piece {
  require @offset <= span.start and span.end <= @end()
  claim result.offset == span.start and result.end() == span.end and result.carriers == @carriers
  claim every at: Int, byte: u8 {
    result.says(at, byte) == (span.start <= at < span.end and @says(at, byte))
  }

  Piece {
    offset: span.start,
    bytes: copy @bytes[span.start - @offset..span.end - @offset],
    carriers: @carriers,
  }
}

// Returns the piece with one more handset on its route.
pub fn Piece.carried_by(self, carrier: Name) -> Piece {
  claim result.offset == @offset and result.bytes == @bytes
  claim result.carriers == @carriers + [carrier]

  Piece { ..self, carriers: @carriers + [carrier] }
}

// Returns the first offset at which both pieces have a byte, and the two differ.
pub fn Piece.first_difference(self, other: Piece) -> Size? {
  claim (result is none) == @agrees_with(other)

  for at in max(@offset, other.offset)..min(@end(), other.end()) {
    ours = @bytes[at - @offset]
    theirs = other.bytes[at - other.offset]
    prove @says(at, ours) and other.says(at, theirs)
    if ours != theirs { return at }
  }

  none
}

pub spec fn Piece.agrees_with(self, other: Piece) -> Bool {
  every at: Int, ours: u8, theirs: u8 {
    if @says(at, ours) and other.says(at, theirs) { ours == theirs }
  }
}

pub data Fragment { report: Report, piece: Piece } where piece.end() <= report.size

pub type AddressedReport = Report where it.addressee is not none

// What travels between handsets. An acknowledgment says that a report has reached its addressee.
pub type Item = fragment(Fragment) | acknowledgment(AddressedReport)

pub spec fn Item.report(self) -> Report {
  match self {
    :fragment(fragment) => fragment.report
    :acknowledgment(report) => report
  }
}

// How many bytes of its report the item carries.
pub spec fn Item.payload_size(self) -> Int {
  if self is :fragment(fragment) { fragment.piece.bytes.size } else { 0 }
}

pub spec fn has_fragment_of(items: [Item], report: Report) -> Bool {
  any item in items { item is :fragment(fragment) and fragment.report == report }
}

pub spec fn has_acknowledgment_of(items: [Item], report: Report) -> Bool {
  any item in items {
    item is :acknowledgment(acknowledged) and acknowledged == report
  }
}
