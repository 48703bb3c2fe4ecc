// Everything that's sent or saved is in an envelope, so that damage is noticed. An envelope is a
// byte for its kind, the body's size as a varint, the body, and a CRC-32 of the body.
import crc
import cursor
import leb128

pub table Kind   | tag: u8 {
  fragment       | 'F'
  acknowledgment | 'R'
  time           | 'T'
  writer         | 'K'
  summary        | 'S'
  store          | 'H'
}

// The bytes are cut short or damaged, or are something else altogether.
pub data Malformed {}

const tag_and_crc_bytes = 5

pub spec fn sealed_size(body_size: Int) -> Int {
  require body_size >= 0

  1 + leb128.encoding(body_size).size + body_size + 4
}

pub spec fn envelope(kind: Kind, body: [u8]) -> List<u8> {
  [kind.tag] + leb128.encoding(body.size) + body + big_endian_bytes(Int(crc.crc32_of(0, body)), 4)
}

pub fn seal(kind: Kind, body: [u8]) -> List<u8> {
  claim result == envelope(kind, body)
  claim result.size == sealed_size(body.size)

  var out: List<u8> = [kind.tag]
  cursor.put_length_prefixed(edit out, body)
  out.put_be32(crc.crc32(0, body))
  out
}

// Reads the next envelope, and returns its body.
pub fn open_next(kind: Kind, edit input: cursor.Cursor) -> [u8] {
  claim every sent: List<u8> {
    if (old input.rest).starts_with(envelope(kind, sent)) {
      succeeds and result == sent and old input.rest == envelope(kind, sent) + input.rest
    }
  }

  (tag, body, sum) = (input.u8(), input.length_prefixed(), input.be32()) catch _ {
    fail Malformed {}
  }

  if tag != kind.tag or sum != crc.crc32(0, body) { fail Malformed {} }
  body
}

// Returns the body of an envelope that has nothing after it.
pub fn open(kind: Kind, sealed: [u8]) -> [u8] {
  claim every sent: List<u8> {
    if sealed == envelope(kind, sent) { succeeds and result == sent }
  }

  var input = cursor.new(sealed)
  body = open_next(kind, edit input)
  if not input.is_at_end() { fail Malformed {} }
  body
}

// Returns the size of the largest body whose envelope fits in `room` bytes, if any does.
pub fn capacity(room: Size) -> Size? {
  claim match result {
    some(size) => sealed_size(size) <= room < sealed_size(size + 1)
    none => room < sealed_size(0)
  }

  var size = room - tag_and_crc_bytes
  while size >= 0 and tag_and_crc_bytes + varint_size(size) + size > room { size -= 1 }
  Size.of(size)
}

pub proof fn varint_size_grows(smaller: Int, larger: Int) {
  require 0 <= smaller <= larger
  claim leb128.encoding(smaller).size <= leb128.encoding(larger).size

  if smaller >= 128 { varint_size_grows(smaller / 128, larger / 128) }
}

pub proof fn varint_size_grows_by_one(number: Int) {
  require number >= 0
  claim leb128.encoding(number + 1).size <= leb128.encoding(number).size + 1

  if number >= 128 { varint_size_grows_by_one(number / 128) }
}

fn varint_size(number: Size) -> Int {
  claim result == leb128.encoding(number).size

  if number < 128 { 1 } else { 1 + varint_size(number / 128) }
}
