import codec
import ./samples

test "the format, worked by hand" {
  report = Report { origin: "n", name: "r", size: 300, expiry: 60, checksum: 7 }
  expect codec.hex(encode_fragment(Fragment { report, piece: samples.piece(200, "hi", ["a"]) }))
    == "4616" + "016e0172ac023c0000000000000007" + "c801" + "010161" + "6869" + "60c0d0ae"
}

test "an addressee comes first in the header, and the id covers it" {
  report = Report { origin: "n", name: "r", size: 300, expiry: 60, checksum: 7, addressee: "b" }
  expect codec.hex(header(report)) == "000162" + "016e0172ac023c0000000000000007"
  expect id_of(report) != id_of(Report { ..report, addressee: each(none, some("c")) })
}

test "an addressee that's empty, isn't a name or comes twice is refused" {
  address = each("\u{0}\u{0}", "\u{0}\u{1}/", "\u{0}\u{1}a\u{0}\u{1}b")
  body = concat([address, preamble(samples.report_of("pugmarks"), 0, []), "pug"])
  expect decode_transfer(envelopes.seal(:fragment, body)) == Decoded { items: [], damaged_at: 0 }
}

test "fragments read back as they were written" (report: Report, pieces: List<Piece>) {
  sent = pieces.map(piece => {
    Fragment { report: Report { ..report, size: max(report.size, piece.end()) }, piece }
  })

  expect decode_transfer(sent.flat_map(encode_fragment))
    == Decoded { items: samples.items(sent), damaged_at: none }
}

test "a cut or a flipped bit loses the damaged fragment, and keeps those before it" {
  first = samples.fragment(0, 9)
  second = encode_fragment(samples.fragment(9, 20, ["asha"]))
  expected = Decoded { items: [:fragment(first)], damaged_at: encode_fragment(first).size }
  for at in 0..second.size {
    if at > 0 {
      expect decode_transfer(encode_fragment(first) + second[..at]) == expected
    }

    for bit in 0..8 {
      var damaged = copy second
      damaged[at] ^= u8(1) << bit
      expect decode_transfer(encode_fragment(first) + damaged) == expected
    }
  }
}

test "a fragment that's empty, or runs past its report's end, is refused" {
  (offset, size) = each((0, 0), (7, 2), (9, 1), (1 << 56, 1))
  body = preamble(samples.report_of("pugmarks"), offset, []) + List.filled(size, u8(0))
  expect decode_transfer(envelopes.seal(:fragment, body)) == Decoded { items: [], damaged_at: 0 }
}

test "nonsense under a good CRC doesn't crash the reader" (position: u8, noise: List<u8>) {
  valid = preamble(samples.report_of("pugmarks"), 0, ["asha"])
  at = Int(position) % valid.size
  decoded =
    decode_transfer(envelopes.seal(:fragment, concat([valid[..at], noise, valid[at + 1..], "p"])))
  expect decoded.items.size == if decoded.damaged_at is none { 1 } else { 0 }
}

test "an acknowledgment reads back, among fragments too" (report: Report, addressee: Name) {
  addressed = Report { ..report, addressee }
  sample = samples.fragment(0, 9)
  sealed = encode_acknowledgment(addressed)
  expect sealed == envelopes.seal(:acknowledgment, header(addressed))
  expect decode_transfer(sealed + encode_fragment(sample) + sealed) == Decoded {
    items: [:acknowledgment(addressed), :fragment(sample), :acknowledgment(addressed)],
    damaged_at: none,
  }
}

test "an acknowledgment with no addressee, or with more or fewer bytes, is damage" {
  addressed = header(samples.report_to("base"))
  bodies: List<List<u8>> = [
    header(samples.report_of("pugmarks")),
    addressed + [0],
    addressed[..addressed.size - 1],
  ]

  for body in bodies {
    expect decode_transfer(envelopes.seal(:acknowledgment, body))
      == Decoded { items: [], damaged_at: 0 }
  }
}
