import codec
import ./samples

test "the format, worked by hand" {
  report = Report { origin: "n", name: "r", size: 300, expiry: 60, checksum: 7 }
  expect codec.hex(encode(Fragment { report, piece: samples.piece(200, "hi", ["a"]) }))
    == "4616" + "016e0172ac023c0000000000000007" + "c801" + "010161" + "6869" + "60c0d0ae"
}

test "an addressee comes first in the header, and the id covers it" {
  report = Report { origin: "n", name: "r", size: 300, expiry: 60, checksum: 7, addressee: "b" }
  expect codec.hex(report_bytes(report)) == "000162" + "016e0172ac023c0000000000000007"
  expect id_of(report) != id_of(Report { ..report, addressee: each(none, some("c")) })
}

test "an addressee that's empty, isn't a name or comes twice is refused" {
  address = each("\u{0}\u{0}", "\u{0}\u{1}/", "\u{0}\u{1}a\u{0}\u{1}b")
  body = concat([address, header(samples.report_of("pugmarks"), 0, []), "pug"])
  expect decode(envelopes.seal(:fragment, body)) == Decoded { items: [], damaged_at: 0 }
}

test "fragments read back as they were written" (report: Report, pieces: List<Piece>) {
  sent = pieces.map(piece => {
    Fragment { report: Report { ..report, size: max(report.size, piece.end()) }, piece }
  })

  expect decode(sent.flat_map(encode)) == Decoded { items: samples.items(sent), damaged_at: none }
}

test "a cut or a flipped bit loses the damaged fragment, and keeps those before it" {
  first = samples.fragment(0, 9)
  second = encode(samples.fragment(9, 20, ["asha"]))
  expected = Decoded { items: [:fragment(first)], damaged_at: encode(first).size }
  for at in 0..second.size {
    if at > 0 { expect decode(encode(first) + second[..at]) == expected }
    for bit in 0..8 {
      var damaged = copy second
      damaged[at] ^= u8(1) << bit
      expect decode(encode(first) + damaged) == expected
    }
  }
}

test "a fragment that's empty, or runs past its report's end, is refused" {
  (offset, size) = each((0, 0), (7, 2), (9, 1), (1 << 56, 1))
  body = header(samples.report_of("pugmarks"), offset, []) + List.filled(size, u8(0))
  expect decode(envelopes.seal(:fragment, body)) == Decoded { items: [], damaged_at: 0 }
}

test "nonsense under a good CRC doesn't crash the reader" (position: u8, noise: List<u8>) {
  valid = header(samples.report_of("pugmarks"), 0, ["asha"])
  at = Int(position) % valid.size
  decoded = decode(envelopes.seal(:fragment, concat([valid[..at], noise, valid[at + 1..], "p"])))
  expect decoded.items.size == if decoded.damaged_at is none { 1 } else { 0 }
}

test "an acknowledgment reads back, among fragments too" (report: Report, addressee: Name) {
  addressed = Report { ..report, addressee }
  sample = samples.fragment(0, 9)
  sealed = encode_acknowledgment(addressed)
  expect sealed == envelopes.seal(:acknowledgment, report_bytes(addressed))
  expect decode(sealed + encode(sample) + sealed) == Decoded {
    items: [:acknowledgment(addressed), :fragment(sample), :acknowledgment(addressed)],
    damaged_at: none,
  }
}

test "an acknowledgment with no addressee, or with more or fewer bytes, is damage" {
  addressed = report_bytes(samples.report_to("base"))
  bodies: List<List<u8>> = [
    report_bytes(samples.report_of("pugmarks")),
    addressed + [0],
    addressed[..addressed.size - 1],
  ]

  for body in bodies {
    expect decode(envelopes.seal(:acknowledgment, body)) == Decoded { items: [], damaged_at: 0 }
  }
}
