const report_one: List<u8> = [0, 0, 0, 0, 0, 0, 0, 1]

test "a summary reads back as it was written" (
  time: u64?,
  writer: Writer?,
  reports: List<(u64, List<Bool>)>,
) {
  var summary = Summary { time, writer: if time is none { none } else { writer } }
  for (hash, has) in reports {
    var coverage = Coverage()
    for at, is_covered in has {
      if is_covered { coverage.push(Span { start: at * 100, end: (at + 1) * 100 }) }
    }

    summary.receipts[ReportId { hash }] = coverage
  }

  expect decode(encode(summary)) == summary
}

test "a receipt applies to its own report alone" {
  summary = decode(envelopes.seal(:summary, report_one + [2, 0, 3, 5, 9]))
  whole = Span { start: 0, end: 9 }
  expect summary.unconfirmed(ReportId { hash: 1 }, whole) == [Span { start: 3, end: 5 }]
  expect summary.unconfirmed(ReportId { hash: 2 }, whole) == [whole]
}

test "spans that are empty, out of order or cut short, and a repeated report, are refused" {
  bodies: List<List<u8>> = [
    report_one + [1, 3, 3],
    report_one + [2, 5, 9, 0, 3],
    report_one + [2, 0, 3],
    report_one + [1, 0, 3] + report_one + [1, 5, 9],
  ]

  for body in bodies {
    expect decode(envelopes.seal(:summary, body)) fails Malformed {}
  }
}

test "an empty file isn't an empty summary, and nothing may follow a summary" {
  expect decode([]) fails Malformed {}
  expect decode(encode(Summary {}) + encode(Summary {})) fails Malformed {}
}

test "the envelopes are T, K and S, or T and S, or S alone" {
  choices = ["", "T", "K", "S"]
  tags = each(choices) + each(choices) + each(choices) + each(choices)
  sealed = tags.bytes.flat_map(tag => match tag {
    'T' => envelopes.seal(:time, [60])
    'K' => envelopes.seal(:writer, [1, 'a'])
    else => envelopes.seal(:summary, [])
  })

  match tags {
    "TKS" => expect decode(sealed) == Summary { time: 60, writer: Writer { name: "a" } }
    "TS" => expect decode(sealed) == Summary { time: 60 }
    "S" => expect decode(sealed) == Summary { time: none }
    else => expect decode(sealed) fails Malformed {}
  }
}

fn with_writer(body: [u8]) -> List<u8> {
  envelopes.seal(:time, [60]) + envelopes.seal(:writer, body) + envelopes.seal(:summary, [])
}

test "a writer is a name and whole ids, of which a repeated one counts once" {
  expect decode(with_writer(concat(["\u{1}a", report_one, report_one]))).writer
    == Writer { name: "a", acknowledged: Set.of([ReportId { hash: 1 }]) }

  bodies: List<List<u8>> = [[], [0], [1, '/'], [2, 'a'], concat(["\u{1}a", report_one[1..]])]
  for body in bodies { expect decode(with_writer(body)) fails Malformed {} }
}

test "a time that isn't just one number is refused" {
  bodies: List<List<u8>> = [[], [0x80], [60, 0], List.filled(10, u8(0xff)) + [1]]
  for body in bodies {
    expect decode(envelopes.seal(:time, body) + envelopes.seal(:summary, [])) fails Malformed {}
  }
}

test "a summary that's cut anywhere, or has any bit flipped, is refused" (
  time: u64,
  is_named: Bool,
) {
  writer = Writer { name: "asha", acknowledged: Set.of([ReportId { hash: 1 }]) }
  sealed = encode(Summary { time, writer: if is_named { writer } else { none } })
  for at in 0..sealed.size {
    expect decode(sealed[..at]) fails Malformed {}
    for bit in 0..8 {
      var damaged = copy sealed
      damaged[at] ^= u8(1) << bit
      expect decode(damaged) fails Malformed {}
    }
  }
}
