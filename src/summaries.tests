const report_one: List<u8> = [0, 0, 0, 0, 0, 0, 0, 1]

test "a summary reads back as it was written" (reports: List<(u64, List<Bool>)>) {
  var summary = Summary {}
  for (hash, has) in reports {
    var coverage = Coverage()
    for at, is_covered in has {
      if is_covered { coverage.push(Span { start: at * 100, end: (at + 1) * 100 }) }
    }

    summary.receipts[ReportId { hash }] = coverage
  }

  expect decode(encode(summary)) == summary
}

test "a receipt applies to its own report alone" {
  summary = decode(envelopes.seal(:summary, report_one + [2, 0, 3, 5, 9]))
  whole = Span { start: 0, end: 9 }
  expect summary.unconfirmed(ReportId { hash: 1 }, whole) == [Span { start: 3, end: 5 }]
  expect summary.unconfirmed(ReportId { hash: 2 }, whole) == [whole]
}

test "spans that are empty, out of order or cut short, and a repeated report, are refused" {
  bodies: List<List<u8>> = [
    report_one + [1, 3, 3],
    report_one + [2, 5, 9, 0, 3],
    report_one + [2, 0, 3],
    report_one + [1, 0, 3] + report_one + [1, 5, 9],
  ]

  for body in bodies {
    expect decode(envelopes.seal(:summary, body)) fails Malformed {}
  }
}

test "an empty file isn't an empty summary, and nothing may follow a summary" {
  expect decode([]) fails Malformed {}
  expect decode(encode(Summary {}) + encode(Summary {})) fails Malformed {}
}
