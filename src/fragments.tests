import ./samples { piece, report_of }

test "a piece that's cut again keeps the original report's offsets" {
  once = piece(0, "pugmarks", ["asha"]).cut(Span { start: 3, end: 8 })
  expect once.cut(Span { start: 4, end: 7 }) == piece(4, "ark", ["asha"])
}

test "pieces are compared only where they overlap" {
  expect piece(0, "pugm").first_difference(piece(2, "gmarks")) is none
  expect piece(0, "pugm").first_difference(piece(4, "x")) is none
  expect piece(9, "x").first_difference(piece(0, "pugm")) is none
  expect piece(0, "pugm").first_difference(piece(2, "gbarks")) == 3
}

test "a report expires at its expiry, and not before" {
  report = report_of("a", expiry: 60)
  expect not report.is_expired(Moment.from_ms(59_999))
  expect report.is_expired(Moment.from_ms(60_000))
}

test "a name can be in any script, but can't hold a path or a terminal escape" {
  expect is_name(each("a", "कान्हा camp", "x".repeat(100)))
  expect not is_name(each("", "../a", "a\\b", "a\nb", "\u{1b}[2J", "x".repeat(101)))
}

expect checksum("abc") == 0xba7816bf8f01cfea
