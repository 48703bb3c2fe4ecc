import ./samples { fragment, piece, report_of, sighting }
import ./spans { Span }

const start = Moment.epoch()

test "a handset adds itself to the route of what it receives" {
  var handset = Handset("bala")
  expect handset.receive(fragment(8, 12, ["asha"]), start)
  expect handset.assemblies[report_of(sighting)].merged.pieces
    == [piece(8, "T-17", ["asha", "bala"])]
}

test "the summary confirms what has arrived by any route, until it expires" {
  var handset = Handset("bala")
  for next in [fragment(20, 30), fragment(0, 5), fragment(3, 9, ["asha"])] {
    expect handset.receive(next, start)
  }

  report = report_of(sighting)
  expect handset.summary(start).receipts[wire.id_of(report)].spans
    == [Span { start: 0, end: 9 }, Span { start: 20, end: 30 }]
  expect handset.summary(Moment.from_seconds(report.expiry)) == Summary {}
}

test "two reports with one name and one size stay apart" {
  var handset = Handset("camp")
  first = handset.originate("log", "two cubs", 60)
  second = handset.originate("log", "ten deer", 60)
  expect handset.assemblies[first].contents() == "two cubs".bytes
  expect handset.assemblies[second].contents() == "ten deer".bytes
}
