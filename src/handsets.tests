import ./samples { fragment, items, piece, report_of, report_to, sighting, whole }
import ./spans { Span }

const start = Moment.epoch()

test "a handset adds itself to the route of what it receives" {
  var handset = Handset("bala")
  expect handset.merge_fragment(fragment(8, 12, ["asha"]), start)
  expect handset.assemblies[report_of(sighting)].merged.pieces
    == [piece(8, "T-17", ["asha", "bala"])]
}

test "the summary confirms what has arrived by any route, until it expires" {
  var handset = Handset("bala")
  for next in [fragment(20, 30), fragment(0, 5), fragment(3, 9, ["asha"])] {
    expect handset.merge_fragment(next, start)
  }

  report = report_of(sighting)
  expect handset.summary(start).receipts[wire.id_of(report)].spans
    == [Span { start: 0, end: 9 }, Span { start: 20, end: 30 }]
  expect handset.summary(Moment.from_seconds(report.expiry))
    == Summary { time: 4_000_000_000, writer: Writer { name: "bala" } }
}

test "the summary's time is in whole seconds, and is 0 before 1970" {
  (ms, seconds) = each((-5000, 0), (-1, 0), (999, 0), (59_999, 59), (60_000, 60))
  expect Handset("bala").summary(Moment.from_ms(ms)).time == u64(seconds)
}

test "the summary confirms no part of a conflicting fragment" {
  var handset = Handset("bala")
  report = report_of(sighting)
  _ = handset.receive_all(
    items([fragment(0, 5), Fragment { report, piece: piece(3, "er cub") }]),
    start,
  )
  expect handset.summary(start).receipts[wire.id_of(report)].spans == [Span { start: 0, end: 5 }]
}

test "the summary lists the live reports that are acknowledged, in the order of their arrival" {
  reports = [
    report_to("base", "b", 90),
    report_to("base", "expired", 60),
    report_to("asha"),
    report_to("base", "a", 61),
  ]
  var handset = Handset("base")
  _ = handset.receive_all(items(reports.map(whole)), start)
  expect handset.summary(Moment.from_seconds(60)).writer?.acknowledged.keys()
    == [wire.id_of(reports[0]), wire.id_of(reports[3])]
}

test "two reports with one name and one size stay apart" {
  var handset = Handset("camp")
  first = handset.originate("log", "two cubs", 60)
  second = handset.originate("log", "ten deer", 60)
  expect handset.assemblies[first].contents() == "two cubs".bytes
  expect handset.assemblies[second].contents() == "ten deer".bytes
}

test "fragments are merged by offset, unless they overlap" {
  other = Fragment { report: report_of("pugmarks"), piece: piece(0, "pug") }
  expect merge_order([]).is_empty()
  expect merge_order(items([fragment(20, 30), other, fragment(10, 20), fragment(0, 10)]))
    == [3, 2, 0, 1]
  expect merge_order(items([fragment(30, 40), fragment(20, 25), fragment(5, 9), fragment(0, 30)]))
    == [1, 2, 3, 0]
}

type Start = Int where 0 <= it <= 12
type Few = Int where 0 <= it <= 3
data Arrival { is_log: Bool, offset: Start, more: Few, carrier: Few, is_wrong: Bool }

fn Arrival.fragment(self) -> Fragment {
  Fragment {
    report: report_of(sighting, if @is_log { "log" } else { "copy" }),
    piece: piece(@offset, List.filled(@more + 1, if @is_wrong { u8(1) } else { u8(0) }), [
      "ranger {@carrier}",
    ]),
  }
}

test "a transfer is merged as if its fragments came one at a time" (arrivals: List<Arrival>) {
  incoming = arrivals.map(arrival => arrival.fragment())
  var together = Handset("base"), singly = Handset("base")
  intake = together.receive_all(items(incoming), start)
  for next in incoming { expect singly.merge_fragment(next, start) }

  expect intake.reports == singly.assemblies.map((_, assembly) => assembly.progress())
  expect together.assemblies.keys() == singly.assemblies.keys()
  for report, expected in singly.assemblies {
    expect together.assemblies[report].merged == expected.merged
    expect Set.of(together.assemblies[report].disputed) == Set.of(expected.disputed)
  }
}

test "reports keep the transfer's order, in which an ignored acknowledgment has no place" {
  (mine, expired) = (report_to("base"), report_to("asha", "expired", 0))
  (first, second, third) = (report_to("asha", "1"), report_to("asha", "2"), report_to("asha", "3"))
  var handset = Handset("base")
  intake = handset.receive_all(
    [
      :acknowledgment(mine),
      :acknowledgment(expired),
      :acknowledgment(first),
      :fragment(whole(second)),
      :acknowledgment(third),
      :fragment(Fragment { report: mine, piece: piece(0, "Tigress") }),
      :acknowledgment(second),
      :fragment(whole(first)),
    ],
    start,
  )

  expect handset.assemblies.keys() == [first, second, third, mine] and intake.expired == 0
  expect intake.reports.map(progress => (progress.report, progress.is_acknowledged))
    == [(first, true), (second, true), (third, true), (mine, false)]
}

test "a report that's known only by its acknowledgment has no receipt, and is pruned" {
  report = report_to("base")
  var handset = Handset("asha")
  _ = handset.receive_all([:acknowledgment(report)], start)
  summary = handset.summary(start)
  expect summary.lists_acknowledged(wire.id_of(report)) and summary.receipts.is_empty()
  expect handset.prune(Moment.from_seconds(report.expiry)) == Pruning { removed: 1, undelivered: 0 }
  expect handset == Handset("asha")
}

test "a delivery isn't recorded of a report that was discarded while its file was written" {
  report = report_to("base")
  var handset = Handset("base")
  if each(true, false) {
    expect handset.merge_fragment(Fragment { ..fragment(0, 9), report }, start)
  }

  handset.record_delivery(report)
  expect handset.merge_fragment(whole(report), start)
  expect handset.prune(Moment.from_seconds(report.expiry)) == Pruning { removed: 0, undelivered: 1 }
}
