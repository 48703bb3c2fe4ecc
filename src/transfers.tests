import ./samples {
  fragment, fragments_in, items, piece, receive_live, report_of, report_to, sighting, whole,
}

const start = Moment.epoch()

// The header and envelope of a sample fragment that has no carriers yet.
const overhead = 31

fn Transfer.fragments(self) -> List<Fragment> { fragments_in(@items) }

fn camp() -> Handset {
  var handset = Handset("camp")
  _ = handset.originate("log", sighting, report_of(sighting).expiry)
  handset
}

test "every allowance is used to its last byte, once a header and a byte fit" {
  for allowance in 0..120 {
    transfer = plan(camp(), Summary {}, allowance, start)
    count = (allowance - overhead).clamp(0, sighting.size)
    expect transfer.unsent == sighting.size - count
    expect transfer.bytes.size == if count == 0 { 0 } else { overhead + count }
    if count > 0 {
      expect wire.decode_transfer(transfer.bytes).items == [:fragment(fragment(0, count))]
    }
  }
}

test "a fragment is divided around what the peer has confirmed" {
  var peer = Handset("asha")
  receive_live(edit peer, [fragment(10, 20)])
  expect plan(camp(), peer.summary(start), 1000, start).fragments()
    == [fragment(0, 10), fragment(20, sighting.size)]
}

test "the earliest expiry goes first, ties go in order of arrival, and expired reports stay" {
  var handset = Handset("camp")
  _ = handset.originate("late", "x", 253_402_300_799)
  _ = handset.originate("tie-b", "x", 90)
  _ = handset.originate("tie-a", "x", 90)
  _ = handset.originate("expired", "x", 60)
  transfer = plan(handset, Summary {}, 1000, Moment.from_seconds(60))
  expect transfer.fragments().map(sent => sent.report.name) == ["tie-b", "tie-a", "late"]
}

test "a header that doesn't fit doesn't block a shorter one" {
  var handset = camp()
  _ = handset.originate("x".repeat(100), "x", 60)
  expect plan(handset, Summary {}, overhead + 5, start).fragments() == [fragment(0, 5)]
}

test "a fragment size counts from the first byte of each fragment that it divides" {
  var peer = Handset("asha")
  receive_live(edit peer, [fragment(10, 20), fragment(40, 41)])
  expect plan(camp(), peer.summary(start), 1000, start, fragment_size: 16).fragments()
    == [fragment(0, 10), fragment(20, 36), fragment(36, 40), fragment(41, sighting.size)]
}

test "a fragment that's within the size stays as it is" {
  size: FragmentSize = each(sighting.size, sighting.size + 1, Int.max_value())
  var peer = Handset("asha")
  if each(false, true) { receive_live(edit peer, [fragment(0, 9)]) }
  for allowance in 0..120 {
    expect plan(camp(), peer.summary(start), allowance, start, size)
      == plan(camp(), peer.summary(start), allowance, start)
  }
}

test "each part's header comes out of the allowance, and the last part is shortened to fit" {
  two_headers = 2 * overhead + 16
  just_one = plan(camp(), Summary {}, two_headers, start, fragment_size: 16)
  expect just_one.fragments() == [fragment(0, 16)] and just_one.unsent == 40

  shortened = plan(camp(), Summary {}, two_headers + 1, start, fragment_size: 16)
  expect shortened.fragments() == [fragment(0, 16), fragment(16, 17)] and shortened.unsent == 39
}

test "a part that doesn't fit doesn't block a shorter header" {
  var handset = camp()
  long = handset.originate("x".repeat(100), "pugmarks", 60)
  first = Fragment { report: long, piece: piece(0, "pug") }
  allowance = wire.encode_fragment(first).size + overhead + 2
  expect plan(handset, Summary {}, allowance, start, fragment_size: 3).fragments()
    == [first, fragment(0, 2)]
}

test "a report with a conflict or a bad checksum isn't passed on" {
  var handset = each(camp(), Handset("asha"))
  wrong = piece(0, sighting.replace("two", "ten"))
  receive_live(edit handset, [Fragment { report: report_of(sighting), piece: wrong }])
  expect plan(handset, Summary {}, 1000, start) == Transfer {}
}

fn names_sent(sender: Handset, peer: Summary) -> List<Name> {
  plan(sender, peer, 1000, start).fragments().map(sent => sent.report.name)
}

fn camp_with_addressed_reports() -> Handset {
  var handset = Handset("camp")
  _ = handset.originate("open", "x", 70)
  _ = handset.originate("base-late", "x", 90, "base")
  _ = handset.originate("asha", "x", 60, "asha")
  _ = handset.originate("base-early", "x", 80, "base")
  handset
}

test "reports that are addressed to the peer go first" {
  sender = camp_with_addressed_reports()
  expect names_sent(sender, Handset("base").summary(start))
    == ["base-early", "base-late", "asha", "open"]
  expect names_sent(sender, Handset("bala").summary(start))
    == ["asha", "open", "base-early", "base-late"]
}

test "an older handset is sent no addressed report, and none is said to be left" {
  older = each(Summary {}, Summary { time: 0 })
  expect names_sent(camp_with_addressed_reports(), older) == ["open"]
  expect plan(camp_with_addressed_reports(), older, 0, start).unsent == 1
}

fn summary_listing(name: Name, report: Report) -> Summary {
  Summary { time: 0, writer: summaries.Writer { name, acknowledged: Set.of([wire.id_of(report)]) } }
}

test "a report that either handset knows to be acknowledged goes only to its addressee" {
  report = report_to("base")
  var carrier = Handset("asha"), base = Handset("base")
  _ = carrier.receive_all(items([whole(report)]), start)
  _ = base.receive_all(items([whole(report)]), start)
  expect plan(carrier, summary_listing("bala", report), 1000, start) == Transfer {}
  expect names_sent(base, Handset("bala").summary(start)).is_empty()
  expect names_sent(carrier, summary_listing("base", report)) == ["log"]
}

test "a report with no addressee is sent even if the peer lists it as acknowledged" {
  expect names_sent(camp(), summary_listing("asha", report_of(sighting))) == ["log"]
}

// Returns a handset that has just the acknowledgments of these reports.
fn told_of(reports: [Report]) -> Handset {
  var handset = Handset("asha")
  _ = handset.receive_all(reports.map(report => Item.acknowledgment(report)), start)
  handset
}

test "acknowledgments go first, by expiry, and one that doesn't fit whole is skipped" {
  (late, long, early) = (
    report_to("base", "late", 90),
    report_to("base", "x".repeat(100), 70),
    report_to("base", "early", 80),
  )
  var sender = told_of([late, long, early])
  urgent = sender.originate("urgent", sighting, 60, "bala")
  peer = Handset("bala").summary(start)
  expect plan(sender, peer, 1000, start).items == [
    :acknowledgment(long),
    :acknowledgment(early),
    :acknowledgment(late),
    :fragment(whole(urgent)),
  ]

  both = wire.encode_acknowledgment(early) + wire.encode_acknowledgment(late)
  transfer = plan(sender, peer, both.size, start)
  expect transfer.bytes == both and transfer.unsent == sighting.size
  expect plan(sender, peer, both.size - 1, start).items == [:acknowledgment(early)]
}

test "an acknowledgment isn't sent to the addressee, an older handset or one that lists it" {
  report = report_to("base")
  peer = each(
    Handset("base").summary(start),
    Summary {},
    Summary { time: 0 },
    summary_listing("bala", report),
  )
  expect plan(told_of([report]), peer, 1000, start) == Transfer {}
}

test "an acknowledgment stops at its report's expiry, by either clock" {
  (ours, theirs, count) = each((59, 59, 1), (60, 59, 0), (59, 60, 0))
  peer = Handset("bala").summary(Moment.from_seconds(theirs))
  sender = told_of([report_to("base", expiry: 60)])
  expect plan(sender, peer, 1000, Moment.from_seconds(ours)).items.size == count
}

test "a held report's acknowledgment is sent, but its bytes aren't, even to the addressee" {
  report = report_to("base")
  var sender = told_of([report])
  _ = sender.receive_all(
    items([whole(report), Fragment { report, piece: piece(0, "Lion") }]),
    start,
  )
  expect plan(sender, Handset("bala").summary(start), 1000, start).items
    == [:acknowledgment(report)]
  expect plan(sender, Handset("base").summary(start), 1000, start) == Transfer {}
}

type Expiry = Int where 0 <= it <= 4
type HalfSeconds = Int where -2 <= it <= 8
type Allowance = Int where 0 <= it <= 300
type SmallSize = Int where 1 <= it <= 20
data Carried { expiry: Expiry, is_partly_confirmed: Bool }

test "reports that have expired by either clock might as well be gone" (
  reports: List<Carried>,
  ours: HalfSeconds,
  theirs: HalfSeconds,
  allowance: Allowance,
  size: SmallSize?,
) {
  var sender = Handset("camp"), only_live = Handset("camp"), peer = Handset("asha")
  for i, carried in reports {
    report = sender.originate("log {i}", sighting, carried.expiry)
    if carried.is_partly_confirmed {
      _ = peer.receive_all(items([Fragment { report, piece: piece(8, "T-17") }]), start)
    }

    // A summary gives a clock that's before 1970 as 0.
    if 2 * carried.expiry > max(ours, max(theirs, 0)) {
      _ = only_live.originate(report.name, sighting, report.expiry)
    }
  }

  written = summaries.encode(peer.summary(Moment.from_ms(500 * theirs)))
  transfer = plan(sender, summaries.decode(written), allowance, Moment.from_ms(500 * ours), size)
  expect transfer == plan(only_live, peer.summary(start), allowance, start, size)
}

// Divides a fragment a byte at a time, and stops at the first byte that would pass the allowance.
fn divided(uncut: Fragment, size: Int, allowance: Int) -> List<Fragment> {
  var parts = List<Fragment>()
  for i, byte in uncut.piece.bytes {
    var longer = copy parts
    if i % size == 0 {
      next = piece(uncut.piece.offset + i, [byte], uncut.piece.carriers)
      longer.push(Fragment { ..uncut, piece: next })
    } else {
      longer[i / size].piece.bytes.push(byte)
    }

    if longer.flat_map(wire.encode_fragment).size > allowance { break }
    parts = longer
  }

  parts
}

test "parts match a plain model, even where an offset or a length takes another byte" {
  size: FragmentSize = each(1, 8, 90, 100)
  contents = sighting.repeat(6)
  stored = Fragment { report: report_of(contents), piece: piece(120, contents[120..], ["bala"]) }
  var sender = Handset("asha")
  receive_live(edit sender, [stored])
  uncut = Fragment { ..stored, piece: stored.piece.carried_by("asha") }
  for allowance in 0..400 {
    transfer = plan(sender, Summary {}, allowance, start, size)
    expected = divided(uncut, size, allowance)
    expect transfer.bytes == expected.flat_map(wire.encode_fragment)
    expect transfer.unsent == uncut.piece.bytes.size - expected.sum(part => part.piece.bytes.size)
  }
}

test "wherever a transfer breaks off, at most a fragment size of what arrived is lost" {
  size: FragmentSize = each(1, 16, sighting.size - 1)
  var sender = told_of([report_to("base")])
  report = sender.originate("log", sighting, 60)
  transfer = plan(sender, Handset("bala").summary(start), 10_000, start, size)

  // These are the positions of the report's bytes. A fragment's come just before its CRC.
  var positions = List<Int>(), end = wire.encode_acknowledgment(report_to("base")).size
  for sent in transfer.fragments() {
    end += wire.encode_fragment(sent).size
    for at in end - 4 - sent.piece.bytes.size..end - 4 { positions.push(at) }
  }

  expect positions.map(at => transfer.bytes[at]) == sighting.bytes
  for cut in 0..=transfer.bytes.size {
    var peer = Handset("bala")
    _ = peer.receive_all(wire.decode_transfer(transfer.bytes[..cut]).items, start)
    kept = (peer.assemblies.get(report) else Assembly(report)).progress().received
    expect 0 <= positions.count(at => at < cut) - kept <= size
  }
}

type Ranger = Int where 0 <= it <= 3
type Spare = Int where 0 <= it <= 90

// A stale contact uses the summary that the receiver had before its previous one, so that
// overlaps arrive.
data Contact { sender: Ranger, receiver: Ranger, spare: Spare, size: SmallSize?, is_stale: Bool }

test "relaying keeps every rule, and ends with the original report" (contacts: List<Contact>) {
  report = report_of(sighting)
  var rangers = [camp(), Handset("a"), Handset("b"), Handset("c")]
  var has = List.filled(4, Set<Int>())
  for at in 0..sighting.size { has[0].add(at) }
  var announced = List.filled(4, (Summary {}, Set<Int>()))

  for contact in contacts {
    to = contact.receiver
    if not contact.is_stale { announced[to] = (rangers[to].summary(start), has[to]) }
    (summary, confirmed) = announced[to]
    var wanted = has[contact.sender].difference(confirmed)
    transfer = plan(rangers[contact.sender], summary, overhead + contact.spare, start, contact.size)
    expect transfer.bytes.size <= overhead + contact.spare
    expect wire.decode_transfer(transfer.bytes)
      == wire.Decoded { items: transfer.items, damaged_at: none }

    for sent in transfer.fragments() {
      expect sent.piece.bytes == sighting.bytes[sent.piece.offset..sent.piece.end()]
      receive_live(edit rangers[to], [sent])
      for at in sent.piece.offset..sent.piece.end() {
        expect wanted.swap_remove(at)
        has[to].add(at)
      }
    }

    expect transfer.unsent == wanted.size
  }

  for edit ranger in rangers {
    for sent in plan(camp(), ranger.summary(start), 10_000, start).fragments() {
      receive_live(edit ranger, [sent])
    }

    expect ranger.assemblies[report].contents() == sighting.bytes
  }
}

const ranger_names: List<Name> = ["camp", "asha", "bala", "base"]

type Event =
  | add(at: Ranger, to: Ranger, expiry: Expiry)  // It has no addressee if the two are the same.
  | meet(sender: Ranger, receiver: Ranger, allowance: Allowance, size: SmallSize?, is_older: Bool)
  | corrupt(at: Ranger, nth: Ranger)
  | discard(at: Ranger, nth: Ranger)

// What README.md says a transfer has, in order, if there's room for all of it. Each entry is a
// report and an offset, or none for its acknowledgment.
fn wishes(sender: Handset, peer: Handset, is_older: Bool) -> List<(Report, Int?)> {
  var words = List<(Report, Int?)>(), own = List<(Report, Int?)>(), others = List<(Report, Int?)>()
  for report in sender.assemblies.keys().sorted_by(report => report.expiry) {
    if report.expiry == 0 or (is_older and report.addressee is not none) { continue }
    ours = sender.assemblies[report]
    theirs = peer.assemblies.get(report) else Assembly(report)
    is_own = report.addressee == peer.name
    if ours.is_acknowledged and not theirs.is_acknowledged and not is_own {
      words.push((report, none))
    }

    if ours.state().is_held { continue }

    for at in offsets(ours).difference(offsets(theirs)) {
      if is_own {
        own.push((report, at))
      } else if not ours.is_acknowledged and not theirs.is_acknowledged {
        others.push((report, at))
      }
    }
  }

  words + own + others
}

fn offsets(assembly: Assembly) -> Set<Int> {
  var found = Set<Int>()
  for stored in assembly.merged.pieces {
    for at in stored.offset..stored.end() { found.add(at) }
  }

  found
}

fn entries(sent: [Item]) -> List<(Report, Int?)> {
  var found = List<(Report, Int?)>()
  for item in sent {
    match item {
      :acknowledgment(report) => found.push((report, none))
      :fragment(part) => for at in part.piece.offset..part.piece.end() {
        found.push((part.report, at))
      }
    }
  }

  found
}

test "a reserve follows the order of sending, and hears only of real arrivals" (
  events: List<Event>,
) {
  var rangers = ranger_names.map(name => Handset(name)), arrived = Set<Report>()
  for event in events {
    match event {
      :add(at, to, expiry) => {
        addressee = if to == at { none } else { some(ranger_names[to]) }
        _ = rangers[at].originate("log", "pugmarks", expiry, addressee)
      }
      :meet(sender, receiver, allowance, size, is_older) => {
        var summary = rangers[receiver].summary(start)
        if is_older { summary.writer = none }
        wished = wishes(rangers[sender], rangers[receiver], is_older)
        expect entries(plan(rangers[sender], summary, 1 << 30, start, size).items) == wished

        transfer = plan(rangers[sender], summary, allowance, start, size)
        sent = entries(transfer.items)
        expect sent == wished.filter(entry => sent.has(entry))
        expect transfer.unsent == wished.count(entry => entry.1 is not none and not sent.has(entry))
        _ = rangers[receiver].receive_all(wire.decode_transfer(transfer.bytes).items, start)
      }
      :corrupt(at, nth) => if rangers[at].assemblies.keys().get(nth) is some(report) {
        _ = rangers[at].receive_all(items([Fragment { report, piece: piece(3, "b") }]), start)
      }
      :discard(at, nth) => if rangers[at].assemblies.keys().get(nth) is some(report) {
        rangers[at].discard(report)
      }
    }

    for ranger in rangers {
      for report, assembly in ranger.assemblies {
        if report.addressee == ranger.name and assembly.contents() == "pugmarks".bytes {
          expect assembly.is_acknowledged
          arrived.add(report)
        }

        if assembly.is_acknowledged { expect arrived.has(report) }
      }
    }
  }
}
