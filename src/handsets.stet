// All that one handset carries.
import bytes { Bytes }
import ./assemblies { Assembly, Progress, Side }
import ./fragments {
  AddressedReport, Fragment, Item, Name, Piece, Report, UnixTime, checksum, has_acknowledgment_of,
  has_fragment_of,
}
import ./mosaics { any_has, any_says, contradicts, has_all_of }
import ./spans { Coverage, covers }
import ./summaries { Summary, Writer }
import ./wire

pub type Handset { pub readonly name: Name, pub readonly assemblies: Map<Report, Assembly> }
  claim every report, assembly in @assemblies { assembly.report == report }

pub Handset is Bytes { is_saved = true }

pub fn Handset.new(name: Name) -> Handset { Handset { name, assemblies: Map() } }

// The pieces that have been merged into a report, which are none if it's unknown here.
pub spec fn Handset.merged(self, report: Report) -> [Piece] {
  if @assemblies.get(report) is some(assembly) { assembly.merged.pieces } else { [] }
}

// The pieces that hold a report back for review.
pub spec fn Handset.disputed(self, report: Report) -> [Piece] {
  if @assemblies.get(report) is some(assembly) { assembly.disputed } else { [] }
}

pub spec fn Handset.knows_acknowledged(self, report: Report) -> Bool {
  @assemblies.get(report) is some(assembly) and assembly.is_acknowledged
}

spec fn Handset.has_delivered(self, report: Report) -> Bool {
  @assemblies.get(report) is some(assembly) and assembly.is_delivered
}

// The report is addressed to this handset, and is whole, matches its checksum and isn't held.
spec fn Handset.is_complete_at_addressee(self, report: Report) -> Bool {
  report.addressee == @name and @assemblies.get(report) is some(assembly) and assembly.is_complete()
}

spec fn Handset.awaits_delivery(self, report: Report) -> Bool {
  @is_complete_at_addressee(report) and not @has_delivered(report)
}

// The two handsets have just the same of this report, down to its routes, or both lack it.
spec fn Handset.has_same(self, other: Handset, report: Report) -> Bool {
  identical(@assemblies.get(report), other.assemblies.get(report))
}

spec fn Handset.differs_only_in(self, other: Handset, changed: Report) -> Bool {
  @name == other.name and every report: Report { report == changed or @has_same(other, report) }
}

// Whatever they know of its acknowledgment, they have the same pieces and conflicts of this report.
spec fn Handset.has_same_pieces(self, other: Handset, report: Report) -> Bool {
  @merged(report) == other.merged(report) and @disputed(report) == other.disputed(report)
}

// This is `earlier` with a piece added to one report: merged if it agrees, and otherwise disputed.
spec fn Handset.is_after_adding(self, earlier: Handset, report: Report, piece: Piece) -> Bool {
  agrees = not contradicts(piece, earlier.merged(report))
  @differs_only_in(earlier, report)
    and @knows_acknowledged(report) == earlier.knows_acknowledged(report)
    and every at: Int, byte: u8 {
      any_says(@merged(report), at, byte)
        == (any_says(earlier.merged(report), at, byte) or (agrees and piece.says(at, byte)))
    }
    and every kept: Piece {
      @disputed(report).has(kept)
        == (earlier.disputed(report).has(kept) or (not agrees and kept == piece))
    }
}

// Starts a report on its way from this handset.
pub fn Handset.originate(
  edit self,
  name: Name,
  contents: [u8],
  expiry: UnixTime,
  addressee: Name? = none,
) -> Report {
  require contents.size > 0
  require addressee != @name
  claim result == Report {
    origin: @name,
    name,
    size: contents.size,
    expiry,
    checksum: checksum(contents),
    addressee,
  }

  claim @is_after_adding(old self, result, Piece { offset: 0, bytes: contents, carriers: [] })

  size = contents.size
  report = Report { origin: @name, name, size, expiry, checksum: checksum(contents), addressee }
  @store(report, Piece { offset: 0, bytes: contents, carriers: [] })
  report
}

// Stores a fragment, with this handset added to its route, and acknowledges nothing. Returns false
// if it has expired.
fn Handset.merge_fragment(edit self, fragment: Fragment, now: Moment) -> Bool {
  claim result == (now < Moment.from_seconds(fragment.report.expiry))
  claim result or identical(self, old self)
  claim if result {
    @is_after_adding(old self, fragment.report, fragment.piece.carried_by(@name))
  }

  if fragment.report.is_expired(now) { return false }

  @store(fragment.report, fragment.piece.carried_by(@name))
  true
}

// Stores an acknowledgment. Returns false if it has expired, or is of a report that's addressed to
// this handset, which goes only by the bytes that it has.
fn Handset.merge_acknowledgment(edit self, report: AddressedReport, now: Moment) -> Bool {
  claim result == (now < Moment.from_seconds(report.expiry) and report.addressee != @name)
  claim if result { @knows_acknowledged(report) } else { identical(self, old self) }
  claim @differs_only_in(old self, report) and @has_same_pieces(old self, report)

  if report.is_expired(now) or report.is_addressed_to(@name) { return false }

  @assemblies.get_or_insert(report, Assembly(report)).acknowledge()
  true
}

// The reports that a transfer brought anything of, and how many fragments came too late.
pub data Intake { reports: List<Progress>, expired: Int }

// Merges a transfer, and then acknowledges the reports to this handset that it leaves complete.
pub fn Handset.receive_all(edit self, incoming: [Item], now: Moment) -> Intake {
  claim @has_changed_only_by(old self, incoming, now)

  // Each live fragment is merged in full, or else holds its report back.
  claim every item in incoming {
    if item is :fragment(fragment) { fragment.report.is_expired(now) or @has_kept(fragment) }
  }

  // The addressee acknowledges what the transfer leaves complete, and the others go by what's said.
  claim every report: Report {
    is_news = if report.addressee == @name {
      has_fragment_of(incoming, report) and @is_complete_at_addressee(report)
    } else {
      has_acknowledgment_of(incoming, report)
    }

    @knows_acknowledged(report)
      == ((old self).knows_acknowledged(report) or (is_news and not report.is_expired(now)))
  }

  (reports, expired) = @merge_all(incoming, now)

  // This waits for the end, since a later fragment may have put the report on hold.
  spec merged = self
  for report in reports {
    invariant @name == merged.name
    invariant every other: Report {
      @has_same_pieces(merged, other)
        and @is_complete_at_addressee(other) == merged.is_complete_at_addressee(other)
        and (reports.has(other) or @has_same(merged, other))
    }

    invariant every other: Report {
      is_done = reports.has(other) and not _rest.has(other)
      @knows_acknowledged(other)
        == (merged.knows_acknowledged(other)
          or (is_done and merged.is_complete_at_addressee(other)))
    }

    @acknowledge_if_complete(report)
  }

  Intake { reports: reports.map(report => @assemblies[report].progress()), expired }
}

// Stores each item, but starts no acknowledgment. Returns the reports that any item was taken for,
// and how many fragments had expired.
fn Handset.merge_all(edit self, incoming: [Item], now: Moment) -> (Set<Report>, Int) {
  claim @has_changed_only_by(old self, incoming, now)
  claim @has_noted_only(old self, incoming, result.0, now)
  claim every item in incoming { @has_taken(item, result.0, now) }

  var reports = Set<Report>(), expired = 0
  order = merge_order(incoming)
  for done, index in order {
    invariant @has_changed_only_by(old self, incoming, now)
    invariant @has_noted_only(old self, incoming, reports, now)
    invariant every earlier in order[..done] { @has_taken(incoming[earlier], reports, now) }

    match incoming[index] {
      :fragment(fragment) => if @merge_fragment(fragment, now) {
        reports.add(fragment.report)
      } else {
        expired += 1
      }
      :acknowledgment(report) => if @merge_acknowledgment(report, now) { reports.add(report) }
    }

    // Without this, the proof takes a far longer search.
    prove @has_taken(incoming[index], reports, now)
  }

  (reports, expired)
}

// Unless this handset has to ignore the item, it has stored it, and `reports` lists its report.
spec fn Handset.has_taken(self, item: Item, reports: Set<Report>, now: Moment) -> Bool {
  item.report().is_expired(now) or match item {
    :fragment(fragment) => @has_kept(fragment) and reports.has(fragment.report)
    :acknowledgment(report) =>
      report.addressee == @name or (@knows_acknowledged(report) and reports.has(report))
  }
}

// No acknowledgment is lost. Each new one, and each of `reports`, comes from an item that this
// handset doesn't ignore.
spec fn Handset.has_noted_only(
  self,
  earlier: Handset,
  incoming: [Item],
  reports: Set<Report>,
  now: Moment,
) -> Bool {
  every report: Report {
    is_live = not report.is_expired(now)
    is_told = is_live and report.addressee != @name and has_acknowledgment_of(incoming, report)
    is_known = @knows_acknowledged(report)
    (is_known == earlier.knows_acknowledged(report) or (is_known and is_told))
      and (not reports.has(report) or is_told or (is_live and has_fragment_of(incoming, report)))
  }
}

// This is `earlier` with nothing lost, and nothing gained but from these items. An acknowledgment
// among them can't cost a byte or lift a hold.
spec fn Handset.has_changed_only_by(self, earlier: Handset, incoming: [Item], now: Moment) -> Bool {
  @name == earlier.name
    and @has_lost_nothing_of(earlier)
    and @has_gained_only(earlier, incoming, now)
    and every report: Report {
      has_fragment_of(incoming, report) or @has_same_pieces(earlier, report)
    }
}

spec fn Handset.has_kept(self, fragment: Fragment) -> Bool {
  has_all_of(@merged(fragment.report), fragment.piece) or any kept in @disputed(fragment.report) {
    kept.offset == fragment.piece.offset and kept.bytes == fragment.piece.bytes
  }
}

// Every byte and every conflict that `earlier` had is still here.
spec fn Handset.has_lost_nothing_of(self, earlier: Handset) -> Bool {
  every report: Report, at: Int, byte: u8 {
    if any_says(earlier.merged(report), at, byte) { any_says(@merged(report), at, byte) }
  }
    and every report: Report, piece: Piece {
      if earlier.disputed(report).has(piece) { @disputed(report).has(piece) }
    }
}

// Only reports with a live item have changed, each new byte is from a fragment of its report,
// and each new conflict is a real one.
spec fn Handset.has_gained_only(self, earlier: Handset, incoming: [Item], now: Moment) -> Bool {
  every report: Report {
    @has_same(earlier, report)
      or (not report.is_expired(now)
        and (has_fragment_of(incoming, report) or has_acknowledgment_of(incoming, report)))
  }
    and every report: Report, at: Int, byte: u8 {
      if any_says(@merged(report), at, byte) and not any_says(earlier.merged(report), at, byte) {
        any item in incoming {
          item is :fragment(fragment)
            and fragment.report == report
            and fragment.piece.says(at, byte)
        }
      }
    }
    and every report: Report, piece: Piece {
      if @disputed(report).has(piece) and not earlier.disputed(report).has(piece) {
        contradicts(piece, @merged(report))
      }
    }
}

// Returns the items' indexes by report and then by offset, since a piece that's merged in front of
// others has to move them all. Reports stay in the order that they arrived, and so does each chain
// of overlapping fragments, where it's the first to arrive that counts.
fn merge_order(incoming: [Item]) -> List<Int> {
  claim is_permutation(result, range_list(0, incoming.size))

  var ranks = Map<Report, Int>(), starts = List<(Int, Int)>()
  for index, item in incoming {
    starts.push(match item {
      :fragment(fragment) => (ranks.get_or_insert(fragment.report, index), fragment.piece.offset)
      // It may be ignored, so it mustn't bring its report's fragments forward.
      :acknowledgment(_) => (index, 0)
    })
  }

  indexes = List.filled_by(incoming.size, index => Int(index))
  var chains = List.filled(incoming.size, 0), chain = 0, chain_end = (0, 0)
  for index in indexes.sorted_by(index => starts[index]) {
    if starts[index] >= chain_end { chain += 1 }
    chains[index] = chain
    if incoming[index] is :fragment(fragment) {
      chain_end = max(chain_end, (starts[index].0, fragment.piece.end()))
    }
  }

  indexes.sorted_by(index => chains[index])
}

fn Handset.store(edit self, report: Report, piece: Piece) {
  claim @is_after_adding(old self, report, piece)

  @assemblies.get_or_insert(report, Assembly(report)).add(piece)
}

// Every acknowledgment starts here.
fn Handset.acknowledge_if_complete(edit self, report: Report) {
  require @assemblies.has(report)
  claim @differs_only_in(old self, report) and @assemblies.has(report)
  claim @has_same_pieces(old self, report)
    and @is_complete_at_addressee(report) == (old self).is_complete_at_addressee(report)
  claim @knows_acknowledged(report)
    == ((old self).knows_acknowledged(report) or @is_complete_at_addressee(report))

  edit assembly = @assemblies[report]
  if report.is_addressed_to(@name) and assembly.state() == :complete { assembly.acknowledge() }
}

pub fn Handset.find(self, id: wire.ReportId) -> Report? {
  @assemblies.keys().first_where(report => wire.id_of(report) == id)
}

pub fn Handset.settle(edit self, report: Report, index: Size, keep: Side) {
  require @assemblies.has(report)
  claim if succeeds {
    @assemblies[report].is_after_settling((old @assemblies)[report], index, keep)
  } else {
    @has_same(old self, report)
  }

  claim @differs_only_in(old self, report)
  claim @knows_acknowledged(report)
    == ((old self).knows_acknowledged(report) or (succeeds and @is_complete_at_addressee(report)))

  @assemblies[report].settle(index, keep)
  @acknowledge_if_complete(report)
}

// Forgets a report, so that peers will send it afresh.
pub fn Handset.discard(edit self, report: Report) {
  claim not @assemblies.has(report)
  claim @differs_only_in(old self, report)

  @assemblies.retain((other, _) => other != report)
}

// Notes that a report's file has been written. If another command has discarded the report since
// then, whatever part of it has arrived again stays undelivered.
pub fn Handset.record_delivery(edit self, report: Report) {
  claim @differs_only_in(old self, report) and @has_same_pieces(old self, report)
  claim @knows_acknowledged(report) == (old self).knows_acknowledged(report)
  claim not @awaits_delivery(report)

  edit assembly = @assemblies.get(report) else return
  if assembly.matches_checksum() { assembly.mark_delivered() }
}

// How many expired reports were removed, and how many were kept only because they await delivery.
pub data Pruning { removed: Int, undelivered: Int }

// Forgets the expired reports, apart from those that await review or delivery.
pub fn Handset.prune(edit self, now: Moment) -> Pruning {
  claim every report, assembly in old @assemblies {
    is_live = now < Moment.from_seconds(report.expiry)
    @assemblies.has(report)
      == (is_live or assembly.needs_review() or (old self).awaits_delivery(report))
  }

  // Whatever the time is, an addressee can still read each report that it has yet to deliver.
  claim every report, assembly in old @assemblies {
    if report.addressee == @name and not assembly.is_delivered and assembly.contents() is not none {
      @has_same(old self, report)
    }
  }

  claim every report, _ in @assemblies { @has_same(old self, report) }
  claim @name == old @name

  var spent = Set<Report>(), undelivered = 0
  for report, assembly in @assemblies {
    invariant every other, stored in @assemblies {
      is_kept = not other.is_expired(now) or stored.needs_review() or @awaits_delivery(other)
      spent.has(other) == (not _rest.has(other) and not is_kept)
    }

    if not report.is_expired(now) { continue }
    state = assembly.state()
    if state == :complete and report.is_addressed_to(@name) and not assembly.is_delivered {
      undelivered += 1
    } else if not state.is_held {
      spent.add(report)
    }
  }

  @assemblies.retain((report, _) => not spent.has(report))
  Pruning { removed: spent.size, undelivered }
}

// Gives the time and this handset's name. Of every report that a peer might still send, it confirms
// the merged bytes and any acknowledgment.
pub fn Handset.summary(self, now: Moment) -> Summary {
  // No peer would ever send a byte that was confirmed by mistake.
  claim every id: wire.ReportId, at: Int {
    if result.confirms(id, at) {
      any report, assembly in @assemblies {
        wire.id_of(report) == id and any_has(assembly.merged.pieces, at)
      }
    }
  }

  claim every report, assembly in @assemblies {
    if not report.is_expired(now) and @is_alone_with_its_id(report) {
      every at: Int {
        result.confirms(wire.id_of(report), at) == any_has(assembly.merged.pieces, at)
      }
    }
  }

  claim result.time is some(time) and time == max(now.seconds(), 0)
  claim result.writer is some(writer) and writer.name == @name
  claim every id: wire.ReportId {
    result.lists_acknowledged(id) == any report, assembly in @assemblies {
      wire.id_of(report) == id and assembly.is_acknowledged and not report.is_expired(now)
    }
  }

  var receipts = Map<wire.ReportId, Coverage>()
  for report, assembly in @assemblies {
    // Without this, the proof takes a long search.
    invariant every done, stored in @assemblies {
      if not _rest.has(done)
          and not done.is_expired(now)
          and @is_alone_with_its_id(done)
          and stored.merged.pieces.size > 0 {
        receipts.get(wire.id_of(done)) is some(coverage) and every at: Int {
          covers(coverage.spans, at) == any_has(stored.merged.pieces, at)
        }
      }
    }

    if not report.is_expired(now) and not assembly.merged.pieces.is_empty() {
      receipts[wire.id_of(report)] = assembly.merged.coverage()
    }
  }

  Summary { time: u64(max(now.seconds(), 0)), writer: @writer(now), receipts }
}

fn Handset.writer(self, now: Moment) -> Writer {
  claim result.name == @name
  claim every report, assembly in @assemblies {
    if assembly.is_acknowledged and not report.is_expired(now) {
      result.acknowledged.has(wire.id_of(report))
    }
  }

  claim every id in result.acknowledged {
    any report, assembly in @assemblies {
      wire.id_of(report) == id and assembly.is_acknowledged and not report.is_expired(now)
    }
  }

  var writer = Writer { name: @name }
  for report, assembly in @assemblies {
    if assembly.is_acknowledged and not report.is_expired(now) {
      writer.acknowledged.add(wire.id_of(report))
    }
  }

  writer
}

// An id is a 64-bit hash, so two reports could share one.
spec fn Handset.is_alone_with_its_id(self, report: Report) -> Bool {
  every other, _ in @assemblies { other == report or wire.id_of(other) != wire.id_of(report) }
}
