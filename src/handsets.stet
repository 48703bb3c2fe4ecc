// All that one handset carries.
import bytes { Bytes }
import ./assemblies { Assembly, Progress, Side }
import ./fragments { Fragment, Name, Piece, Report, UnixTime, checksum }
import ./summaries { Summary }
import ./wire

pub type Handset { pub readonly name: Name, pub readonly assemblies: Map<Report, Assembly> }
  claim every report, assembly in @assemblies { assembly.report == report }

pub Handset is Bytes { is_saved = true }

pub fn Handset.new(name: Name) -> Handset { Handset { name, assemblies: Map() } }

// Starts a report on its way from this handset.
pub fn Handset.originate(edit self, name: Name, contents: [u8], expiry: UnixTime) -> Report {
  require contents.size > 0

  report = Report { origin: @name, name, size: contents.size, expiry, checksum: checksum(contents) }
  @store(report, Piece { offset: 0, bytes: contents, carriers: [] })
  report
}

// Stores a fragment, with this handset added to its route. Returns false if it has expired.
pub fn Handset.receive(edit self, fragment: Fragment, now: Moment) -> Bool {
  claim result == (now < Moment.from_seconds(fragment.report.expiry))
  claim result or identical(self, old self)

  if fragment.report.is_expired(now) { return false }

  @store(fragment.report, Piece { ..fragment.piece, carriers: fragment.piece.carriers + [@name] })
  true
}

// The reports that a transfer had fragments of, and how many fragments came too late.
pub data Intake { reports: List<Progress>, expired: Int }

pub fn Handset.receive_all(edit self, incoming: [Fragment], now: Moment) -> Intake {
  var reports = Set<Report>(), expired = 0
  for index in merge_order(incoming) {
    fragment = incoming[index]
    if @receive(fragment, now) { reports.add(fragment.report) } else { expired += 1 }
  }

  Intake { reports: reports.map(report => @assemblies[report].progress()), expired }
}

// Returns the fragments' indexes by report and then by offset, since a piece that's merged in front
// of others has to move them all. Reports stay in the order that they arrived, and so does each
// chain of overlapping fragments, where it's the first to arrive that counts.
fn merge_order(incoming: [Fragment]) -> List<Int> {
  claim is_permutation(result, range_list(0, incoming.size))

  var ranks = Map<Report, Int>(), starts = List<(Int, Int)>()
  for index, fragment in incoming {
    starts.push((ranks.get_or_insert(fragment.report, index), fragment.piece.offset))
  }

  indexes = List.filled_by(incoming.size, index => Int(index))
  var chains = List.filled(incoming.size, 0), chain = 0, chain_end = (0, 0)
  for index in indexes.sorted_by(index => starts[index]) {
    if starts[index] >= chain_end { chain += 1 }
    chains[index] = chain
    chain_end = max(chain_end, (starts[index].0, incoming[index].piece.end()))
  }

  indexes.sorted_by(index => chains[index])
}

fn Handset.store(edit self, report: Report, piece: Piece) {
  @assemblies.get_or_insert(report, Assembly(report)).add(piece)
}

pub fn Handset.find(self, id: wire.ReportId) -> Report? {
  @assemblies.keys().first_where(report => wire.id_of(report) == id)
}

pub fn Handset.settle(edit self, report: Report, index: Size, keep: Side) {
  @assemblies[report].settle(index, keep)
}

// Forgets a report, so that peers will send it afresh.
pub fn Handset.discard(edit self, report: Report) {
  @assemblies.retain((other, _) => other != report)
}

// Forgets the expired reports, apart from those that await review, and returns how many went.
pub fn Handset.prune(edit self, now: Moment) -> Int {
  claim every report, assembly in old @assemblies {
    if now < Moment.from_seconds(report.expiry) or assembly.disputed.size > 0 {
      @assemblies.has(report)
    }
  }

  before = @assemblies.size
  @assemblies.retain((report, assembly) => not report.is_expired(now) or assembly.state().is_held)
  before - @assemblies.size
}

// Confirms the merged bytes of every report that a peer might still send.
pub fn Handset.summary(self, now: Moment) -> Summary {
  var summary = Summary {}
  for report, assembly in @assemblies {
    if not report.is_expired(now) {
      summary.receipts[wire.id_of(report)] = assembly.merged.coverage()
    }
  }

  summary
}
