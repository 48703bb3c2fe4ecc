// What a handset has of one report, and whether the report can be trusted.
import bytes { Bytes }
import ./fragments { Piece, Report, checksum }
import ./mosaics { Mosaic, any_says, contradicts }

pub type Assembly {
  pub readonly report: Report,
  pub readonly merged: Mosaic,
  // Pieces that contradict the merged bytes. They're kept whole, for the reviewer.
  pub readonly disputed: List<Piece>,
}

pub Assembly is Bytes

pub table State | label: Str        | is_held: Bool {
  partial       | "partial"         | false
  complete      | "complete"        | false
  conflict      | "held (conflict)" | true
  bad_checksum  | "held (checksum)" | true
}

pub fn Assembly.new(report: Report) -> Assembly {
  Assembly { report, merged: Mosaic(), disputed: [] }
}

pub fn Assembly.add(edit self, piece: Piece) {
  require piece.end() <= @report.size

  // A piece that agrees with what's here is merged, and any other is kept for review.
  spec agrees = not contradicts(piece, old @merged.pieces)
  claim every at: Int, byte: u8 {
    any_says(@merged.pieces, at, byte)
      == (any_says(old @merged.pieces, at, byte) or (agrees and piece.says(at, byte)))
  }

  claim if agrees { @disputed == old @disputed } else { @disputed.has(piece) }

  // Nothing that arrives later can lift a hold.
  claim every earlier in old @disputed { @disputed.has(earlier) }
  claim every kept in @disputed { kept == piece or (old @disputed).has(kept) }

  if not @merged.merge(piece) { @disputed.push_unique(piece) }
}

// The report has a conflict, or all its bytes have arrived and fail its checksum.
pub spec fn Assembly.needs_review(self) -> Bool {
  @disputed.size > 0
    or (@merged.is_whole(@report.size) and checksum(@merged.joined()) != @report.checksum)
}

pub fn Assembly.state(self) -> State {
  claim (result == :conflict) == (@disputed.size > 0)
  claim result.is_held == @needs_review()
  claim (result == :complete) == (@merged.is_whole(@report.size) and not @needs_review())

  if @disputed.size > 0 { return :conflict }
  contents = @merged.contents(@report.size) else return :partial
  if checksum(contents) == @report.checksum { :complete } else { :bad_checksum }
}

// Returns the report's bytes, unless it's partial or held.
pub fn Assembly.contents(self) -> List<u8>? {
  claim (result is not none) == (@state() == :complete)
  claim if @disputed.size > 0 { result is none }
  claim if result is some(contents) {
    contents.size == @report.size
      and checksum(contents) == @report.checksum
      and every at, byte in contents { any_says(@merged.pieces, at, byte) }
  }

  if @state() == :complete { @merged.contents(@report.size) } else { none }
}

// The two sides of a conflict.
pub type Side = stored | incoming

pub type SettleError = no_such_conflict | fails_checksum

// Decides the conflict over `disputed[index]`. Other conflicts that this resolves go too.
pub fn Assembly.settle(edit self, index: Size, keep: Side) {
  claim @report == old @report
  claim if fails { identical(self, old self) }

  chosen = @disputed.get(index) else fail SettleError.no_such_conflict
  var settled = Assembly { ..self, disputed: [] }
  if keep == :incoming {
    if @matches_checksum() { fail SettleError.fails_checksum }
    settled.merged.overwrite(chosen)
  }

  for other, piece in @disputed {
    if other != index { settled.add(piece) }
  }

  if settled.state() == :bad_checksum { fail SettleError.fails_checksum }
  self = settled
}

// Returns true if the merged bytes are the whole report, whatever is disputed.
pub fn Assembly.matches_checksum(self) -> Bool {
  @merged.contents(@report.size) is some(contents) and checksum(contents) == @report.checksum
}

// How far a report has got. `received` counts its merged bytes.
pub data Progress { report: Report, received: Int, state: State }

pub fn Assembly.progress(self) -> Progress {
  Progress {
    report: @report,
    received: @merged.pieces.sum(piece => piece.bytes.size),
    state: @state(),
  }
}
