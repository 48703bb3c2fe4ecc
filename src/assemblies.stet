// What a handset has of one report, and whether the report can be trusted.
import bytes { Bytes }
import ./fragments { Piece, Report, checksum }
import ./mosaics { Mosaic, any_has, any_says, contradicts, has_all_of }

part lemmas/assemblies

pub type Assembly {
  pub readonly report: Report,
  pub readonly merged: Mosaic,
  // Pieces that contradict the merged bytes. They're kept whole, for the reviewer.
  pub readonly disputed: List<Piece>,
  // The report is known to have been complete at its addressee, whatever is here now.
  pub readonly is_acknowledged: Bool = false,
  // This handset is the report's addressee, and has written its file.
  pub readonly is_delivered: Bool = false,
}
  // No piece runs past the report's end. A store that breaks this is refused as it's loaded.
  claim every piece in @merged.pieces { piece.end() <= @report.size }
  claim every piece in @disputed { piece.end() <= @report.size }
  claim if @is_acknowledged { @report.addressee is not none }

pub Assembly is Bytes

pub table State | label: Str        | is_held: Bool {
  partial       | "partial"         | false
  complete      | "complete"        | false
  conflict      | "held (conflict)" | true
  bad_checksum  | "held (checksum)" | true
}

pub fn Assembly.new(report: Report) -> Assembly {
  Assembly { report, merged: Mosaic(), disputed: [] }
}

pub fn Assembly.add(edit self, piece: Piece) {
  require piece.end() <= @report.size

  // A piece that agrees with what's here is merged, and any other is kept for review.
  spec agrees = not contradicts(piece, old @merged.pieces)
  claim every at: Int, byte: u8 {
    any_says(@merged.pieces, at, byte)
      == (any_says(old @merged.pieces, at, byte) or (agrees and piece.says(at, byte)))
  }

  claim if agrees { @disputed == old @disputed } else { @disputed.has(piece) }

  // Nothing that arrives later can lift a hold.
  claim every earlier in old @disputed { @disputed.has(earlier) }
  claim every kept in @disputed { kept == piece or (old @disputed).has(kept) }

  if not @merged.merge(piece) { @disputed.push_unique(piece) }
}

pub fn Assembly.acknowledge(edit self) {
  require @report.addressee is not none
  claim identical(self, Assembly { ..old self, is_acknowledged: true })

  @is_acknowledged = true
}

pub fn Assembly.mark_delivered(edit self) {
  claim identical(self, Assembly { ..old self, is_delivered: true })

  @is_delivered = true
}

// The report has a conflict, or all its bytes have arrived and fail its checksum.
pub spec fn Assembly.needs_review(self) -> Bool {
  @disputed.size > 0 or (@merged.is_whole(@report.size) and not @report.matches(@merged.joined()))
}

pub spec fn Assembly.is_complete(self) -> Bool {
  @merged.is_whole(@report.size) and @report.matches(@merged.joined()) and @disputed.size == 0
}

pub fn Assembly.state(self) -> State {
  claim (result == :conflict) == (@disputed.size > 0)
  claim result.is_held == @needs_review()
  claim (result == :complete) == (@merged.is_whole(@report.size) and not @needs_review())

  if @disputed.size > 0 { return :conflict }
  contents = @merged.contents(@report.size) else return :partial
  if checksum(contents) == @report.checksum { :complete } else { :bad_checksum }
}

// Returns the report's bytes, unless it's partial or held.
pub fn Assembly.contents(self) -> List<u8>? {
  claim (result is not none) == (@state() == :complete)
  claim if @disputed.size > 0 { result is none }
  claim if result is some(contents) {
    contents.size == @report.size
      and checksum(contents) == @report.checksum
      and every at, byte in contents { any_says(@merged.pieces, at, byte) }
  }

  if @state() == :complete { @merged.contents(@report.size) } else { none }
}

// The two sides of a conflict.
pub type Side = stored | incoming

fn Side.other(self) -> Side {
  if self == :stored { :incoming } else { :stored }
}

pub type SettleError = no_such_conflict | other_side_is_right | fails_checksum

// Decides the conflict over `disputed[index]`. Other conflicts that this resolves go too.
pub fn Assembly.settle(edit self, index: Size, keep: Side) {
  spec earlier = old self
  spec is_conflict = index < earlier.disputed.size
  claim identical(self, Assembly { ..earlier, merged: @merged, disputed: @disputed })
  claim if succeeds { @is_after_settling(earlier, index, keep) } else { identical(self, earlier) }
  claim if succeeds {
    @state() != :bad_checksum and (keep == :stored or not earlier.matches_checksum())
  }

  // No choice, on any conflict, costs the handset its last right copy.
  claim @keeps_right_copies_of(earlier)

  // The reviewer is sent to the other side just when the checksum vouches for it.
  claim (fails :other_side_is_right)
    == (is_conflict and earlier.vouched_side(earlier.disputed[index]) == keep.other())

  // An incoming side that it vouches for can always be kept, and a whole one mends the report.
  claim if keep == :incoming and earlier.disputed.get(index) is some(chosen) {
    if earlier.vouched_side(chosen) == :incoming {
      succeeds and (@has_merged_right_copy() or not earlier.is_whole_right_copy(chosen))
    }
  }

  // While part of the report has never arrived, the checksum can't rule out either side.
  claim if is_conflict and earlier.lacks_a_byte() { succeeds }

  if index >= @disputed.size { fail SettleError.no_such_conflict }
  if @checksum_vouches_for(keep.other(), @disputed[index..index + 1]) == [true] {
    fail SettleError.other_side_is_right
  }

  settled = @after_keeping(index, keep)
  proof settling_keeps_right_copies(self, settled, index, keep)
  if settled.state() == :bad_checksum { fail SettleError.fails_checksum }
  self = settled
}

// Returns what a choice would leave, whatever the checksum says of it.
fn Assembly.after_keeping(self, index: Size, keep: Side) -> Assembly {
  require index < @disputed.size
  claim identical(result, Assembly { ..self, merged: result.merged, disputed: result.disputed })
  claim result.is_after_settling(self, index, keep)

  var settled = Assembly { ..self, disputed: [] }
  if keep == :incoming {
    settled.merged.overwrite(@disputed[index])
    prove every piece in settled.merged.pieces { piece.end() <= @report.size } by {
      prove any_says(settled.merged.pieces, piece.end() - 1, piece.bytes[piece.bytes.size - 1])
    }
  }

  spec decided = settled.merged.pieces
  for other, piece in @disputed {
    invariant settled.is_after_adding_back(decided, @disputed, count: other, skipped: index)

    if other != index { settled.add(piece) }
  }

  settled
}

pub spec fn Assembly.is_after_settling(self, earlier: Assembly, index: Size, keep: Side) -> Bool {
  chosen = earlier.disputed.get(index) else return false
  others = earlier.disputed.without(index)
  pieces = @merged.pieces

  // The reviewer's choice stands, and every other stored byte stays.
  keeps_bytes = (keep == :stored or has_all_of(pieces, chosen)) and every at: Int, byte: u8 {
    if any_says(earlier.merged.pieces, at, byte) and (keep == :stored or not chosen.has(at)) {
      any_says(pieces, at, byte)
    }
  }

  // A new byte is from the piece that was kept, or from one that now agrees in full.
  invents_none = every at: Int, byte: u8 {
    if any_says(pieces, at, byte) {
      any_says(earlier.merged.pieces, at, byte)
        or (keep == :incoming and chosen.says(at, byte))
        or any other in others { other.says(at, byte) and has_all_of(pieces, other) }
    }
  }

  // The conflicts that are left are just the others that still disagree.
  keeps_conflicts = every other in others { has_all_of(pieces, other) or @disputed.has(other) }
    and every kept in @disputed { others.has(kept) and contradicts(kept, pieces) }

  keeps_bytes and invents_none and keeps_conflicts
}

// Some byte of the report is neither merged nor on any incoming side.
spec fn Assembly.lacks_a_byte(self) -> Bool {
  any at in 0..@report.size {
    not any_has(@merged.pieces, at) and not any_has(@disputed, at)
  }
}

// A right copy has all of the report, and matches its checksum. It can be the merged bytes, or one
// whole incoming piece, or divided among the incoming sides.
spec fn Assembly.is_whole_right_copy(self, piece: Piece) -> Bool {
  piece.bytes.size == @report.size and @report.matches(piece.bytes)
}

spec fn Assembly.has_merged_right_copy(self) -> Bool {
  @merged.is_whole(@report.size) and @report.matches(@merged.joined())
}

spec fn Assembly.has_undivided_right_copy(self) -> Bool {
  @has_merged_right_copy() or any piece in @disputed { @is_whole_right_copy(piece) }
}

// The incoming sides agree, and laying them all over the merged bytes gives these contents, which
// are the whole report and match its checksum.
spec fn Assembly.is_divided_right_copy(self, contents: [u8]) -> Bool {
  contents.size == @report.size
    and @report.matches(contents)
    and every at: Int, byte: u8 {
      if any_says(@disputed, at, byte) { contents.get(at) == byte }
    }
    and every at, byte in contents {
      any_says(@disputed, at, byte) or any_says(@merged.pieces, at, byte)
    }
}

spec fn Assembly.has_divided_right_copy(self) -> Bool {
  any contents: List<u8> { @is_divided_right_copy(contents) }
}

// If `earlier` had an undivided right copy, there's still one. A divided one is still here too,
// unless the merged bytes were right.
spec fn Assembly.keeps_right_copies_of(self, earlier: Assembly) -> Bool {
  (@has_undivided_right_copy() or not earlier.has_undivided_right_copy())
    and every contents: List<u8> {
      if earlier.is_divided_right_copy(contents) and not earlier.has_merged_right_copy() {
        @is_divided_right_copy(contents)
      }
    }
}

// The side that the checksum vouches for in the conflict over this piece, if either.
spec fn Assembly.vouched_side(self, incoming: Piece) -> Side? {
  if @has_merged_right_copy() { return :stored }
  if @is_whole_right_copy(incoming) or @has_divided_right_copy() { :incoming } else { none }
}

// Says of each of these conflicts whether the checksum vouches for that side of it.
pub fn Assembly.checksum_vouches_for(self, side: Side, conflicts: [Piece]) -> List<Bool> {
  proved require every incoming in conflicts { @disputed.has(incoming) }
  claim result.size == conflicts.size
  claim every i, incoming in conflicts { result[i] == (@vouched_side(incoming) == side) }

  if side == :stored { return List.filled(conflicts.size, @matches_checksum()) }

  // A lone whole piece can be judged by itself, which costs less than putting a copy together.
  proof whole_side_of_divided_copy_is_right(self)
  may_be_divided = conflicts.size > 1 or conflicts.any(piece => piece.bytes.size != @report.size)
  is_divided = may_be_divided and @finds_divided_right_copy()
  are_right = conflicts.map(piece => {
    is_divided or (piece.bytes.size == @report.size and checksum(piece.bytes) == @report.checksum)
  })

  // If both sides match, it's the stored one that stands.
  if are_right.has(true) and @matches_checksum() { return List.filled(conflicts.size, false) }
  are_right
}

// Returns true if the merged bytes are the whole report and match its checksum, whatever is
// disputed.
pub fn Assembly.matches_checksum(self) -> Bool {
  claim result == @has_merged_right_copy()

  @merged.contents(@report.size) is some(contents) and checksum(contents) == @report.checksum
}

fn Assembly.finds_divided_right_copy(self) -> Bool {
  claim result == @has_divided_right_copy()

  incoming = Mosaic.of_agreeing(@disputed) else return false
  contents = incoming.contents_over(@merged, @report.size) else return false
  checksum(contents) == @report.checksum
}

// How far a report has got. `received` counts its merged bytes.
pub data Progress { report: Report, received: Int, state: State, is_acknowledged: Bool = false }

pub fn Assembly.progress(self) -> Progress {
  Progress {
    report: @report,
    received: @merged.pieces.sum(piece => piece.bytes.size),
    state: @state(),
    is_acknowledged: @is_acknowledged,
  }
}
