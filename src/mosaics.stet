// Merges overlapping pieces of one report, so that each byte is stored once.
import ./fragments { Piece }
import ./spans { Coverage, Span, covers }

pub type Mosaic { pub readonly pieces: List<Piece> = [] }
  claim in_order(@pieces)

pub spec fn in_order(pieces: [Piece]) -> Bool {
  every i in 0..pieces.size {
    every j in 0..i { pieces[j].end() <= pieces[i].offset }
  }
}

// One of the pieces says that the report has `byte` at offset `at`.
pub spec fn any_says(pieces: [Piece], at: Int, byte: u8) -> Bool {
  any piece in pieces { piece.says(at, byte) }
}

pub spec fn any_has(pieces: [Piece], at: Int) -> Bool {
  any piece in pieces { piece.offset <= at < piece.end() }
}

// Every byte of `piece` is among the pieces, at the same offset.
pub spec fn has_all_of(pieces: [Piece], piece: Piece) -> Bool {
  every at: Int, byte: u8 {
    if piece.says(at, byte) { any_says(pieces, at, byte) }
  }
}

// At some offset, `piece` has one byte and the pieces have another.
pub spec fn contradicts(piece: Piece, pieces: [Piece]) -> Bool {
  any at: Int, ours: u8, theirs: u8 {
    any_says(pieces, at, ours) and piece.says(at, theirs) and ours != theirs
  }
}

pub fn Mosaic.new() -> Mosaic { Mosaic {} }

// Returns none if two of the pieces disagree.
pub fn Mosaic.of_agreeing(pieces: [Piece]) -> Mosaic? {
  claim if result is some(mosaic) {
    every at: Int, byte: u8 {
      any_says(mosaic.pieces, at, byte) == any_says(pieces, at, byte)
    }
  } else {
    any piece in pieces { contradicts(piece, pieces) }
  }

  // A piece that's merged in front of others has to move them all.
  sorted = pieces.sorted_by(piece => piece.offset)
  var mosaic = Mosaic()
  for i, piece in sorted {
    invariant every at: Int, byte: u8 {
      any_says(mosaic.pieces, at, byte) == any_says(sorted[..i], at, byte)
    }

    if not mosaic.merge(piece) { return none }
  }

  mosaic
}

// Testing `in_order` as it's written would compare every two pieces at each load.
pub Mosaic is StandIn {
  fn stand_in(self) -> List<Piece> {
    claim result == @pieces

    copy @pieces
  }

  fn from_stand_in(take pieces: List<Piece>) -> Mosaic? {
    claim if in_order(pieces) {
      result is some(loaded) and every at: Int, byte: u8 {
        any_says(loaded.pieces, at, byte) == any_says(pieces, at, byte)
      }
    }

    var mosaic = Mosaic()
    for piece in pieces {
      if not mosaic.merge(piece) { return none }
    }

    mosaic
  }
}

pub fn Mosaic.coverage(self) -> Coverage { coverage_of(@pieces) }

fn coverage_of(pieces: [Piece]) -> Coverage {
  proved require in_order(pieces)
  claim every at: Int { covers(result.spans, at) == any_has(pieces, at) }

  var coverage = Coverage()
  for i, piece in pieces {
    invariant coverage.end() == if i == 0 { 0 } else { pieces[i - 1].end() }

    coverage.push(piece.span())
  }

  coverage
}

// Returns the pieces that have a byte in `span`.
pub fn Mosaic.overlapping(self, span: Span) -> [Piece] {
  claim in_order(result)
  claim every piece in result { @pieces.has(piece) }
  claim every piece in @pieces {
    if span.start < piece.end() and piece.offset < span.end { result.has(piece) }
  }

  first = @pieces.partition_point(piece => piece.end() <= span.start)
  end = @pieces.partition_point(piece => piece.offset < span.end)
  @pieces[first..end]
}

// Adds the bytes that are new, or returns false if the piece contradicts a byte that's here.
pub fn Mosaic.merge(edit self, piece: Piece) -> Bool {
  claim result == not contradicts(piece, old @pieces)
  claim every at: Int, byte: u8 {
    any_says(@pieces, at, byte)
      == (any_says(old @pieces, at, byte) or (result and piece.says(at, byte)))
  }

  nearby = @overlapping(piece.span())
  if nearby.any(stored => stored.first_difference(piece) is not none) { return false }

  proof overlap_is_stored(@pieces, piece)
  gaps = coverage_of(nearby).gaps(piece.span())
  prove every at in piece.offset..piece.end() { covers(gaps, at) == not any_has(@pieces, at) }
  for i, gap in gaps {
    invariant every at: Int {
      any_has(@pieces, at) == (any_has(old @pieces, at) or covers(gaps[..i], at))
    }

    invariant every at: Int, byte: u8 {
      any_says(@pieces, at, byte)
        == (any_says(old @pieces, at, byte) or (covers(gaps[..i], at) and piece.says(at, byte)))
    }

    @insert(piece.cut(gap))
  }

  true
}

// Where a piece overlaps others that it agrees with, it has nothing to add.
proof fn overlap_is_stored(pieces: [Piece], piece: Piece) {
  require every stored in pieces { stored.agrees_with(piece) }
  claim every at: Int, byte: u8 {
    if piece.says(at, byte) and any_has(pieces, at) { any_says(pieces, at, byte) }
  }

  prove every stored in pieces {
    every at: Int, byte: u8 {
      if piece.says(at, byte) and stored.offset <= at < stored.end() { stored.says(at, byte) }
    }
  } by {
    prove stored.says(at, stored.bytes[at - stored.offset])
  }
}

// Joining a new piece to the front of a stored one copies all of that one, so a larger one is left
// apart. Loading joins them, since it takes the pieces in order and so only ever appends.
const max_recopied_bytes = 65_536

fn Mosaic.insert(edit self, take piece: Piece) {
  proved require every at in piece.offset..piece.end() { not any_has(@pieces, at) }
  claim every at: Int {
    any_has(@pieces, at) == (any_has(old @pieces, at) or old piece.offset <= at < old piece.end())
  }

  claim every at: Int, byte: u8 {
    any_says(@pieces, at, byte) == (any_says(old @pieces, at, byte) or (old piece).says(at, byte))
  }

  prove every stored in @pieces {
    stored.end() <= piece.offset or piece.end() <= stored.offset
  } by {
    prove stored.end() <= piece.offset or any_has(@pieces, max(stored.offset, piece.offset))
  }

  index = @pieces.partition_point(stored => stored.end() <= piece.offset)
  @pieces.insert(index, piece)
  if index + 1 < @pieces.size and @pieces[index + 1].bytes.size <= max_recopied_bytes {
    @join_next(index)
  }

  if index > 0 { @join_next(index - 1) }
}

// Joins a piece and the next if they touch and came by the same route, which saves a header when
// they're sent on.
fn Mosaic.join_next(edit self, index: Size) {
  require index + 1 < @pieces.size
  claim @pieces.size > index
  claim every at: Int { any_has(@pieces, at) == any_has(old @pieces, at) }
  claim every at: Int, byte: u8 {
    any_says(@pieces, at, byte) == any_says(old @pieces, at, byte)
  }

  left = @pieces[index]
  right = @pieces[index + 1]
  if left.end() != right.offset or left.carriers != right.carriers { return }

  next = @pieces.remove(index + 1)
  @pieces[index].bytes.extend(next.bytes)
}

// Puts a piece in place of whatever it overlaps.
pub fn Mosaic.overwrite(edit self, piece: Piece) {
  claim every at: Int, byte: u8 {
    any_says(@pieces, at, byte)
      == if piece.has(at) { piece.says(at, byte) } else { any_says(old @pieces, at, byte) }
  }

  var rebuilt = Mosaic { pieces: [piece] }
  replaced = rebuilt.coverage()
  for i, stored in @pieces {
    invariant every at: Int, byte: u8 {
      any_says(rebuilt.pieces, at, byte)
        == if piece.has(at) { piece.says(at, byte) } else { any_says(@pieces[..i], at, byte) }
    }

    spec before = rebuilt.pieces
    gaps = replaced.gaps(stored.span())
    for j, kept in gaps {
      invariant every at: Int, byte: u8 {
        any_says(rebuilt.pieces, at, byte)
          == (any_says(before, at, byte) or (covers(gaps[..j], at) and stored.says(at, byte)))
      }

      if not rebuilt.merge(stored.cut(kept)) { panic("pieces that don't overlap can't conflict") }
    }
  }

  self = rebuilt
}

// Every byte of a report of this size is here, and none beyond it.
pub spec fn Mosaic.is_whole(self, size: Int) -> Bool {
  every at: Int { any_has(@pieces, at) == (0 <= at < size) }
}

pub spec fn Mosaic.joined(self) -> [u8] { @pieces.flat_map(piece => piece.bytes) }

// A mosaic joins up into `contents` just when it has each of their bytes.
pub proof fn joins_into(mosaic: Mosaic, size: Size, contents: [u8]) {
  require every piece in mosaic.pieces { piece.end() <= size }
  claim (mosaic.is_whole(size) and mosaic.joined() == contents)
    == (contents.size == size and every at, byte in contents { any_says(mosaic.pieces, at, byte) })

  if mosaic.is_whole(size) { joins_without_gaps(mosaic, size, mosaic.pieces.size) }
}

proof fn joins_without_gaps(mosaic: Mosaic, size: Size, count: Size) {
  require mosaic.is_whole(size) and count <= mosaic.pieces.size

  spec joined = mosaic.pieces[..count].flat_map(piece => piece.bytes)
  claim joined.size == if count == 0 { 0 } else { mosaic.pieces[count - 1].end() }
  claim every at, byte in joined { any_says(mosaic.pieces, at, byte) }

  if count > 0 {
    joins_without_gaps(mosaic, size, count - 1)
    start = mosaic.pieces[count - 1].offset
    prove any_has(mosaic.pieces, start)
    prove start == 0 or any_has(mosaic.pieces, start - 1)
  }
}

// Returns the report's bytes, or none if some are still missing.
pub fn Mosaic.contents(self, size: Size) -> List<u8>? {
  claim (result is not none) == @is_whole(size)
  claim if result is some(bytes) { bytes == @joined() }
  claim if result is some(bytes) {
    bytes.size == size and every at, byte in bytes { any_says(@pieces, at, byte) }
  }

  var contents = List<u8>()
  for i, piece in @pieces {
    invariant contents.size == if i == 0 { 0 } else { @pieces[i - 1].end() }

    prove any_has(@pieces, piece.offset)
    prove piece.offset == contents.size or not any_has(@pieces, contents.size)
    if piece.offset != contents.size { return none }
    contents.extend(piece.bytes)
  }

  if contents.size == size { contents } else { none }
}

// Returns the report's bytes with this mosaic laid over another, or none if both lack one of them.
pub fn Mosaic.contents_over(self, under: Mosaic, size: Size) -> List<u8>? {
  claim if result is some(bytes) {
    bytes.size == size and every at, byte in bytes {
      if any_has(@pieces, at) {
        any_says(@pieces, at, byte)
      } else {
        any_says(under.pieces, at, byte)
      }
    }
  } else {
    any at in 0..size { not any_has(@pieces, at) and not any_has(under.pieces, at) }
  }

  var contents = List<u8>()
  while contents.size < size {
    at = contents.size
    covered_from = @first_ending_after(at)?.offset else size
    run = if covered_from <= at { @run(at, size) } else { under.run(at, min(covered_from, size)) }
    if run.is_empty() { return none }
    contents.extend(run)
  }

  contents
}

// Returns one piece's bytes from `start` up to `end` at most, which are empty if none has `start`.
fn Mosaic.run(self, start: Size, end: Size) -> [u8] {
  require start < end
  claim start + result.size <= end and (result.size > 0) == any_has(@pieces, start)
  claim every at in start..start + result.size { any_says(@pieces, at, result[at - start]) }

  piece = @first_ending_after(start) else return []
  if piece.offset > start { return [] }
  piece.bytes[start - piece.offset..].first_items(end - start)
}

fn Mosaic.first_ending_after(self, at: Size) -> read Piece? {
  @pieces.get(@pieces.partition_point(piece => piece.end() <= at))
}
