// The steps that the proofs about settling need. No caller relies on these.
part of assemblies

// This assembly began with the `decided` pieces and no conflict, and has been given the first
// `count` conflicts again, except for the one at index `skipped`.
spec fn Assembly.is_after_adding_back(
  self,
  decided: [Piece],
  conflicts: [Piece],
  count: Int,
  skipped: Int,
) -> Bool {
  require count <= conflicts.size

  pieces = @merged.pieces
  keeps_bytes = every at: Int, byte: u8 {
    if any_says(decided, at, byte) { any_says(pieces, at, byte) }
  }

  invents_none = every at: Int, byte: u8 {
    if any_says(pieces, at, byte) {
      any_says(decided, at, byte) or any i in 0..count {
        i != skipped and conflicts[i].says(at, byte) and has_all_of(pieces, conflicts[i])
      }
    }
  }

  drops_none = every i in 0..count {
    i == skipped or has_all_of(pieces, conflicts[i]) or @disputed.has(conflicts[i])
  }

  still_disagree = every kept in @disputed {
    contradicts(kept, pieces) and any i in 0..count { i != skipped and conflicts[i] == kept }
  }

  keeps_bytes and invents_none and drops_none and still_disagree
}

proof fn whole_side_of_divided_copy_is_right(assembly: Assembly) {
  claim every piece in assembly.disputed {
    if assembly.has_divided_right_copy() and piece.bytes.size == assembly.report.size {
      assembly.is_whole_right_copy(piece)
    }
  }

  prove every contents: List<u8>, piece: Piece {
    if assembly.is_divided_right_copy(contents)
        and assembly.disputed.has(piece)
        and piece.bytes.size == contents.size {
      piece.bytes == contents
    }
  } by {
    prove every at, byte in piece.bytes { any_says(assembly.disputed, at, byte) }
  }
}

// A choice that the checksum isn't against loses no right copy, and one that it vouches for doesn't
// end with a report that fails it.
proof fn settling_keeps_right_copies(
  earlier: Assembly,
  settled: Assembly,
  index: Size,
  keep: Side,
) {
  require settled.report == earlier.report
  require index < earlier.disputed.size and settled.is_after_settling(earlier, index, keep)
  require earlier.vouched_side(earlier.disputed[index]) != keep.other()

  spec chosen = earlier.disputed[index]
  claim settled.keeps_right_copies_of(earlier)
  claim if keep == :incoming and earlier.vouched_side(chosen) == keep {
    if earlier.is_whole_right_copy(chosen) or settled.disputed.is_empty() {
      settled.has_merged_right_copy()
    }
  }

  // A whole copy that's now among the merged bytes is what they join into.
  size = earlier.report.size
  mosaics.joins_into(earlier.merged, size, earlier.merged.joined())
  mosaics.joins_into(settled.merged, size, earlier.merged.joined())
  prove every piece in earlier.disputed {
    if piece.bytes.size == size and has_all_of(settled.merged.pieces, piece) {
      settled.merged.is_whole(size) and settled.merged.joined() == piece.bytes
    }
  } by {
    mosaics.joins_into(settled.merged, size, piece.bytes)
  }

  // Each byte of a divided right copy is now merged, or is still on an incoming side.
  prove every at: Int, byte: u8 {
    if keep == :incoming and any_says(earlier.disputed, at, byte) {
      any_says(settled.disputed, at, byte) or any_says(settled.merged.pieces, at, byte)
    }
  }

  prove every at in chosen.offset..chosen.end() {
    any_says(earlier.disputed, at, chosen.bytes[at - chosen.offset])
  }

  prove every contents: List<u8> {
    if earlier.is_divided_right_copy(contents) and keep == :incoming {
      settled.is_divided_right_copy(contents)
    }
  }

  prove every contents: List<u8> {
    if settled.is_divided_right_copy(contents) and settled.disputed.is_empty() {
      settled.has_merged_right_copy()
    }
  } by {
    mosaics.joins_into(settled.merged, size, contents)
  }
}
