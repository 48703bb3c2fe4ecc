// Facts about right copies, which only the proofs in assemblies.stet use.
part of assemblies

proof fn whole_side_of_divided_copy_is_right(assembly: Assembly) {
  claim every piece in assembly.disputed {
    if assembly.has_divided_right_copy() and piece.bytes.size == assembly.report.size {
      assembly.is_whole_right_copy(piece)
    }
  }

  prove every contents: List<u8>, piece: Piece {
    if assembly.is_divided_right_copy(contents)
        and assembly.disputed.has(piece)
        and piece.bytes.size == contents.size {
      piece.bytes == contents
    }
  } by {
    prove every at, byte in piece.bytes { any_says(assembly.disputed, at, byte) }
  }
}
