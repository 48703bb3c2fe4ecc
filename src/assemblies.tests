import ./samples { piece, report_of }

fn assembled(pieces: [Piece]) -> Assembly {
  var assembly = Assembly(report_of("pugmarks"))
  for next in pieces { assembly.add(next) }
  assembly
}

test "a report that two carriers split in different places comes out whole" {
  var assembly = assembled([piece(3, "marks", ["asha"])])
  expect assembly.state() == :partial and assembly.contents() is none

  assembly.add(piece(0, "pugma", ["bala"]))
  expect assembly.contents() == "pugmarks".bytes
}

test "a conflict holds the report, whichever side came first" {
  right = piece(0, "pugmarks")
  wrong = piece(2, "gb")
  assembly = assembled(each([right, wrong, wrong], [wrong, right, right]))
  expect assembly.state() == :conflict and assembly.contents() is none
  expect assembly.disputed.size == 1
}

test "a wrong byte that nothing overlaps is caught by the checksum" {
  assembly = assembled([piece(0, "pug"), piece(3, "barks")])
  expect assembly.state() == :bad_checksum and assembly.contents() is none
}

test "settling for the right side releases the report" {
  right = piece(2, "gma", ["asha"])
  var assembly = assembled([piece(0, "pugbarks"), right, piece(3, "mar", ["bala"])])
  assembly.settle(0, :incoming)
  expect assembly.merged.pieces == [piece(0, "pu"), right, piece(5, "rks")]
  expect assembly.contents() == "pugmarks".bytes
}

test "a report stays held until each of its conflicts is settled" {
  var assembly = assembled([piece(0, "pugm"), piece(0, "b"), piece(3, "barks")])
  assembly.settle(1, :stored)
  expect assembly.state() == :conflict
  expect assembly.settle(1, :stored) fails :no_such_conflict
  assembly.settle(0, :stored)
  expect assembly.state() == :partial and assembly.merged.pieces == [piece(0, "pugm")]
}

test "a choice that the checksum shows to be wrong is refused" {
  var good = assembled([piece(0, "pugmarks"), piece(3, "b"), piece(0, "b")])
  expect good.settle(0, :incoming) fails :fails_checksum

  var bad = assembled([piece(0, "pugbarks"), piece(3, "m")])
  expect bad.settle(0, :stored) fails :fails_checksum
}
