import ./samples { piece, report_of }

fn assembled(pieces: [Piece]) -> Assembly {
  var assembly = Assembly(report_of("pugmarks"))
  for next in pieces { assembly.add(next) }
  assembly
}

test "a report that two carriers split in different places comes out whole" {
  var assembly = assembled([piece(3, "marks", ["asha"])])
  expect assembly.state() == :partial and assembly.contents() is none

  assembly.add(piece(0, "pugma", ["bala"]))
  expect assembly.contents() == "pugmarks".bytes
}

test "a conflict holds the report, whichever side came first" {
  right = piece(0, "pugmarks")
  wrong = piece(2, "gb")
  assembly = assembled(each([right, wrong, wrong], [wrong, right, right]))
  expect assembly.state() == :conflict and assembly.contents() is none
  expect assembly.disputed.size == 1
}

test "a wrong byte that nothing overlaps is caught by the checksum" {
  assembly = assembled([piece(0, "pug"), piece(3, "barks")])
  expect assembly.state() == :bad_checksum and assembly.contents() is none
}
