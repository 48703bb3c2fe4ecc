import sim
import ./samples { piece, report_of, twins }

const size = 600
type Offset = Int where 0 <= it < size
type Split = Int where 0 < it < size
data Damage { start: Offset, more: Offset }

// The stored bytes are all dots, in two pieces, and the incoming one has # wherever it differs.
test "review shows or counts each byte that differs" (damages: List<Damage>, split: Split) {
  dots = List.filled(size, u8('.'))
  var sent = copy dots
  for damage in damages {
    for at in damage.start..min(damage.start + damage.more + 1, size) { sent[at] = '#' }
  }

  var assembly = Assembly(report_of(dots))
  assembly.add(piece(0, dots[..split], ["asha"]))
  assembly.add(piece(split, dots[split..]))
  assembly.add(piece(0, sent))

  var seen = copy dots, at = 0, counted = 0
  for line in review(assembly).lines() {
    match line.words().list() {
      ["from", "byte", offset] => at = number(offset.trim_suffix(":"))
      ["incoming", quoted, ..] => for i, byte in quoted.trim_chars("\"").bytes {
        seen[at + i] = byte
      }
      ["and", count, ..] => counted += number(count)
      else => {}
    }
  }

  for i, byte in seen { expect byte == '.' or sent[i] == '#' }
  expect seen.count(byte => byte == '#') + counted == sent.count(byte => byte == '#')
}

test "pieces that differ throughout get ten excerpts, and a count of the rest" {
  text = differences(report_of("x"), piece(5, ".".repeat(300)), piece(0, "#".repeat(250)))
  expect text.count("from byte") == 10 and text.ends_with("  and 5 more bytes differ\n")
}

// Returns review's headings of conflicts, and what it says of the checksum.
fn verdicts(contents: Str, arrivals: [Str]) -> List<Text> {
  var assembly = Assembly(report_of(contents))
  for sent in arrivals { assembly.add(piece(0, sent)) }
  var kept = List<Text>()
  for line in review(assembly).lines() {
    if line.starts_with("conflict") or line.ends_with("checksum") { kept.push(line) }
  }

  kept
}

test "review points out just the conflicts that the checksum decides for the incoming side" {
  expect verdicts("pugmarks", [each("pugb", "pugbarks"), "pugm", "pugmarks", "mugmarks"]) == [
    "conflict 1",
    "conflict 2",
    "  the incoming bytes match the report's checksum",
    "conflict 3",
  ]

  expect verdicts(twins.0, [twins.0, twins.1])
    == ["conflict 1", "the stored bytes match the report's checksum"]
}

// What's stored at an offset before the right copy comes, and whether that's divided there.
data Cell { stored: Stored, is_cut: Bool, overlaps: Bool }

type Stored = missing | right | wrong
type Cells = List<Cell> where 1 <= it.size <= 16

test "however a right copy is divided, review points it out, and settling ends with it" (
  cells: Cells,
  is_reversed: Bool,
) {
  truth = List.filled_by(cells.size, at => u8(at))
  var assembly = Assembly(report_of(truth)), parts = List<Piece>(), start = 0
  for at, cell in cells {
    if cell.stored != :missing {
      assembly.add(piece(at, [if cell.stored == :right { truth[at] } else { u8('?') }]))
    }

    if cell.is_cut or at + 1 == cells.size {
      parts.push(piece(start, truth[start..at + 1], ["asha"]))
      start = if cell.overlaps { at } else { at + 1 }
    }
  }

  if is_reversed { parts.reverse() }
  for part in parts { assembly.add(part) }

  while not assembly.disputed.is_empty() {
    expect review(assembly).count("the incoming bytes match") == assembly.disputed.size
    index = Sim.below(assembly.disputed.size)
    expect assembly.settle(index, :stored) fails :other_side_is_right
    assembly.settle(index, :incoming)
  }

  expect assembly.contents() == truth
}

fn number(digits: Str) -> Int { digits.to_int() else panic("review prints a number here") }
