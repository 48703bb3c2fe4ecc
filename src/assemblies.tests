import ./samples { piece, report_of, twins }

fn assembled(pieces: [Piece]) -> Assembly {
  var assembly = Assembly(report_of("pugmarks"))
  for next in pieces { assembly.add(next) }
  assembly
}

test "a report that two carriers split in different places comes out whole" {
  var assembly = assembled([piece(3, "marks", ["asha"])])
  expect assembly.state() == :partial and assembly.contents() is none

  assembly.add(piece(0, "pugma", ["bala"]))
  expect assembly.contents() == "pugmarks".bytes
}

test "a conflict holds the report, whichever side came first" {
  right = piece(0, "pugmarks")
  wrong = piece(2, "gb")
  assembly = assembled(each([right, wrong, wrong], [wrong, right, right]))
  expect assembly.state() == :conflict and assembly.contents() is none
  expect assembly.disputed.size == 1
}

test "a wrong byte that nothing overlaps is caught by the checksum" {
  assembly = assembled([piece(0, "pug"), piece(3, "barks")])
  expect assembly.state() == :bad_checksum and assembly.contents() is none
}

test "settling for the right side releases the report" {
  right = piece(2, "gma", ["asha"])
  var assembly = assembled([piece(0, "pugbarks"), right, piece(3, "mar", ["bala"])])
  assembly.settle(0, :incoming)
  expect assembly.merged.pieces == [piece(0, "pu"), right, piece(5, "rks")]
  expect assembly.contents() == "pugmarks".bytes
}

test "a report stays held until each of its conflicts is settled" {
  var assembly = assembled([piece(0, "pugm"), piece(0, "b"), piece(3, "barks")])
  assembly.settle(1, :stored)
  expect assembly.state() == :conflict
  expect assembly.settle(1, :stored) fails :no_such_conflict
  assembly.settle(0, :stored)
  expect assembly.state() == :partial and assembly.merged.pieces == [piece(0, "pugm")]
}

test "a choice that the checksum shows to be wrong is refused" {
  var good = assembled([piece(0, "pugmarks"), piece(3, "b"), piece(0, "b")])
  expect good.settle(0, :incoming) fails :other_side_is_right

  var bad = assembled([piece(0, "pugbarks"), piece(3, "m")])
  expect bad.settle(0, :stored) fails :other_side_is_right

  var worse = assembled([piece(0, "mugbarks"), piece(3, "m")])
  expect worse.settle(0, each(Side.all)) fails :fails_checksum
}

test "the checksum doesn't vouch for a divided copy that has a gap or a rival" {
  (stored, start, rest) = (piece(0, "pugb"), piece(0, "pugma"), piece(5, "rks"))
  divided = assembled([stored, start, rest])
  expect divided.checksum_vouches_for(:incoming, divided.disputed) == [true]

  var gapped = assembled([stored, start, piece(6, "ks")])
  gapped.settle(0, :stored)
  expect gapped.state() == :partial

  rival = piece(3, "d")
  var contested = assembled([stored, start, rest, rival])
  contested.settle(0, :stored)
  expect contested.disputed == [rival]
}

test "weighing the incoming sides takes no room for bytes that haven't arrived" {
  var assembly = Assembly(Report { ..report_of("pugmarks"), size: 1 << 55 })
  for sent in ["pugb", "pugm"] { assembly.add(piece(0, sent)) }
  expect assembly.checksum_vouches_for(:incoming, assembly.disputed) == [false]
}

test "a right copy outlasts other conflicts, whether the stored side is partial or whole" {
  right = piece(0, "pugmarks")
  var assembly = assembled([piece(0, each("pugb", "pugbarks")), piece(0, "mugmarks"), right])
  expect assembly.settle(1, :stored) fails :other_side_is_right
  assembly.settle(0, each(Side.all))
  expect assembly.disputed == [right]
  expect assembly.settle(0, :stored) fails :other_side_is_right
  assembly.settle(0, :incoming)
  expect assembly.contents() == right.bytes
}

test "if both sides match the checksum, the stored one can be kept" {
  var assembly = Assembly(report_of(twins.0))
  expect report_of(twins.1) == assembly.report
  assembly.add(piece(0, twins.0))
  assembly.add(piece(0, twins.1))
  expect assembly.settle(0, :incoming) fails :other_side_is_right
  assembly.settle(0, :stored)
  expect assembly.contents() == twins.0.bytes
}

test "a conflict that's settled for the incoming side leaves one that still disagrees" {
  rival = piece(2, "gxar", ["bala"])
  var assembly = assembled([piece(0, "pugb"), piece(3, "ma", ["asha"]), rival])
  assembly.settle(0, :incoming)
  expect assembly.merged.pieces == [piece(0, "pug"), piece(3, "ma", ["asha"])]
  expect assembly.disputed == [rival]
}

const truth = "tiger"

// A cell for each byte of `truth`, with its route.
data Model { cells: Map<Int, (u8, List<fragments.Name>)> = Map(), conflicts: List<Piece> = [] }

fn Model.add(edit self, arrival: Piece) {
  for i, byte in arrival.bytes {
    if @cells.get(arrival.offset + i) is some(cell) and cell.0 != byte {
      @conflicts.push_unique(arrival)
      return
    }
  }

  for i, byte in arrival.bytes {
    _ = @cells.get_or_insert(arrival.offset + i, (byte, arrival.carriers))
  }
}

fn Model.is_right(self) -> Bool {
  @cells.size == truth.size and @cells.all((at, cell) => cell.0 == truth[at])
}

fn Model.state(self) -> State {
  if not @conflicts.is_empty() { return :conflict }
  if @is_right() { :complete } else if @cells.size == truth.size { :bad_checksum } else { :partial }
}

// The incoming sides agree with each other, and give the truth when they're laid over the cells.
fn Model.has_divided_right_copy(self) -> Bool {
  var laid = Model {}
  for incoming in @conflicts { laid.add(incoming) }
  for at, cell in @cells { _ = laid.cells.get_or_insert(at, cell) }
  laid.state() == :complete
}

// The side of a conflict that the checksum vouches for, if there is one.
fn Model.right_side(self, index: Size) -> Side? {
  if @is_right() { return :stored }
  if @has_divided_right_copy() { return :incoming }
  if @conflicts[index].bytes == truth.bytes { :incoming } else { none }
}

// Returns none if the choice is refused.
fn Model.settled(self, index: Size, keep: Side) -> Model? {
  chosen = try @conflicts.get(index)
  if @right_side(index) is some(right) and keep != right { return none }

  var next = Model { cells: @cells }
  if keep == :incoming {
    for i, byte in chosen.bytes { next.cells[chosen.offset + i] = (byte, chosen.carriers) }
  }

  for other in @conflicts {
    if other != chosen { next.add(other) }
  }

  if next.state() == :bad_checksum { none } else { next }
}

type Offset = Int where 0 <= it <= 4
type Few = Int where 0 <= it <= 2
type Extent = part(start: Offset, more: Few) | whole

type Step = add(extent: Extent, wrong_at: Few?, is_direct: Bool) | settle(index: Few, keep: Side)

test "adding and settling match a model with a cell for each byte" (steps: List<Step>) {
  var assembly = Assembly(report_of(truth)), model = Model {}
  for step in steps {
    match step {
      :add(extent, wrong_at, is_direct) => {
        (start, size) = match extent {
          :part(offset, more) => (offset, more + 1)
          :whole => (0, truth.size)
        }

        var sent = copy truth.bytes[start..].first_items(size)
        if wrong_at is some(at) and at < sent.size { sent[at] = '?' }
        carriers: List<fragments.Name> = if is_direct { [] } else { ["asha"] }
        assembly.add(piece(start, sent, carriers))
        model.add(piece(start, sent, carriers))
      }
      :settle(index, keep) => if model.settled(index, keep) is some(next) {
        assembly.settle(index, keep)
        model = next
      } else if index >= model.conflicts.size {
        expect assembly.settle(index, keep) fails :no_such_conflict
      } else if model.right_side(index) is some(right) and keep != right {
        expect assembly.settle(index, keep) fails :other_side_is_right
      } else {
        expect assembly.settle(index, keep) fails :fails_checksum
      }
    }

    var found = Model {}
    for stored in assembly.merged.pieces { found.add(stored) }
    expect found.cells == model.cells and assembly.disputed == model.conflicts
    expect assembly.progress()
      == Progress { report: assembly.report, received: model.cells.size, state: model.state() }
  }
}
