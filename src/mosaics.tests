import ./samples { piece }

fn merged(pieces: [Piece]) -> Mosaic {
  var mosaic = Mosaic()
  for next in pieces { expect mosaic.merge(next) }
  mosaic
}

test "an overlap fills only the gaps, and each byte keeps the route that it first came by" {
  mosaic = merged([piece(2, "gma", ["asha"]), piece(0, "pugmarks", ["bala"])])
  expect mosaic.pieces
    == [piece(0, "pu", ["bala"]), piece(2, "gma", ["asha"]), piece(5, "rks", ["bala"])]
  expect mosaic.contents(8) == "pugmarks".bytes
}

test "neighbors that came by the same route become one piece" {
  expect merged([piece(5, "rks"), piece(0, "pu"), piece(2, "gma")]).pieces == [piece(0, "pugmarks")]
}

test "a piece in front of a large one is joined to it by the time they're loaded" {
  rest = "s".repeat(max_recopied_bytes + each(0, 1))
  saved = merged([piece(7, rest), piece(0, "pugmark")]).stand_in()
  expect Mosaic.from_stand_in(saved) == merged([piece(0, "pugmark{rest}")])
}

test "there are no contents while the start, the middle or the end is missing" {
  expect merged([piece(1, "ugmarks")]).contents(8) is none
  expect merged([piece(0, "pug"), piece(4, "arks")]).contents(8) is none
  expect merged([piece(0, "pugmark")]).contents(8) is none
}

type Small = Int where 0 <= it <= 7
data Arrival { offset: Small, more: Small, wrong_at: Small?, is_direct: Bool }

test "merging matches a model with a cell for each byte" (arrivals: List<Arrival>) {
  var mosaic = Mosaic(), expected = Map<Int, (u8, Bool)>()
  for arrival in arrivals {
    bytes = List.filled_by(arrival.more + 1, i => {
      if arrival.wrong_at == i { u8(99) } else { u8(arrival.offset + i) }
    })

    var agrees = true
    for i, byte in bytes {
      if expected.get(arrival.offset + i) is some(cell) and cell.0 != byte { agrees = false }
    }

    if agrees {
      for i, byte in bytes {
        _ = expected.get_or_insert(arrival.offset + i, (byte, arrival.is_direct))
      }
    }

    carriers: List<fragments.Name> = if arrival.is_direct { [] } else { ["asha"] }
    expect mosaic.merge(piece(arrival.offset, bytes, carriers)) == agrees
  }

  expect mosaic.pieces.sum(stored => stored.bytes.size) == expected.size
  for stored in mosaic.pieces {
    for i, byte in stored.bytes {
      expect expected.get(stored.offset + i) == (byte, stored.carriers.is_empty())
    }
  }
}
