test "the capacity is exact, even where the size's varint grows" {
  room = each(6, 7, 133, 134, 135, 16_390, 16_391, 16_392)
  size = capacity(room) else panic("an empty body fits")
  expect seal(:fragment, List.filled(size, u8(0))).size <= room
  expect seal(:fragment, List.filled(size + 1, u8(0))).size > room
}

test "nothing fits in less than an empty envelope" { expect capacity(each(0..6)) is none }
