// These come from Python's hmac module, as int.from_bytes(digest, "big") % limit.
test "draws match another implementation" {
  seed = Seed("sixteen or more bytes")
  expect seed.draw(:size, 1, "north", 1000) == 376
  expect seed.draw(:place, 1, "north", 1000) == 890
  expect seed.draw(:place, 2, "north", 1000) == 543
  expect seed.draw(:place, 1, "south", 1000) == 905
  expect seed.draw(:place, 7, "Zürich", Int.max_value()) == 308919093584528134
}

test "a seed needs sixteen bytes" {
  expect Seed(List.filled(each(0, 15), u8(7))) fails ShortSeed {}
  expect Seed(List.filled(16, u8(7))).draw(:size, 1, "north", 1) == 0
}
