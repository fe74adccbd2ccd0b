// The draws themselves. Which secrets are accepted is tested in tests/secrets.tests.

const north = Stream { first_name: "north" }

// These come from Python's hmac module, as int.from_bytes(digest, "big") % limit.
test "draws match another implementation" {
  seed = Seed("sixteen or more bytes")
  expect seed.draw(:size, 1, north, 1000) == 376
  expect seed.draw(:place, 1, north, 1000) == 890
  expect seed.draw(:place, 2, north, 1000) == 543
  expect seed.draw(:place, 1, Stream { first_name: "south" }, 1000) == 905
  expect seed.draw(:place, 7, Stream { first_name: "Zürich" }, Int.max_value())
    == 308919093584528134
}

test "the draws of a category that has namesakes match another implementation" {
  seed = Seed("sixteen or more bytes")
  expect seed.draw(:size, 1, Stream { ..north, namesakes: 1 }, 1000) == 573
  expect seed.draw(:place, 1, Stream { ..north, namesakes: 1 }, 1000) == 953
  expect seed.draw(:place, 7, Stream { ..north, namesakes: 12 }, 1000) == 179
}
