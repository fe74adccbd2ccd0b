const north = Stream { first_name: "north" }

// These come from Python's hmac module, as int.from_bytes(digest, "big") % limit.
test "draws match another implementation" {
  seed = Seed("sixteen or more bytes")
  expect seed.draw(:size, 1, north, 1000) == 376
  expect seed.draw(:place, 1, north, 1000) == 890
  expect seed.draw(:place, 2, north, 1000) == 543
  expect seed.draw(:place, 1, Stream { first_name: "south" }, 1000) == 905
  expect seed.draw(:place, 7, Stream { first_name: "Zürich" }, Int.max_value())
    == 308919093584528134
}

test "so do those of a category that has namesakes" {
  seed = Seed("sixteen or more bytes")
  expect seed.draw(:size, 1, Stream { ..north, namesakes: 1 }, 1000) == 573
  expect seed.draw(:place, 1, Stream { ..north, namesakes: 1 }, 1000) == 953
  expect seed.draw(:place, 7, Stream { ..north, namesakes: 12 }, 1000) == 179
}

test "a seed needs sixteen bytes" {
  expect Seed(List.filled(each(0, 15), u8(7))) fails ShortSeed {}
  expect Seed(List.filled(16, u8(7))).draw(:size, 1, north, 1) == 0
}

// HMAC treats a key of over 64 bytes differently, so there's a size on each side of that.
test "every byte of the secret changes the draws and the seal" {
  secret = List.filled_by(each(16, 32, 64, 65, 300), at => u8.wrap(at))
  seed = Seed(secret)
  limit = Int.max_value()
  for at in 0..secret.size {
    var changed = copy secret
    changed[at] ^= 1
    other = Seed(changed)
    for choice in Choice.all {
      expect other.draw(choice, 1, north, limit) != seed.draw(choice, 1, north, limit)
    }

    expect not other.is_seal_of(seed.seal("a record"), "a record")
  }
}

// These come from Python too.
test "a long secret matches another implementation" {
  seed = Seed(List.filled_by(300, at => u8.wrap(at)))
  expect seed.draw(:place, 5_000_000_000, north, Int.max_value()) == 5362505853843762757
  expect seed.seal("a record") == "6cc670e71c27c7f41cdeb0e4a8164a2f82b0769c5682d8d1e40522852fdecb8a"
}
