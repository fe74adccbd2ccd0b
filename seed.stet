// The source of every random choice. A choice depends only on the secret and on what it's for, so
// an auditor can repeat it, and one category's arrivals can't affect another's groups.
//
// The secret is the caller's bytes, and a Seed is a secret that has been accepted and can draw.
// Only the public errors and their messages, which can't change, call the bytes a seed.
//
// Saved trials depend on every byte of the messages that are hashed here.

import codec
import sha256

// Which secrets are accepted:
//
//                     A new trial     A restored trial
//   Size              16 to 64 bytes  16 bytes or more
//   Less final zeros  12 or more      any
//
// A restored trial is held to less because it can't change its secret, and earlier versions started
// trials with ones that a new trial now refuses.

// A shorter secret could be found by trying each one against the assignments so far.
const min_secret_size = 16

// HMAC replaces a longer key with its SHA-256, so that hash would give the trial away.
const max_new_secret_size = 64

// HMAC pads its key with zeros, so those at a secret's end add nothing to it. This is under 16
// because one random secret in 256 ends in a zero.
const min_new_unpadded_size = 12

pub type Seed { secret: List<u8> } where secret.size >= min_secret_size

// Accepts any secret that a restored trial may have.
pub fn Seed.new(secret: [u8]) -> Seed fails ShortSeed {
  claim fails == (secret.size < 16)
  claim if succeeds { result.is_from(secret) }

  if secret.size < min_secret_size { fail ShortSeed {} }
  Seed { secret }
}

// Accepts only a secret that a new trial may have. `Trial.new` claims which those are.
pub fn Seed.for_new_trial(secret: [u8]) -> Seed fails ShortSeed | LongSeed {
  if secret.size > max_new_secret_size { fail LongSeed { limit: max_new_secret_size } }
  if unpadded_size(secret) < min_new_unpadded_size { fail ShortSeed {} }
  Seed(secret)
}

// A secret's size once the zeros at its end are dropped.
fn unpadded_size(secret: [u8]) -> Int {
  last = secret.find_last_where(byte => byte != 0) else return 0
  last + 1
}

// Whether this seed is all of this secret.
pub spec fn Seed.is_from(self, secret: [u8]) -> Bool { @secret == secret }

pub data ShortSeed {}

ShortSeed is Shown {
  fn text(self) -> Text {
    "a seed needs at least {min_secret_size} bytes, and a new trial's needs at least "
      + "{min_new_unpadded_size} once the zero bytes at its end are dropped"
  }
}

pub data LongSeed { limit: Int }

LongSeed is Shown {
  fn text(self) -> Text { "a new trial's seed can have at most {@limit} bytes" }
}

// A block's size, or the group that gets a place.
pub type Choice = size | place

// What sets one category's draws apart from another's. It's fixed when the category begins.
pub data Stream {
  first_name: Text,
  // How many of the trial's earlier categories began with that name. If it were left out, whoever
  // had seen their groups would know this one's.
  namesakes: Int = 0,
}

// Draws a number below limit, for the stream's block or place that has this number.
//
// This uses HMAC because an ordinary generator's next output can be worked out from its earlier
// ones. All 256 bits go into the remainder, so its bias is under one part in 2^192.
pub fn Seed.draw(self, choice: Choice, number: Int, stream: Stream, limit: Int) -> Int {
  require limit >= 1
  claim 0 <= result < limit
  claim result == @drawn(choice, number, stream, limit)

  // The count goes before the name, since anything that came after could be part of another name.
  message = if stream.namesakes == 0 {
    "{choice.name}:{number}:{stream.first_name}"
  } else {
    "{choice.name}+{stream.namesakes}:{number}:{stream.first_name}"
  }

  remainder_of(sha256.hmac_bytes(@secret, message), limit)
}

// A draw, as README.md defines it.
pub spec fn Seed.drawn(self, choice: Choice, number: Int, stream: Stream, limit: Int) -> Int {
  opaque
  big_endian(sha256.hmac_of(@secret, message_for(choice, number, stream))) % max(limit, 1)
}

spec fn message_for(choice: Choice, number: Int, stream: Stream) -> List<u8> {
  kind = if choice == :size { "size" } else { "place" }
  rest = [':'] + signed_decimal(number) + [':'] + stream.first_name.bytes
  if stream.namesakes == 0 { return kind.bytes + rest }
  kind.bytes + ['+'] + signed_decimal(stream.namesakes) + rest
}

// No two draws hash the same text, whatever their categories are called.
pub proof fn messages_differ(
  choices: (Choice, Choice),
  numbers: (Int, Int),
  one: Stream,
  other: Stream,
) {
  require message_for(choices.0, numbers.0, one) == message_for(choices.1, numbers.1, other)
  claim choices.0 == choices.1 and numbers.0 == numbers.1 and one == other
}

fn remainder_of(digest: [u8; 32], limit: Int) -> Int {
  require limit >= 1
  claim result == big_endian(digest) % limit

  var remainder = 0
  for word in 0..8 {
    invariant remainder == big_endian(digest[..4 * word]) % limit

    remainder = Int(((i128(remainder) << 32) + digest.load_be32(4 * word)) % limit)
  }

  remainder
}

// Returns a code for a text, which only someone with the secret could have made.
pub fn Seed.seal(self, text: Str) -> Text {
  claim codec.from_hex(result) is some(code) and code == sha256.hmac_bytes(@secret, "seal:{text}")

  codec.hex(sha256.hmac_bytes(@secret, "seal:{text}"))
}

pub fn Seed.is_seal_of(self, seal: Str, text: Str) -> Bool {
  claim result == (seal == @seal(text))

  sha256.constant_time_eq(seal, @seal(text))
}
