// The draw. Each village gets a lottery number from the seed and its own code, and the lowest
// numbers win. So the frame's order doesn't matter, and a larger sample contains a smaller one.
import codec
import sha256

pub type SampleSize = Int where it >= 1

// README.md promises this recipe. Changing it would change every sample that has been published.
fn lottery_number(seed: Str, village: Str) -> Text { codec.hex(sha256.sha256("{seed}:{village}")) }

// Returns the villages that were drawn from one region, in order of their codes.
pub fn draw(villages: [Text], seed: Str, size: SampleSize) -> List<Text> {
  claim result.size == min(size, villages.size)
  claim every village in result { villages.has(village) }
  claim if villages.all_distinct(village => village) { result.all_distinct(village => village) }

  var tickets = villages.map(village => (lottery_number(seed, village), village))
  tickets.sort()
  tickets.first_items(size).map(((_, village)) => village).sorted()
}

// The same villages and the same seed always give the same sample, in whatever order they're
// listed.
pub proof fn draw_is_repeatable(villages: [Text], reordered: [Text], seed: Str, size: SampleSize) {
  require is_permutation(villages, reordered)

  claim draw(villages, seed, size) == draw(reordered, seed, size)

  permutation_map(villages, reordered, village => (lottery_number(seed, village), village))
  prove villages.map(village => (lottery_number(seed, village), village)).sorted()
    == reordered.map(village => (lottery_number(seed, village), village)).sorted()
}
