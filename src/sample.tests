import random

fn villages(count: Size) -> List<Text> { List.filled_by(count, i => "V{i}") }

test "the draw is the one that sha256sum gives" {
  expect draw(villages(10), "2027", 3) == ["V1", "V4", "V6"]
  expect draw(villages(100), " Popis Ž 27 ", 3) == ["V55", "V6", "V73"]
  expect draw(villages(100), " Žetva 27 ", 3) == ["V15", "V16", "V32"]
}

test "the order of the frame doesn't matter" (seed: Text, count: u8, size: SampleSize, order: u8) {
  var shuffled = villages(count), rng = random.new(order)
  rng.shuffle(edit shuffled)
  expect draw(shuffled, seed, size) == draw(villages(count), seed, size)
}

test "a larger sample contains a smaller one, and has no village twice" (seed: Text) {
  larger = Set.of(draw(villages(30), seed, 12))
  expect larger.size == 12
  expect draw(villages(30), seed, 5).all(village => larger.has(village))
}

test "every village is about as likely to be drawn" {
  var wins = Map<Text, Int>()
  for seed in 0..1000 {
    for village in draw(villages(10), "{seed}", 3) { wins.increment(village) }
  }

  expect wins.size == 10 and wins.all((_, count) => 250 <= count <= 350)
}
