test "a sample of everything has each number once" (count: u8, extra: u8, seed: u64) {
  expect draw(count, Int(count) + extra, seed).sorted() == List.filled_by(count, i => Int(i))
}

test "a larger sample begins with a smaller one" (size: u8, seed: u64) {
  for count in [300, Int.max_value()] {
    expect draw(count, 256, seed)[..size] == draw(count, size, seed)
  }
}

test "each ordered pair is about as likely as any other" {
  var times = Map<List<Int>, Int>()
  for seed in 0..12_000 { times.increment(draw(4, 2, u64(seed))) }
  expect times.size == 12 and times.all((_, n) => 880 <= n <= 1120)
}

// A campaign that's run again has to get the same ads, even from a later version.
test "a seed's sample never changes" { expect draw(1000, 5, 7) == [700, 279, 839, 981, 990] }
