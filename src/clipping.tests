// Each run is some pixels of one level, and is added by itself.
fn clip_level_of(runs: [(Int, Int)]) -> u16? {
  var peak = Peak()
  for (count, level) in runs { peak.add(List.filled(count, u16(level))) }
  peak.clip_level()
}

test "a clip level takes 16 pixels at the highest level, and twice as many as one below" {
  expect clip_level_of([(99, 118), (8, 119), (16, 120)]) == 120
  expect clip_level_of([(9, 119), (16, 120)]) is none
  expect clip_level_of([(15, 120)]) is none
}

test "the pixels may come in any order" {
  expect clip_level_of([(8, 120), (4, 119), (8, 120), (4, 119)]) == 120
  expect clip_level_of([(8, 120), (4, 119), (8, 120), (5, 119)]) is none
  expect clip_level_of([(99, 117), (99, 118), (16, 120)]) == 120
}

test "one brighter pixel hides a pile" { expect clip_level_of([(999, 4095), (1, 4100)]) is none }

test "the ends of the range are like any other level" {
  level = each(0, 1, 65_535)
  expect clip_level_of([(16, level)]) == u16(level)
}
