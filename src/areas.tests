import sim

table label_for(symbol: u8) -> Label {
  '?'  => :uncertain
  '#'  => :hidden_by_new_ink
  '*'  => :hidden_by_glare
  'o'  => :old_ink
  else => :parchment
}

fn csv_rows(picture: [Str], side: Length) -> List<Text> {
  extent = Extent { width: picture[0].size, height: picture.size }
  tiles = Tiles.of(picture.join("").bytes.map(label_for), extent, side)
  to_csv(tiles.areas()).lines()[1..].map(line => Text(line))
}

test "tiles that share a side are joined, and those at the edge are cut to the page" {
  picture = [
    "?...?..",
    "..?....",
    "......?",
    "?.....#",
    "..oo.**",
  ]

  expect csv_rows(picture, 2) == ["0,0,6,4,4,16", "6,2,1,2,1,1"]
}

test "a sprinkling of uncertain pixels raises no doubt" {
  expect csv_rows(["?................"], 17) == []
  expect csv_rows(["?...............#"], 17) == ["0,0,17,1,1,16"]
  expect csv_rows(["***", "###", "###"], 3) == []
}

test "the edge of a clear stroke raises no doubt, but a faded stroke does" {
  expect csv_rows([".?ooo?."], 7) == []
  expect csv_rows([".?o?o.."], 7) == ["0,0,7,1,2,7"]
}

test "the areas hold every doubtful tile exactly once" (size_hint: u8) {
  extent = Extent { width: 1 + Sim.below(14), height: 1 + Sim.below(14) }
  side = 1 + Int(size_hint) % 5
  given =
    List.filled_by(extent.width * extent.height, _ => label_for(sim.one_of("?#*o.....".bytes)))
  tiles = Tiles.of(given, extent, side)
  found = tiles.areas()
  var uncertain_in_doubt = 0
  for at, label in given {
    (x, y) = (at % extent.width, at / extent.width)
    var uncertain = 0, sure = 0, visible = 0
    for other, near in given {
      if (other % extent.width / side, other / extent.width / side) == (x / side, y / side) {
        uncertain += Int(near == :uncertain)
        sure += Int(near == :old_ink)
        visible += Int(near is :parchment | :old_ink | :uncertain)
      }
    }

    is_doubtful = uncertain >= max(sure, 1) and F64(uncertain) / F64(visible) >= 0.0625
    expect tiles.doubts_along(y)[x] == is_doubtful
    if is_doubtful {
      expect found.any(area => area.left <= x < area.right and area.top <= y < area.bottom)
      uncertain_in_doubt += Int(label == :uncertain)
    }
  }

  expect found.sum(area => area.counts.uncertain) == uncertain_in_doubt
}

test "strips add up to the page's tiles and totals, however tall" (side_hint: u16) {
  extent = Extent { width: 1 + Sim.below(70), height: 1 + Sim.below(sim.one_of([9, 600])) }
  side = 1 + Int(side_hint) % sim.one_of([5, 600])
  symbols = sim.one_of(["?#*o.....", "?"])
  given = List.filled_by(extent.width * extent.height, _ => label_for(sim.one_of(symbols.bytes)))
  var tiles = Tiles(extent.width, side)
  for strip in given.chunks(2 * side * extent.width) {
    tiles.append(Tiles.of(strip, Extent { ..extent, height: strip.size / extent.width }, side))
  }

  expect tiles == Tiles.of(given, extent, side)
  expect copy tiles.totals[..] == Label.all.map(wanted => given.count(label => label == wanted))
  var wanted = List.filled(tiles.rows.size, List.filled(extent.width.ceil_div(side), Counts {}))
  for at, label in given {
    edit counts = wanted[at / extent.width / side][at % extent.width / side]
    counts.parchment += Int(label == :parchment)
    counts.old_ink += Int(label == :old_ink)
    counts.uncertain += Int(label == :uncertain)
  }

  expect tiles.rows.map(row => row.map(tile => tile.counts))
    == wanted.map(row => row.filter(counts => counts.is_doubtful()))
}

// Numbers each tile by the first one that it's joined to, by spreading the lowest number.
fn model_groups(is_doubtful: [Bool], across: Int) -> List<Int> {
  var groups = List.filled_by(is_doubtful.size, at => at)
  loop {
    var next = copy groups
    for a in 0..groups.size {
      for b in 0..groups.size {
        distance = (a % across - b % across).abs() + (a / across - b / across).abs()
        if distance == 1 and is_doubtful[a] and is_doubtful[b] { next[a] = min(next[a], next[b]) }
      }
    }

    if next == groups { return groups }
    groups = next
  }
}

test "an area is the least rectangle around tiles that are joined by their sides" (hint: u8) {
  (across, down, side) = (1 + Sim.below(7), 1 + Sim.below(7), 1 + Int(hint) % 3)
  is_doubtful = List.filled_by(across * down, _ => Sim.below(5) < 3)
  extent = Extent { width: across * side - Sim.below(side), height: down * side - Sim.below(side) }
  pixels = List.filled_by(extent.width * extent.height, at => {
    (x, y) = (at % extent.width, at / extent.width)
    (x, y, y / side * across + x / side)
  })

  groups = model_groups(is_doubtful, across)
  var wanted = List<Text>()
  for first, group in groups {
    if group != first or not is_doubtful[first] { continue }
    inside = pixels.filter(((_, _, tile)) => groups[tile] == group)
    (xs, ys) = (inside.map(pixel => pixel.0).sorted(), inside.map(pixel => pixel.1))
    (width, height) = (xs[xs.size - 1] + 1 - xs[0], ys[ys.size - 1] + 1 - ys[0])
    wanted.push("{xs[0]},{ys[0]},{width},{height},{inside.size},{inside.size}")
  }

  given = pixels.map(((_, _, tile)) => label_for(if is_doubtful[tile] { '?' } else { '.' }))
  expect to_csv(Tiles.of(given, extent, side).areas()).lines()[1..].map(line => Text(line))
    == wanted
}
