import ./dial { DialSize }

test "a block cuts each thickness four times" (size: DialSize, order_seed: Int, look_seed: Int) {
  house = Dial.house(size)
  block = Block.deal(house, none, order_seed, look_seed)
  cut = List.filled_by(block.size(), turn => block.slice(turn).thickness)
  expect cut.sorted() == house.thicknesses.flat_map(thickness => List.filled(4, thickness))
}

test "a call is refused if it's off the dial, or comes after the last slice" {
  var block = Block.deal(Dial.house(2), none, 1, 2)
  expect not block.call(3)
  for _ in 0..8 { expect block.call(2) }
  expect block.is_finished() and not block.call(2)
  expect block.table.cell(1, 2) == 4 and block.table.cell(2, 2) == 4 and block.table.total() == 8
}

test "any setting may come first, and about as often as any other" {
  var firsts = List.filled(3, 0)
  for seed in 0..900 {
    firsts[Block.deal(Dial.house(3), none, seed, 0).order[0] - 1] += 1
  }

  expect firsts.all(count => 250 < count < 350)
}

test "no turn favors a setting, and a slice repeats the last one only as often as chance says" {
  var times = List.filled(12, List.filled(3, 0)), repeated = 0
  for seed in 0..900 {
    order = Block.deal(Dial.house(3), none, seed, 0).order
    for turn, setting in order {
      times[turn][setting - 1] += 1
      repeated += Int(turn > 0 and order[turn - 1] == setting)
    }
  }

  // A fair shuffle has three repeats in a block. Both limits are about four standard errors.
  expect times.all(counts => counts.all(count => 243 < count < 357))
  expect 2_530 < repeated < 2_870
}

test "thin and thick slices are as long as each other, and lie in the same places" {
  var thin = List<Look>(), thick = List<Look>()
  for seed in 0..500 {
    block = Block.deal(Dial.house(2), none, 2 * seed, 2 * seed + 1)
    for turn in 0..block.size() {
      slice = block.slice(turn)
      if slice.thickness == 16 { thin.push(slice.look) } else { thick.push(slice.look) }
    }
  }

  // Each limit is four standard errors of the difference between two sums of 2,000 slices.
  expect (thin.sum(look => look.length) - thick.sum(look => look.length)).abs() < 8_100
  expect (thin.sum(look => look.across) - thick.sum(look => look.across)).abs() < 29_300
  expect thin.any(look => look.length < 230) and thin.any(look => look.length > 320)
}
