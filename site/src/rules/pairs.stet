// The warm-up shows each two neighbors of the full dial side by side, and asks which is thicker.
import random
import ./block { Slice }
import ./dial { Thickness, full_dial, most_settings }
import ./look { Look }

pub const pair_count = most_settings - 1

// The thinner setting of each pair. The thick end is the hardest, so it comes last.
const running_order = [4, 2, 5, 1, 6, 3, 7, 8]

pub type PairsRight = Int where 0 <= it <= pair_count

pub table Side | letter: Str | across: Int {
  left         | "A"         | -55
  right        | "B"         | 55
}

pub data Pair { left: Slice, right: Slice }

pub fn Pair.on(self, side: Side) -> Slice {
  if side == :left { @left } else { @right }
}

pub fn Pair.thicker_side(self) -> Side {
  claim every side: Side { @on(side).thickness <= @on(result).thickness }

  if @left.thickness > @right.thickness { :left } else { :right }
}

// A coin decides which side has the thicker slice.
pub fn deal_pairs(seed: Int) -> List<Pair> {
  var rng = random.new(seed)
  var pairs = List<Pair>()
  for thinner in running_order {
    look = Look { across: 0, down: -18, length: 310, stripes: 2, ripple: rng.below(1000) }
    (left, right) = if rng.below(2) == 0 { (thinner, thinner + 1) } else { (thinner + 1, thinner) }
    pairs.push(side_by_side(full_dial.thickness(left), full_dial.thickness(right), look))
  }

  pairs
}

fn side_by_side(left: Thickness, right: Thickness, look: Look) -> Pair {
  // The two are alike in everything but their thickness and their side.
  claim Look { ..result.left.look, across: 0 } == Look { ..result.right.look, across: 0 }

  Pair {
    left: Slice { thickness: left, look: Look { ..look, across: Side.left.across } },
    right: Slice { thickness: right, look: Look { ..look, across: Side.right.across } },
  }
}

test "the pairs are the full dial's neighbors, once each" (seed: Int) {
  pairs = deal_pairs(seed)
  expect pairs.map(pair => min(pair.left.thickness, pair.right.thickness)).sorted()
    == [16, 22, 28, 34, 40, 46, 52, 58]
  expect pairs.all(pair => (pair.left.thickness - pair.right.thickness).abs() == 6)
}

test "the thicker slice is on each side about as often" {
  turn = each(0..pair_count)
  var on_left = 0
  for seed in 0..400 {
    on_left += Int(deal_pairs(seed)[turn].thicker_side() == :left)
  }

  expect 160 < on_left < 240
}
