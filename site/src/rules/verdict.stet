// Did a second cue help? This compares two blocks on the full dial, one with it and one without.
import ./block { repeats }
import ./dial { most_settings }

pub const full_block = repeats * most_settings

// How many of a full block's slices were named exactly.
pub type Score = Int where 0 <= it <= full_block

// The two figures that a cue is judged by.
pub data Comparison { plain: Score, cued: Score }

// `no_room` means that she did so well without the cue that even a perfect block wouldn't count.
pub type Verdict = helped | hurt | too_close | no_room

pub fn judge(plain: Score, cued: Score) -> Verdict {
  // She's never told that a cue helped or hurt when her score went the other way, or barely moved.
  claim if result == :helped { cued >= plain + 4 }
  claim if result == :hurt { cued <= plain - 4 }

  // Nor is a gap of a quarter of the block put down to luck.
  claim if cued >= plain + 9 { result == :helped }
  claim if cued <= plain - 9 { result == :hurt }

  // She's only told that she was too good to gain if there were fewer than four slices to gain.
  claim (result == :no_room) == (plain > full_block - 4 and result != :hurt)

  if is_beyond_luck(plain, cued) {
    return if cued > plain { :helped } else { :hurt }
  }

  if is_beyond_luck(plain, full_block) { :too_close } else { :no_room }
}

// Whether two scores are at least two standard errors apart, by the pooled test for two
// proportions. Both sides are squared and multiplied out, which keeps it in whole numbers.
fn is_beyond_luck(a: Score, b: Score) -> Bool {
  right = a + b
  wrong = 2 * full_block - right
  a != b and (a - b) * (a - b) * 2 * full_block >= 4 * right * wrong
}

expect judge(16, 25) == :helped and judge(16, 24) == :too_close and judge(25, 16) == :hurt
expect judge(32, 36) == :helped and judge(33, 36) == :no_room and judge(36, 36) == :no_room
expect judge(0, 0) == :too_close

test "the whole numbers agree with the textbook's formula" {
  (a, b) = (each(0..=36), each(0..=36))
  pooled = F64(a + b) / 72.0
  standard_error = (pooled * (1.0 - pooled) * 2.0 / 36.0).sqrt()
  gap = F64((a - b).abs()) / 36.0
  expect is_beyond_luck(a, b) == (a != b and gap / standard_error > 2.0 - 1e-9)
}
