// The warm-up that's being played.
import ./counter
import ./progress
import ./rules/chance { new_seed }
import ./rules/pairs { Pair, Side, deal_pairs, pair_count }

var dealt = deal_pairs(new_seed())

// Whether each answer so far was right.
pub var marks: List<Bool> = []

// The side that she just chose, for as long as it's being marked.
pub var chosen: Side? = none

pub live turn = @marks.size - Int(@chosen is not none)

// This is none once the last pair has been answered and marked.
pub live pair: Pair? = @dealt.get(@turn)

pub action choose(side: Side) {
  skip if running

  is_right = side == (@pair else return).thicker_side()
  @marks.push(is_right)
  @chosen = side
  if @marks.size == pair_count { progress.record_warm_up(@marks.count(mark => mark)) }

  await sleep(if is_right { 600ms } else { 1200ms })
  @chosen = none
  if @pair is none and counter.stage == :warm_up { counter.focus_heading() }
}

pub fn start_again() {
  choose.stop()
  @dealt = deal_pairs(new_seed())
  @marks = []
  @chosen = none
  counter.focus_heading()
}
