// Where she is in the shift, and what's on the counter. None of this outlasts a reload.
import ./progress
import ./rules/dial { Dial, Setting }
import ./rules/outcome { Outcome }
import ./rules/round { Round }
import ./rules/sample { Sample }
import ./rules/shift { Refit, Shift }

// The stages are the tickets along the top of the page. The cue's round is whichever she picks.
pub table Stage | label: Str   | round: Round? {
  warm_up       | "Warm-up"    | none
  three         | "3 settings" | :three
  five          | "5 settings" | :five
  seven         | "7 settings" | :seven
  nine          | "9 settings" | :nine
  own           | "Your dial"  | :own
  cue           | "Second cue" | none
  receipt       | "Receipt"    | none
}

pub fn Stage.next(self) -> Stage? { Stage.all.get(Int(self) + 1) }

pub fn Stage.is_done(self, shift: Shift) -> Bool {
  match self {
    :warm_up => shift.pairs_right is not none
    :cue => Round.all.any(round => round.cue is not none and shift.outcome(round) is not none)
    else => @round is some(round) and shift.outcome(round) is not none
  }
}

// Between blocks, a round shows one of these.
type LessonOrResults = lesson | results

pub var stage = where_she_left_off(progress.shift)
var cue_round = Round.stripes
var wanted_screen = LessonOrResults.results
var last_sample: Sample? = none

// "That block wasn't scored" shows until she closes it, starts another block or takes another
// ticket.
pub var shows_unscored_message = false

pub live round: Round? = if @stage == :cue { @cue_round } else { @stage.round }
pub live dial: Dial? = if @round is some(round) { progress.shift.dial_for(round) } else { none }

// The results to show. A round that she hasn't played has none, so it shows its lesson either way.
pub live outcome: Outcome? = if @round is some(round) and @wanted_screen == :results {
  progress.shift.outcome(round)
} else {
  none
}

// Another tab can change her own dial while a sample from the old one is on the paper.
pub live sample: Sample? = if @last_sample?.dial == @dial { @last_sample } else { none }

// A visit picks up after the furthest stage that she has finished. One block ticks her own dial,
// but doesn't finish it.
fn where_she_left_off(shift: Shift) -> Stage {
  spec has_played_a_cue = any round: Round {
    round.cue is not none and shift.outcome(round) is not none
  }

  // She's led past her own dial only once it's confirmed, or she has gone on by herself.
  claim if has_played_a_cue {
    result == :receipt
  } else if shift.outcome(:nine) is not none {
    shift.current_dial() is some(own)
      and result == if shift.fitting.is_confirmed(own) { Stage.cue } else { Stage.own }
  }

  furthest = Stage.all.last_where(stage => stage.is_done(shift)) else return :warm_up
  if furthest == :own and not shift.is_dial_confirmed() { return :own }
  furthest.next() else furthest
}

// She can take the ticket that she's on, which goes back to its results and leaves the message up.
pub fn go_to(stage: Stage) {
  if stage != @stage { @shows_unscored_message = false }
  @stage = stage
  open_afresh(:results)
}

// A button that changes the screen goes with it, so the focus moves to the new screen. A ticket
// stays, and keeps the focus for the arrow keys.
pub fn lead_to(stage: Stage) {
  go_to(stage)
  focus_heading()
}

pub fn focus_heading() { Window.focus("heading") }

// No single slice is left on the paper from the screen before.
fn open_afresh(screen: LessonOrResults) {
  @wanted_screen = screen
  show_lineup()
}

pub fn begin_block() {
  @shows_unscored_message = false
  show_lineup()
  focus_heading()
}

pub fn end_block(is_scored: Bool) {
  @shows_unscored_message = not is_scored
  open_afresh(:results)
}

pub fn close_unscored_message() {
  @shows_unscored_message = false
  focus_heading()
}

pub fn choose_cue(chosen: Round) {
  @cue_round = chosen
  open_afresh(:results)
}

pub fn study_again() {
  @wanted_screen = :lesson
  focus_heading()
}

pub fn show_last_results() {
  open_afresh(:results)
  focus_heading()
}

// The dial that she asks for opens on its lesson, whether or not she has played it. If another tab
// has taken that offer away, she sees the results as they now stand.
pub fn refit(request: Refit) {
  is_changed = progress.refit(request)
  open_afresh(if is_changed { :lesson } else { :results })
  focus_heading()
}

pub fn begin_new_shift() {
  @cue_round = :stripes
  lead_to(:warm_up)
}

pub fn cut_sample(setting: Setting) {
  if @dial is some(dial) and Sample.cut(dial, @round?.cue, setting) is some(sample) {
    @last_sample = sample
  }
}

pub fn show_lineup() { @last_sample = none }
