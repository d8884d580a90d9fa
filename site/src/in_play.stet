// The block that's being played, and its pace.
import widgets/dialog
import ./counter
import ./progress
import ./rules/dial { Setting }
import ./rules/play { Play }

// The paper is bare between slices, so that one can't be compared with the next.
const cutting_time = 400ms
const time_to_see_right = 600ms
const time_to_see_wrong = 1400ms

pub var current: Play? = none

live phase = @current?.phase

pub fn start() {
  (some(round), some(dial)) = (counter.round, counter.dial) else return
  if @current is not none { return }

  @current = Play.deal(round, dial)
  counter.begin_block()
}

pub fn call(setting: Setting) {
  var play = @current else return
  if not play.call(setting) { return }

  // The block is saved at its last call, without waiting for that call's mark to clear.
  if play.block.is_finished() { counter.end_block(progress.record(play.round, play.block)) }
  @current = play
}

task keep_pace {
  restart on @phase

  match @phase {
    some(:cutting) => await sleep(cutting_time)
    some(:marked(answer)) =>
      await sleep(if answer.is_right() { time_to_see_right } else { time_to_see_wrong })
    some(:asking) | none => return
  }

  move_on()
}

fn move_on() {
  if @current?.block.is_finished() == true { leave() }
  if edit @current is some(play) { play.move_on() }
}

pub action stop() {
  skip if running

  play = @current else return
  has_calls_to_lose = play.block.table.total() > 0 and not play.block.is_finished()
  if has_calls_to_lose and not await confirm_stop() { return }
  leave()
}

fn leave() {
  @current = none
  counter.focus_heading()
}

fn confirm_stop() -> Bool {
  await dialog.confirm(
    "Stop this block?",
    detail: "Only a whole block is scored, so the calls that you've made in this one will be dropped.",
    accept: "Drop the block",
    decline: "Keep going",
  )
}
