// The block that's being played, and its pace.
import widgets/dialog
import ./counter
import ./progress
import ./rules/dial { Setting }
import ./rules/play { Run }

// The paper is bare between slices, so that one can't be compared with the next.
const cutting_time = 400ms
const time_to_see_right = 600ms
const time_to_see_wrong = 1400ms

pub var current: Run? = none

live phase = @current?.phase

pub fn start() {
  (some(round), some(dial)) = (counter.round, counter.dial) else return
  if @current is not none { return }

  @current = Run.deal(round, dial)
  counter.begin_block()
}

pub fn call(setting: Setting) {
  var run = @current else return
  if not run.call(setting) { return }

  // The block is saved at its last call, without waiting for that call's mark to clear.
  if run.block.is_finished() { counter.end_block(progress.record(run.round, run.block)) }
  @current = run
}

task keep_pace {
  restart on @phase

  match @phase {
    some(:cutting) => await sleep(cutting_time)
    some(:marked(answer)) =>
      await sleep(if answer.is_right() { time_to_see_right } else { time_to_see_wrong })
    some(:asking) | none => return
  }

  move_on()
}

fn move_on() {
  if @current?.block.is_finished() == true { leave() }
  if edit @current is some(run) { run.move_on() }
}

pub action stop() {
  skip if running

  run = @current else return
  has_calls_to_lose = run.block.table.total() > 0 and not run.block.is_finished()
  if has_calls_to_lose and not await confirm_stop() { return }
  leave()
}

fn leave() {
  @current = none
  counter.focus_heading()
}

fn confirm_stop() -> Bool {
  await dialog.confirm(
    "Stop this block?",
    detail: "Only a whole block is scored, so the calls that you've made in this one will be dropped.",
    accept: "Drop the block",
    decline: "Keep going",
  )
}
