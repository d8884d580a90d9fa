// What the keyboard does on the screen that's showing.
import widgets/shortcuts { Command }
import ./counter
import ./rules/dial { Dial, Setting }
import ./run

pub type Action = cut(Setting) | call(Setting) | stop

pub live available: List<Command<Action>> = if run.current is some(playing) {
  digits(playing.block.dial, "Call", setting => :call(setting))
    + [Command { id: Action.stop, label: "Stop the block", keys: "escape" }]
} else if counter.outcome is none and counter.dial is some(dial) {
  digits(dial, "Cut", setting => :cut(setting))
} else {
  []
}

fn digits(dial: Dial, verb: Str, action_for: fn(Setting) -> Action) -> List<Command<Action>> {
  List.filled_by(dial.size(), i => Command {
    id: action_for(i + 1),
    label: "{verb} {i + 1}",
    keys: "{i + 1}",
  })
}

pub fn perform(action: Action) {
  match action {
    :cut(setting) => counter.cut_sample(setting)
    :call(setting) => run.call(setting)
    :stop => run.stop()
  }
}
