// What the keyboard does on the screen that's showing.
import widgets/shortcuts { Command }
import ./counter
import ./rules/dial { Dial, Setting }
import ./rules/pairs { Side }
import ./in_play
import ./warm_up

pub type Action = choose(Side) | cut(Setting) | call(Setting) | stop

pub live available: List<Command<Action>> = if in_play.current is some(playing) {
  digits(playing.block.dial, "Call", setting => :call(setting))
    + [Command { id: Action.stop, label: "Stop the block", keys: "escape" }]
} else if counter.outcome is none and counter.dial is some(dial) {
  digits(dial, "Cut", setting => :cut(setting))
} else if counter.stage == :warm_up {
  Side.all.map(side => Command {
    id: Action.choose(side),
    label: "{side.letter} is thicker",
    keys: side.letter.lower_ascii(),
  })
} else {
  []
}

fn digits(dial: Dial, verb: Str, action_for: fn(Setting) -> Action) -> List<Command<Action>> {
  List.filled_by(dial.size(), i => Command {
    id: action_for(i + 1),
    label: "{verb} {i + 1}",
    keys: "{i + 1}",
  })
}

pub fn perform(action: Action) {
  match action {
    :choose(side) => warm_up.choose(side)
    :cut(setting) => counter.cut_sample(setting)
    :call(setting) => in_play.call(setting)
    :stop => in_play.stop()
  }
}
