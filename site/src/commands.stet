// What the keyboard does on the screen that's showing.
import widgets/shortcuts { Command }
import ./counter
import ./rules/dial { Setting }

pub type Action = cut(Setting)

pub live available: List<Command<Action>> = List.filled_by(counter.dial?.size() else 0, i => {
  Command { id: Action.cut(i + 1), label: "Cut a {i + 1}", keys: "{i + 1}" }
})

pub fn run(action: Action) {
  match action {
    :cut(setting) => counter.cut_sample(setting)
  }
}
