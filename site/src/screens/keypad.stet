// A key for each setting, in one row from thin to thick.
import ../rules/confusions { Answer }
import ../rules/dial { Dial, Setting }
import ../rules/look { Cue, level_of }
import ./cues { CueReminder }

// `lit` is the setting of a lesson's sample, and `marked` is the answer that's being marked. The
// keys are never disabled between slices, since the one that has the focus would lose it.
pub view Keypad(
  dial: Dial,
  cue: Cue?,
  verb: Str,
  lit: Setting? = none,
  marked: Answer? = none,
  on.press: Setting,
) {
  <div class="keypad" role="group" aria-label="Settings">
    for setting in 1..=dial.size() {
      <button
        class="key"
        class.lit={lit == setting}
        class.right={marked?.cut == setting}
        class.wrong={marked?.called == setting and marked?.cut != setting}
        aria-label="{verb} {setting}"
        on.click={on.press(setting)}
      >
        "{setting}"
        if cue is some(shown) { <CueReminder cue={shown} level={level_of(setting)}/> }
      </button>
    }
  </div>
}
