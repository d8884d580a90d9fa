// A key for each setting, in one row from thin to thick.
import ../rules/dial { Dial, Setting }

// `lit` is the setting that's on the paper, if she's allowed to know it.
pub view Keypad(dial: Dial, verb: Str, lit: Setting?, on.press: Setting) {
  <div class="keypad" role="group" aria-label="Settings">
    for setting in 1..=dial.size() {
      <button
        class="key"
        class.lit={lit == setting}
        aria-label="{verb} {setting}"
        on.click={on.press(setting)}
      >
        "{setting}"
      </button>
    }
  </div>
}
