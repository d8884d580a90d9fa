// The sheet of butcher's paper. Every slice is shown on this, so all are at the same scale. It has
// no pattern, since one could be used as a ruler.
import ../rules/block { Slice }
import ../rules/dial { Dial, Setting }
import ../rules/look { Cue, Look }
import ./rasher { Rasher }

const lineup_width = 684

// The origin is at the center of the sheet.
pub view Paper(description: Str, children: view()) {
  <svg class="paper" viewBox="-360 -210 720 420" role="img" aria-label={description}>
    <defs>
      <filter id="grain">
        <feTurbulence type="fractalNoise" baseFrequency="0.35 0.05" numOctaves="2"/>
        <feColorMatrix values="0 0 0 0 0.4  0 0 0 0 0.1  0 0 0 0 0.05  0.7 0 0 0 -0.26"/>
        <feComposite operator="atop" in2="SourceGraphic"/>
      </filter>
    </defs>
    children()
  </svg>
}

// A slice's number, stuck beside it, where she's already looking.
pub view Sticker(slice: Slice, setting: Setting, is_right: Bool? = none) {
  live across = slice.look.across + if slice.look.across > 0 { -86 } else { 86 }

  <g
    class="sticker"
    class.right={is_right == true}
    class.wrong={is_right == false}
    transform="translate({@across} {slice.look.down}) rotate(-8)"
  >
    <circle r="32"/>
    <text>"{setting}"</text>
  </g>
}

pub view Label(across: Int, text: Str) { <text class="numeral" x={across} y="186">{text}</text> }

// Every setting of a dial side by side, each over its number.
pub view Lineup(dial: Dial, cue: Cue?) {
  for setting in 1..=dial.size() {
    look = look_in_lineup(dial, cue, setting)
    <Rasher slice={Slice { thickness: dial.thickness(setting), look }}/>
    <Label across={look.across} text="{setting}"/>
  }
}

fn look_in_lineup(dial: Dial, cue: Cue?, setting: Setting) -> Look {
  across = lineup_width * (2 * setting - 1) / (2 * dial.size()) - lineup_width / 2
  plain = Look { across, down: -18, length: 310, stripes: 2, ripple: 40 }
  cued = plain.with_cue(cue, setting)
  if cue != :position { return cued }

  // Three settings share each place, so they're spread out around it.
  Look { ..cued, across: cued.across + 66 * ((setting - 1) / 3 - 1) }
}
