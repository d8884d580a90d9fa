// The slicer, with its dial. The numbers sit where their thicknesses fall, so an uneven dial looks
// uneven.
import ../rules/dial { Dial, Setting, Thickness, thickest, thinnest }

const sweep_degrees = 250.0
const number_radius = 55.0

// With no `setting`, the dial has no needle, so the picture can't give an answer away.
pub view Slicer(dial: Dial, setting: Setting?, is_cutting: Bool = false) {
  <svg class="slicer" class.cutting={is_cutting} viewBox="0 0 340 220" aria-hidden="true">
    <Machine/>
    <g transform="translate(258 124)">
      <circle class="bezel" r="76"/>
      <circle class="face" r="70"/>
      for number in 1..=dial.size() {
        <DialNumber
          number={number}
          degrees={degrees_for(dial.thickness(number))}
          is_set={setting == number}
        />
      }
      if setting is some(number) {
        <path
          class="needle"
          d="M -9 -24 L 0 -42 L 9 -24 Z"
          style.rotate="{degrees_for(dial.thickness(number))}deg"
        />
      }
      <circle class="knob" r="28"/>
      <text class="reading">
        if setting is some(number) { "{number}" } else { "?" }
      </text>
    </g>
  </svg>
}

// Clockwise from straight up.
fn degrees_for(thickness: Thickness) -> F64 {
  sweep_degrees * (F64(thickness - thinnest) / F64(thickest - thinnest) - 0.5)
}

view DialNumber(number: Setting, degrees: F64, is_set: Bool) {
  <line class="tick" y1="-70" y2="-65" transform="rotate({degrees})"/>
  <text
    class="dial-number"
    class.set={is_set}
    x={number_radius * degrees.to_radians().sin()}
    y={-number_radius * degrees.to_radians().cos()}
  >
    "{number}"
  </text>
}

view Machine() {
  <ellipse class="shade" cx="170" cy="210" rx="164" ry="7"/>
  <g transform="translate(112 88)">
    <circle class="blade" r="72"/>
    <g class="glint">
      <path d="M 0 0 L 22 -66 A 70 70 0 0 1 52 -46 Z M 0 0 L -22 66 A 70 70 0 0 1 -52 46 Z"/>
    </g>
    <circle class="groove" r="60"/>
    <path class="guard" d="M -66 -36 A 75 75 0 0 1 70 28"/>
    <circle class="enamel" r="20"/>
  </g>
  <path class="enamel" d="M 98 96 L 126 80 Q 170 130 214 140 V 176 H 128 Q 128 130 98 96 Z"/>
  <circle class="brass" cx="112" cy="88" r="7"/>
  <g class="carriage">
    <rect class="slab" x="18" y="112" width="84" height="44" rx="9"/>
    <path class="streaks" d="M 22 125 q 19 -6 38 0 t 38 0 M 22 142 q 19 -6 38 0 t 38 0"/>
    <rect class="steel" x="10" y="154" width="104" height="8" rx="3"/>
    <rect class="steel" x="52" y="160" width="20" height="12"/>
  </g>
  <rect class="foot" x="26" y="198" width="30" height="12" rx="4"/>
  <rect class="foot" x="282" y="198" width="30" height="12" rx="4"/>
  <path class="enamel" d="M 6 202 Q 8 170 40 170 H 300 Q 332 170 334 202 Z"/>
  <path class="pinstripe" d="M 26 192 Q 30 181 44 181 H 190"/>
}
