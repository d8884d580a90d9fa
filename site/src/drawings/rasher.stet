// One slice of bacon, seen edge on. It runs down the paper, so its thickness is its width.
import math { tau }
import ../rules/block { Slice }
import ../rules/look { Look }

const units_per_tenth = 0.9
const segments = 48

pub view Rasher(slice: Slice, ...g) {
  live look = slice.look
  live outline = band(slice, _ => (0.0, 1.0))

  <g class="rasher" transform="translate({@look.across} {@look.down})" ...>
    <polygon class="shadow" points={@outline} transform="translate(2 4)"/>
    <g filter="url(#grain)">
      <polygon class="meat" points={@outline}/>
      <polygon
        class="rind"
        points={band(slice, along => (0.0, 0.1 + 0.04 * marbling(@look, 7, along)))}
      />
      for stripe in 0..@look.stripes {
        <polygon class="blush" points={band(slice, along => fat(@look, stripe, along, 0.58))}/>
        <polygon class="fat" points={band(slice, along => fat(@look, stripe, along, 0.32))}/>
      }
    </g>
  </g>
}

// The outline of a band that runs the length of a slice. `edges` is given how far along the slice a
// point is, and says where the band's two sides are there. All three go from 0 to 1.
fn band(slice: Slice, edges: fn(F64) -> (F64, F64)) -> Text {
  width = F64(slice.thickness) * units_per_tenth
  var left_side = List<Text>(), right_side = List<Text>()
  for i in 0..=segments {
    along = F64(i) / F64(segments)
    y = (along - 0.5) * F64(slice.look.length)
    (left, right) = edges(along)
    left_side.push(point(curl(slice.look, y) + (left - 0.5) * width, y))
    right_side.push(point(curl(slice.look, y) + (right - 0.5) * width, y))
  }

  (left_side + right_side.reversed()).join(" ")
}

fn point(x: F64, y: F64) -> Text { "{x.to_fixed(2)},{y.to_fixed(2)}" }

// Both edges curl together, so a slice is equally thick all the way down.
fn curl(look: Look, y: F64) -> F64 {
  phase = F64(look.ripple)
  wavelength = 105.0 + F64(look.ripple % 40)
  5.5 * (tau * y / wavelength + phase).sin() + 1.2 * (tau * y / 47.0 + 2.0 * phase).sin()
}

// Each stripe has an equal lane of the slice, and fills about `share` of it.
fn fat(look: Look, stripe: Int, along: F64, share: F64) -> (F64, F64) {
  lane = 0.88 / F64(look.stripes)
  middle = 0.09 + lane * (F64(stripe) + 0.5 + 0.08 * marbling(look, stripe + 3, along))
  reach = lane * share / 2.0 * (1.0 + 0.35 * marbling(look, stripe, along))
  (middle - reach, middle + reach)
}

// A smooth wobble between -1 and 1, which is different for each `strand`.
fn marbling(look: Look, strand: Int, along: F64) -> F64 {
  phase = F64(look.ripple) * 1.7 + F64(strand) * 2.4
  0.65 * (along * 11.0 + phase).sin() + 0.35 * (along * 29.0 + 2.0 * phase).sin()
}
