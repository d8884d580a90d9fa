// A stack for each round, with a place for each setting and a rasher for each that she kept apart.
import ../rules/dial { most_settings }
import ../rules/summary { Played }

const layer_height = 20
const floor = 28 + most_settings * layer_height
const rasher = "M 6 0 q 6 -3 12 0 t 12 0 t 12 0 t 12 0"

pub view Stacks(played: [Played]) {
  <div class="stacks">
    for row in played key row.round {
      <figure>
        <svg
          viewBox="0 0 60 {floor}"
          role="img"
          aria-label="{row.kept_apart} of {row.settings} kept apart"
        >
          for layer in 1..=row.settings {
            <g
              class="layer"
              class.kept={layer <= row.kept_apart}
              transform="translate(0 {height_of(layer)})"
            >
              <path class="lean" d={rasher}/>
              <path class="streak" d={rasher}/>
            </g>
          }
          <text x="30" y={height_of(row.settings) - 17}>
            "{row.kept_apart}"<tspan>"/{row.settings}"</tspan>
          </text>
        </svg>
        <figcaption>{row.title}</figcaption>
      </figure>
    }
  </div>
}

fn height_of(layer: Int) -> Int { floor + layer_height / 2 - layer * layer_height }
