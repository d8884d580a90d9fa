// The shop's dial above hers, with a funnel from each group of old settings to its new one.
import ../rules/dial { Thickness, full_dial, millimeters, thinnest }
import ../rules/groups { Group }
import ../rules/own_dial { OwnDial }

pub view Merging(own: OwnDial) {
  <svg class="merging" viewBox="0 0 330 150" role="img" aria-label={in_words(own)}>
    <text class="label" x="4" y="10">"The shop's dial"</text>
    for i, group in own.runs key i {
      new_x = x_of(own.dial().thickness(i + 1))
      <path class="funnel" d={funnel(group, new_x)}/>
      <circle class="new" cx={new_x} cy="106" r="15"/>
      <text class="new-number" x={new_x} y="106">"{i + 1}"</text>
    }
    for setting in 1..=full_dial.size() {
      <text class="old-number" x={x_of(full_dial.thickness(setting))} y="40">"{setting}"</text>
    }
    <text class="label" x="4" y="138">"Your dial"</text>
  </svg>
}

fn x_of(thickness: Thickness) -> Int { 21 + 6 * (thickness - thinnest) }

fn funnel(group: Group, new_x: Int) -> Text {
  left = x_of(full_dial.thickness(group.first)) - 15
  right = x_of(full_dial.thickness(group.last)) + 15
  "M {left} 54 V 32 q 0 -7 7 -7 H {right - 7} q 7 0 7 7 V 54"
    + " C {right} 78 {new_x + 7} 70 {new_x + 7} 96 H {new_x - 7}"
    + " C {new_x - 7} 70 {left} 78 {left} 54 Z"
}

fn in_words(own: OwnDial) -> Text {
  List
    .filled_by(own.runs.size, i => {
      thickness = millimeters(own.dial().thickness(i + 1))
      "Old {own.runs[i].label()} becomes {i + 1}, at {thickness}."
    })
    .join(" ")
}
