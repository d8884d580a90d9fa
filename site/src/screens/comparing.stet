// The warm-up, which shows how easy the dial is when there's something to compare with.
import ../counter
import ../drawings/paper { Label, Lineup, Paper }
import ../drawings/rasher { Rasher }
import ../drawings/slicer { Slicer }
import ../rules/dial { full_dial }
import ../rules/pairs { Pair, Side, pair_count }
import ../warm_up
import ./calling { Marks }
import ./cues { LineupOrder }

pub view Comparing() {
  <div class="station">
    if warm_up.pair is some(pair) { <Question pair={pair}/> } else { <Summary/> }
    <div class="machine"><Slicer dial={full_dial} setting={none}/></div>
  </div>
}

view Question(pair: Pair) {
  live thicker = pair.thicker_side()
  live is_marked = warm_up.chosen is not none

  <div class="words">
    <p class="eyebrow">"Your first day at the deli"</p>
    <h2 id="heading" tabindex="-1">"Telling two slices apart is easy"</h2>
    <p>
      "Naming one alone is surprisingly hard. Find out how many thicknesses of bacon you can "
      "hold, and get a dial spaced for your eye."
    </p>
    <p class="tally">"First, the easy part: pair {warm_up.turn + 1} of {pair_count}."</p>
    <Marks marks={warm_up.marks} total={pair_count}/>
  </div>
  <div class="stage">
    <Paper description="Two slices, A on the left and B on the right">
      for side in Side.all {
        <Rasher
          key={warm_up.turn}
          slice={pair.on(side)}
          role="presentation"
          cursor="pointer"
          on.click={warm_up.choose(side)}
        />
        <Label across={side.across} text={side.letter}/>
      }
    </Paper>
    <p class="caption" role="status">
      match warm_up.chosen {
        none => <strong>"Which one is thicker?"</strong>
        some(side) if side == @thicker => <strong class="success">
          "Yes, it's {@thicker.letter}."
        </strong>
        some(_) => <strong class="danger">"No, it's {@thicker.letter}."</strong>
      }
    </p>
    <div class="keypad two">
      for side in Side.all {
        <button
          class="key"
          class.right={@is_marked and side == @thicker}
          class.wrong={warm_up.chosen == side and side != @thicker}
          aria-label="{side.letter} is thicker"
          on.click={warm_up.choose(side)}
        >
          {side.letter}
        </button>
      }
    </div>
  </div>
}

view Summary() {
  <div class="words">
    <p class="eyebrow">"Warm-up · Results"</p>
    <h2 id="heading" tabindex="-1">
      "You told {warm_up.marks.count(mark => mark)} of {pair_count} pairs apart"
    </h2>
    <p>
      "Every pair was two neighbors on the shop's dial. But customers order by number, and see one "
      "slice at a time. You'll work up to all nine, starting with three."
    </p>
  </div>
  <div class="stage">
    <Paper description="Every setting, side by side"><Lineup dial={full_dial} cue={none}/></Paper>
    <p class="caption two-lines">
      <LineupOrder cue={none}/>
      <span>"Could you name one of these with the others out of sight?"</span>
    </p>
  </div>
  <div class="actions">
    <button class="primary" on.click={counter.lead_to(:three)}>"Next: 3 settings"</button>
    <button on.click={warm_up.start_again()}>"Try again"</button>
  </div>
}
