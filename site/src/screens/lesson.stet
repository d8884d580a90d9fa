// Before each block, she studies the dial for as long as she likes.
import ../counter
import ../drawings/paper { Lineup, Paper, Sticker }
import ../drawings/rasher { Rasher }
import ../drawings/slicer { Slicer }
import ../progress
import ../rules/block { repeats }
import ../rules/dial { Dial, millimeters }
import ../rules/round { Round }
import ../in_play
import ./cues { Announcement, CuePicker, LineupOrder }
import ./keypad { Keypad }
import ./own_dial { HowItWasMade, SplitButtons }

pub view Lesson(round: Round, dial: Dial) {
  <div class="station">
    <div class="words">
      if round.cue is not none { <CuePicker chosen={round}/> }
      <p class="eyebrow">"Lesson"</p>
      <h2 id="heading" tabindex="-1">{heading(round)}</h2>
      <Advice round={round}/>
      <Announcement cue={round.cue}/>
    </div>
    <div class="stage">
      if counter.sample is some(sample) {
        <Paper description="One slice, cut at setting {sample.setting}">
          <Rasher key={sample.seed} slice={sample.slice()}/>
          <Sticker slice={sample.slice()} setting={sample.setting}/>
        </Paper>
        <p class="caption" role="status">
          <span>
            "This is "
            <strong>"setting {sample.setting}"</strong>
            ", at {millimeters(sample.slice().thickness)}."
          </span>
          <button class="link" on.click={counter.show_lineup()}>"Show them all"</button>
        </p>
      } else {
        <Paper description="Every setting, side by side">
          <Lineup dial={dial} cue={round.cue}/>
        </Paper>
        <p class="caption two-lines" role="status">
          <LineupOrder cue={round.cue}/>
          <span>"Press a number to see that slice alone."</span>
        </p>
      }
      <Keypad
        dial={dial}
        cue={round.cue}
        verb="Cut"
        lit={counter.sample?.setting}
        on.press={counter.cut_sample(value)}
      />
    </div>
    <div class="actions">
      <button class="primary" on.click={in_play.start()}>
        "Call {repeats * dial.size()} slices"
      </button>
      if progress.shift.outcome(round) is not none {
        <button on.click={counter.show_last_results()}>"Last results"</button>
      }
      if round == :own { <SplitButtons/> }
    </div>
    <div class="machine"><Slicer dial={dial} setting={counter.sample?.setting else 1}/></div>
  </div>
}

table heading(round: Round) -> Str {
  :three                           => "Thin, regular and thick"
  :five                            => "Two more settings"
  :seven                           => "Now there are seven"
  :nine                            => "The full dial"
  :own                             => "A dial for your eye"
  :stripes or :length or :position => "Add a second cue"
}

view Advice(round: Round) {
  match round {
    :three => <p>
      "Learn each number by its thickness. Then the slices will come one at a time, and you'll "
      "call the setting that cut them."
    </p>
    :five => <p>
      "The thinnest and the thickest are the same as before, but the steps are finer and the "
      "numbers have moved."
    </p>
    :seven => <p>
      "Side by side, these are still plainly different. Try to fix each one in your mind on its own."
    </p>
    :nine => <p>
      "This is the dial that the shop really uses. Your mistakes here will decide how your own "
      "dial is spaced."
    </p>
    :own => <HowItWasMade/>
    :stripes | :length | :position => <p>
      "Here are all nine again, with one more thing to go on. Does it help?"
    </p>
  }
}
