// A block in play. Its table isn't shown until the end, because the row totals would tell her which
// settings are still to come.
import widgets/shortcuts { KeyCaps }
import ../drawings/paper { Paper, Sticker }
import ../drawings/rasher { Rasher }
import ../drawings/slicer { Slicer }
import ../rules/confusions { Answer }
import ../rules/play { Phase, Play }
import ../in_play
import ./cues { Announcement }
import ./keypad { Keypad }

pub view Calling(play: Play) {
  live block = play.block
  live marked: Answer? = if play.phase is :marked(answer) { answer } else { none }
  live slice_number = @block.table.total() + Int(@marked is none)

  <div class="station">
    <div class="words">
      <p class="eyebrow">{play.round.title}</p>
      <div class="row">
        <h2 id="heading" tabindex="-1">"Name that slice"</h2>
        <button class="small end" on.click={in_play.stop()}>"Stop"</button>
      </div>
      <p class="tally">"Slice {@slice_number} of {@block.size()} · {@block.table.right()} right"</p>
      <Marks marks={@block.table.answers.map(answer => answer.is_right())} total={@block.size()}/>
      <Announcement cue={@block.cue}/>
      <p class="muted wide-only">
        <small>
          "You can type "
          <KeyCaps keys="1"/>
          " to "
          <KeyCaps keys="{@block.dial.size()}"/>
          " instead of clicking."
        </small>
      </p>
    </div>
    <div class="stage">
      <Paper description="One slice to name">
        if play.slice() is some(slice) {
          <Rasher slice={slice}/>
          if @marked is some(answer) {
            <Sticker slice={slice} setting={answer.cut} is_right={answer.is_right()}/>
          }
        }
      </Paper>
      <p class="caption" role="status"><Prompt phase={play.phase}/></p>
      <Keypad
        dial={@block.dial}
        cue={@block.cue}
        verb="Call"
        marked={@marked}
        on.press={in_play.call(value)}
      />
    </div>
    <div class="machine">
      <Slicer dial={@block.dial} setting={@marked?.cut} is_cutting={play.phase == :cutting}/>
    </div>
  </div>
}

view Prompt(phase: Phase) {
  match phase {
    :cutting => <span class="muted">"Slicing…"</span>
    :asking => "Which setting cut this?"
    :marked(answer) if answer.is_right() => <strong class="success">
      "Yes, it's setting {answer.cut}."
    </strong>
    :marked(answer) => <strong class="danger">
      "It's setting {answer.cut}, and you called {answer.called}."
    </strong>
  }
}

// A dot for each question, which fills in as it's answered.
pub view Marks(marks: [Bool], total: Size) {
  <div class="marks" aria-hidden="true">
    for i in 0..total {
      <span class.hit={marks.get(i) == true} class.miss={marks.get(i) == false}></span>
    }
  </div>
}
