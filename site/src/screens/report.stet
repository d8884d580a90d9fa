// How a finished block went.
import ../counter
import ../progress
import ../rules/groups { Group, finest_grouping }
import ../rules/outcome { Outcome }
import ../rules/round { Round }
import ./cues { CuePicker, DidItHelp }
import ./matrix { Matrix }
import ./own_dial {
  AgainstFullDial, Confirmation, JoinButton, MergeButton, SplitButtons, WorstMixUp,
}

pub view Report(round: Round, outcome: Outcome) {
  live table = outcome.table
  live groups = finest_grouping(@table)

  // The red button keeps her on her own dial until she can hold it.
  live should_stay = round == :own and not progress.shift.is_dial_confirmed()

  <div class="station report">
    <div class="words">
      if round.cue is not none { <CuePicker chosen={round}/> }
      <p class="eyebrow">"{round.title} · Results"</p>
      <h2 id="heading" tabindex="-1">{headline(@groups.size, @table.size)}</h2>
      <p class="tally">"You named {@table.right()} of {@table.total()} slices exactly."</p>
      if round == :own {
        <AgainstFullDial table={@table}/>
        <WorstMixUp outcome={outcome}/>
        <Confirmation/>
      }
      if round.cue is not none { <DidItHelp round={round}/> }
      <ul class="groups" aria-label="The groups that you kept apart">
        for group in @groups key group.first {
          <li>
            <strong>{group.label()}</strong> <small>
              "{group.hits(@table)} of {group.slices(@table)}"
            </small>
          </li>
        }
      </ul>
      <p class="muted">
        "Weak settings are boxed with their neighbors, until at least three calls in four land in "
        "each box, and so do at least half of the calls for each setting in it."
      </p>
    </div>
    <div class="stage sheet"><Matrix table={@table} groups={@groups}/></div>
    <div class="actions">
      if counter.stage.next() is some(next) {
        <button class.primary={not @should_stay} on.click={counter.lead_to(next)}>
          "Next: {next.label}"
        </button>
      }
      <button class.primary={@should_stay} on.click={counter.study_again()}>"Try again"</button>
      if round == :own {
        <MergeButton/>
        <JoinButton outcome={outcome}/>
        <SplitButtons/>
      }
    </div>
  </div>
}

fn headline(kept: Size, settings: Size) -> Text {
  if kept == 1 { return "They all ran together" }
  if kept == settings { "You kept all {kept} apart" } else { "You kept {kept} of {settings} apart" }
}
