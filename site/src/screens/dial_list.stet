// Her own dials, any of which she can go back to.
import fields
import extra/data_table { Query }
import ../counter
import ../progress
import ../rules/fitting { Scores }
import ../rules/outcome { Outcome }

// There are this many ways to cut the nine into two to eight runs, so one page holds them all.
const possible_dials = 254

data Row { runs: Text, scores: Text, standing: Text }
Row is fields.Fields

pub view DialList() {
  live current = progress.shift.current_dial()
  live listed = Map.of(progress.shift.listed_dials(), own => (own.label(), own))
  live rows = @listed.map((runs, own) => Row {
    runs,
    scores: in_words(progress.shift.fitting.scores(own)),
    standing: if progress.shift.fitting.is_confirmed(own) {
      "Confirmed"
    } else {
      "Not yet confirmed"
    },
  })

  live columns = [
    data_table.column("runs", "Shop's settings", sortable: false),
    data_table.column("scores", "Last two scores", sortable: false),
    data_table.column("standing", "Standing", sortable: false),
    data_table.actions_column("Current dial", width: 96),
  ]
  live dials =
    data_table.table(@rows, row => row.runs, @columns, Query { page_size: possible_dials })

  <section class="sheet dials">
    <h3>"Your dials"</h3>
    <data_table.Table table={@dials} label="Your dials" class="in-pane">
      view cell(row, field) {
        own = @listed.get(row.runs) else return
        match field {
          "actions" => if own == @current {
            <span class="badge primary">"Current"</span>
          } else {
            <button aria-label="Use {row.runs}" on.click={counter.refit(:pick(own))}>"Use"</button>
          }
          else => "{@dials.cell_text(row, field)}"
        }
      }
    </data_table.Table>
  </section>
}

fn in_words(scores: Scores?) -> Text {
  Scores { previous, latest, .. } = scores else return "Not played"
  if previous is some(earlier) { "{score(earlier)}, then {score(latest)}" } else { score(latest) }
}

fn score(outcome: Outcome) -> Text { "{outcome.kept_apart()} of {outcome.dial.size()}" }
