// The end of the shift: every round side by side, and a receipt to take away.
import extra/data_table
import widgets/dialog
import widgets/toasts
import ../copier { Copier }
import ../counter
import ../drawings/stacks { Stacks }
import ../progress
import ../rules/summary {
  Played, most_by_thickness_alone, receipt_sections, receipt_text, rounds_played,
}
import ../warm_up

pub view Receipt() {
  live played = rounds_played(progress.shift)

  if most_by_thickness_alone(@played) is some(most) {
    <div class="closing">
      <div class="sheet overview">
        <h2 id="heading" tabindex="-1">{headline(most)}</h2>
        <p>
          if progress.shift.outcome(:nine) is none {
            "That counts your latest block in each round. You haven't tried the full dial yet. "
          } else {
            "That counts your latest block in each round with no second cue. "
            "For your own dial, it goes by the one on the receipt. "
          }
          "In 1956, George Miller noticed that people can name only a handful of steps along any "
          "one scale, however many they can tell apart. He called it “the magical number seven”."
        </p>
        <Stacks played={@played}/>
        <p class="legend muted">"Each rasher is a thickness that you kept apart from the rest."</p>
        <Rounds played={@played}/>
      </div>
      <div class="till">
        <Slip/>
        <div class="actions">
          <button class="primary" on.click={copy_receipt()}>"Copy the receipt"</button>
          <button on.click={start_over()}>"New shift"</button>
        </div>
      </div>
    </div>
  } else {
    <div class="sheet locked">
      <h2 id="heading" tabindex="-1">"Nothing to ring up yet"</h2>
      <p>"Finish a block of slices, and your results will add up here."</p>
      <div class="actions">
        <button class="primary" on.click={counter.lead_to(:three)}>"Start with three"</button>
      </div>
    </div>
  }
}

fn headline(most: Int) -> Text {
  if most == 1 {
    "No two thicknesses stayed apart"
  } else {
    "You held {most} thicknesses in your head"
  }
}

view Rounds(played: List<Played>) {
  live columns = [
    data_table.column("title", "Round", sortable: false),
    data_table.column("kept_apart", "Kept apart", numeric: true),
    data_table.column("percent", "Named exactly", numeric: true),
  ]
  live rounds = data_table.table(played, row => row.round.name, @columns)

  <data_table.Table table={@rounds} label="Your rounds" cards={false}>
    view cell(row, field) {
      match field {
        "kept_apart" => "{row.kept_apart} of {row.settings}"
        "percent" => "{row.right} of {row.slices} ({row.percent}%)"
        else => "{row.title}"
      }
    }
  </data_table.Table>
}

view Slip() {
  <section class="slip" aria-label="Receipt">
    <h3>"Name That Slice"</h3>
    <p>"Apprentice's copy"</p>
    for i, lines in receipt_sections(progress.shift) key i {
      <dl>
        for line in lines key line.item {
          <div><dt>{line.item}</dt><dd>{line.amount}</dd></div>
        }
      </dl>
    }
    <p>"Thank you. Call again!"</p>
  </section>
}

action copy_receipt() {
  skip if running

  if await Copier.write(receipt_text(progress.shift)) is :copied {
    toasts.show("The receipt is copied.", kind: :success)
  } else {
    toasts.show("This browser wouldn't copy it.", kind: :error)
  }
}

action start_over() {
  skip if running

  is_sure = await dialog.confirm(
    "Start a new shift?",
    detail: "All of your tables and your own dials will be erased.",
    accept: "Erase them",
    is_destructive: true,
  )
  if not is_sure { return }

  progress.erase()
  warm_up.start_again()
  counter.begin_new_shift()
}
