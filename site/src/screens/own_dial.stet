// What the lesson and the results say about her own dial.
import ../counter
import ../drawings/merging { Merging }
import ../progress
import ../rules/confusions { Confusions }
import ../rules/outcome { Outcome }
import ../rules/own_dial { OwnDial }
import ../rules/proposal { Basis }
import ../rules/shift { Shift }

pub view HowItWasMade() {
  own = progress.shift.current_dial() else return

  <p class="origin">{origin_of(own, progress.shift)}</p>
  <Merging own={own}/>
}

fn origin_of(own: OwnDial, shift: Shift) -> Text {
  match shift.fitting.origin(own) {
    :proposed => if shift.proposal() is some(latest) and latest.own == own {
      explanation(latest.basis)
    } else {
      "This dial was proposed from an earlier block of yours on the full dial."
    }
    :merged =>
      "You merged what you mixed up on a larger dial. Each box in that table is now one setting."
    :halved =>
      "Your settings all ran together, so start again with just a thin half and a thick half."
    :joined => "You joined your worst mix-up on a larger dial. Those two settings are now one. Is that enough?"
    :split(run) => "You split the setting that stood for the shop's {run.label()} in two. Can you hold them apart?"
  }
}

table explanation(basis: Basis) -> Str {
  :as_measured     => "Each box in your table for the full dial is now one setting. Can you hold these?"
  :nothing_kept    => "All nine ran together, so start again with just a thin half and a thick half."
  :everything_kept => "You kept all nine apart, so you hardly need this. Only your closest pair has been merged."
}

pub view AgainstFullDial(table: Confusions) {
  full = progress.shift.outcome(:nine) else return

  <p class="finding">
    "That's "
    <strong>"{table.percent_right()}%"</strong>
    " on your dial, against {full.table.percent_right()}% on the shop's nine."
  </p>
}

pub view WorstMixUp(outcome: Outcome) {
  worst = outcome.worst_mix_up() else return
  slices = worst.slices(outcome.table).with_noun("slice", "slices")

  <p class="finding mix-up">
    <span>"Your worst mix-up was {worst.label()}, on {slices}."</span>
    if not worst.are_neighbors() {
      " They aren't neighbors, so they can't be joined on their own."
    } else if outcome.dial.size() == 2 {
      " A dial needs two settings, so they can't be joined."
    }
  </p>
}

pub view Confirmation() {
  own = progress.shift.current_dial() else return

  <p class="finding confirmation">
    match progress.shift.fitting.blocks_needed(own) {
      0 => {
        <strong>"This dial is confirmed. "</strong>
        "Your last two blocks on it kept every setting apart."
      }
      1 => {
        <strong>"This dial needs one more good block. "</strong>
        "Keep every setting apart again to confirm it."
      }
      else => {
        <strong>"This dial needs two good blocks. "</strong>
        "Keep every setting apart twice in a row to confirm it."
      }
    }
  </p>
}

pub view MergeButton() {
  own = progress.shift.current_dial() else return

  if progress.shift.fitting.merge_offer(own) is not none {
    <button class="refit" on.click={counter.refit(:merge(own))}>"Merge what I mixed up"</button>
  }
}

pub view JoinButton(outcome: Outcome) {
  own = progress.shift.current_dial() else return
  worst = outcome.worst_mix_up() else return

  if progress.shift.fitting.join_offer(own, worst) is not none {
    <button class="refit" on.click={counter.refit(:join(own, worst))}>
      "Join just {worst.label()}"
    </button>
  }
}

pub view SplitButtons() {
  own = progress.shift.current_dial() else return

  for setting in 1..=own.size() {
    if progress.shift.fitting.split_offer(own, setting) is none { continue }
    <button class="refit" on.click={counter.refit(:split(own, setting))}>
      "Split setting {setting} (shop {own.runs[setting - 1].label()})"
    </button>
  }
}
