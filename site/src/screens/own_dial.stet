// What the lesson and the results say about her own dial.
import ../drawings/merging { Merging }
import ../progress
import ../rules/confusions { Confusions }
import ../rules/proposal { Basis }

pub view HowItWasMade() {
  (some(full), some(proposal)) =
    (progress.shift.outcome(:nine), progress.shift.proposal()) else return

  <p>{explanation(proposal.basis)}</p>
  <Merging house={full.dial} proposal={proposal}/>
}

table explanation(basis: Basis) -> Str {
  :as_measured     => "Each box in your table for the full dial is now one setting. Can you hold these?"
  :nothing_kept    => "All nine ran together, so start again with just a thin half and a thick half."
  :everything_kept => "You kept all nine apart, so you hardly need this. Only your closest pair has been merged."
}

pub view AgainstFullDial(table: Confusions) {
  full = progress.shift.outcome(:nine) else return

  <p class="finding">
    "That's "
    <strong>"{table.percent_right()}%"</strong>
    " on your dial, against {full.table.percent_right()}% on the shop's nine."
  </p>
}

pub view Confirmation() {
  own = progress.shift.current_dial() else return

  <p class="finding confirmation">
    match progress.shift.fitting.blocks_needed(own) {
      0 => {
        <strong>"This dial is confirmed. "</strong>
        "Your last two blocks on it kept every setting apart."
      }
      1 => {
        <strong>"This dial needs one more good block. "</strong>
        "Keep every setting apart again to confirm it."
      }
      else => {
        <strong>"This dial needs two good blocks. "</strong>
        "Keep every setting apart twice in a row to confirm it."
      }
    }
  </p>
}
