// The figures for the end of the shift.
import fields
import ./dial { millimeters }
import ./outcome { Outcome }
import ./pairs { pair_count }
import ./round { Round }
import ./shift { Shift }
import ./verdict { Verdict, judge }

pub data Played {
  title: Text,
  settings: Int,
  kept_apart: Int,
  right: Int,
  slices: Int,
  percent: Int,
  round: Round,
}

pub Played is fields.Fields

// The rounds that she has finished, in the shift's order.
pub fn rounds_played(shift: Shift) -> List<Played> {
  Round.all.filter_map(round => {
    outcome = try counted_block(shift, round)
    Played {
      title: round.title,
      settings: outcome.dial.size(),
      kept_apart: outcome.kept_apart(),
      right: outcome.table.right(),
      slices: outcome.table.total(),
      percent: outcome.table.percent_right(),
      round,
    }
  })
}

// For her own dial, the receipt goes by the one that it prints, which may not be the current one.
fn counted_block(shift: Shift, round: Round) -> Outcome? {
  if round != :own { return shift.outcome(round) }
  shift.fitting.scores(try shift.printed_dial())?.latest
}

pub fn most_by_thickness_alone(played: [Played]) -> Int? {
  played.filter(row => row.round.cue is none).map(row => row.kept_apart).max()
}

pub data Line { item: Text, amount: Text }

// The receipt's sections. One that has nothing in it yet is left out.
pub fn receipt_sections(shift: Shift) -> List<List<Line>> {
  var sections = [eye_lines(shift), dial_lines(shift), cue_lines(shift)].list()
  sections.retain(lines => not lines.is_empty())
  sections
}

fn eye_lines(shift: Shift) -> List<Line> {
  var lines = List<Line>()
  if shift.pairs_right is some(right) {
    lines.push(Line { item: "Pairs told apart", amount: "{right} of {pair_count}" })
  }

  if shift.outcome(:nine) is some(full) {
    lines.push(Line {
      item: "Named on full dial",
      amount: "{full.table.right()} of {full.table.total()}",
    })
  }

  if most_by_thickness_alone(rounds_played(shift)) is some(most) {
    lines.push(Line { item: "Most kept apart", amount: "{most}" })
  }

  lines
}

fn dial_lines(shift: Shift) -> List<Line> {
  own = shift.printed_dial() else return []
  dial = own.dial()
  standing = if shift.fitting.is_confirmed(own) { "confirmed" } else { "not yet confirmed" }
  settings = List.filled_by(own.size(), i => Line {
    item: "Your setting {i + 1}",
    amount: "{millimeters(dial.thickness(i + 1))} (shop {own.runs[i].label()})",
  })

  [Line { item: "Your dial", amount: standing }] + settings
}

fn cue_lines(shift: Shift) -> List<Line> {
  Round.all.filter_map(round => {
    (cue, figures) = (try round.cue, try shift.comparison(round))
    verdict = in_brief(judge(figures.plain, figures.cued))
    Line { item: "Adding {cue.name}", amount: "{verdict} ({figures.plain} to {figures.cued})" }
  })
}

table in_brief(verdict: Verdict) -> Str {
  :helped                => "helped"
  :hurt                  => "hurt"
  :too_close or :no_room => "can't tell"
}

pub fn receipt_text(shift: Shift) -> Text {
  sections =
    receipt_sections(shift).map(lines => lines.map(line => "{line.item}: {line.amount}").join("\n"))
  "Name That Slice\n\n" + sections.join("\n\n")
}
