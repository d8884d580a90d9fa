// Choosing a second cue, announcing it, and saying whether it helped.
import ../counter
import ../progress
import ../rules/look { Cue, Level }
import ../rules/round { Round }
import ../rules/verdict { Verdict, full_block, judge }

pub view CuePicker(chosen: Round) {
  <div class="segmented" role="group" aria-label="Second cue">
    for round in Round.all {
      cue = round.cue else continue
      <button aria-pressed={round == chosen} on.click={counter.choose_cue(round)}>
        {name_of(cue)}
      </button>
    }
  </div>
}

pub table name_of(cue: Cue) -> Str {
  :stripes  => "Stripes"
  :length   => "Length"
  :position => "Position"
}

// Every lesson and every block says what does and doesn't go with thickness.
pub view Announcement(cue: Cue?) {
  <p class="announcement" class.finding={cue is not none} class.muted={cue is none}>
    match cue {
      none => "A single slice's length, position and stripes are left to chance."
      some(:stripes) => {
        <strong>"Stripes are a cue. "</strong>
        "Settings 1, 4 and 7 have one white stripe; 2, 5 and 8 have two; and 3, 6 and 9 have three."
      }
      some(:length) => {
        <strong>"Length is a cue. "</strong>
        "Settings 1, 4 and 7 are short; 2, 5 and 8 are medium; and 3, 6 and 9 are long."
      }
      some(:position) => {
        <strong>"Position is a cue. "</strong>
        "Settings 1, 4 and 7 land on the left; 2, 5 and 8 in the middle; and 3, 6 and 9 on the right."
      }
    }
  </p>
}

// In a lineup, position does go with thickness, so that has to be announced too.
pub view LineupOrder(cue: Cue?) {
  <strong>
    if cue == :position {
      "Each set of three runs from thin to thick."
    } else {
      "The lineup runs from thin to thick."
    }
  </strong>
}

// A reminder on each key, so that the round tests her eye and not her memory for the code.
pub view CueReminder(cue: Cue, level: Level) {
  <svg class="reminder" viewBox="-15 -8 30 16" aria-hidden="true">
    match cue {
      :stripes => for i in 0..level {
        <rect x={7 * i - 7 * (level - 1) / 2 - 2} y="-7" width="4" height="14" rx="2"/>
      }
      :length => <rect x="-2" y={7 - 5 * level} width="4" height={5 * level} rx="1"/>
      :position => {
        <rect class="frame" x="-14" y="-7" width="28" height="14" rx="3"/>
        <circle cx={8 * (level - 2)} r="3.5"/>
      }
    }
  </svg>
}

pub view DidItHelp(round: Round) {
  figures = progress.shift.comparison(round) else return

  <div class="finding verdict">
    <p>{in_words(judge(figures.plain, figures.cued))}</p>
    <Bar label="Without" right={figures.plain}/>
    <Bar label="With the cue" right={figures.cued}/>
    if progress.shift.outcome(:nine)?.table.right() is some(latest) and latest != figures.plain {
      <p><small>"That's against an earlier block. Your latest on the nine is {latest}."</small></p>
    }
  </div>
}

view Bar(label: Str, right: Size) {
  <div class="bar">
    <span>{label}</span>
    <span class="track"><span style.width="{100 * right / full_block}%"></span></span>
    <strong>"{right}"</strong>
  </div>
}

table in_words(verdict: Verdict) -> Str {
  :helped    => "The cue helped: luck rarely makes a gap this big. Practice may have helped too."
  :hurt      => "You did worse with the cue, and luck rarely makes a gap this big."
  :too_close => "It's too close to call. A gap like this could be luck."
  :no_room   => "You were already too good for a cue to show any gain."
}
