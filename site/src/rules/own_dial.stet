// One of her own dials. Each of its settings stands for a run of the shop's nine.
import json { Json }
import ./dial { Dial, most_settings }
import ./groups { Group, covers }
import ./proposal { cut_midway, is_midway }

// Two dials with the same runs are the same dial, however she came by them.
pub type OwnDial { pub readonly runs: List<Group> } where 2 <= runs.size < most_settings
  claim covers_the_nine(@runs)

pub OwnDial is Json

// This is `covers` as code, since a saved dial is checked as it's read.
fn covers_the_nine(runs: [Group]) -> Bool {
  claim result == covers(runs, most_settings)

  runs.first()?.first == 1
    and runs.last()?.last == most_settings
    and every i in 1..runs.size { runs[i].first == runs[i - 1].last + 1 }
}

pub fn OwnDial.new(take runs: List<Group>) -> OwnDial {
  proved require 2 <= runs.size < most_settings and covers(runs, most_settings)

  OwnDial { runs }
}

pub fn OwnDial.size(self) -> Size { @runs.size }

// What the slicer is set to for its lessons and blocks.
pub fn OwnDial.dial(self) -> Dial {
  // Each setting is midway between the ends of its run on the shop's dial.
  spec shop = Dial.house(most_settings)
  claim result.size() == @size()
  claim every i, run in @runs {
    is_midway(result.thicknesses[i], shop.thickness(run.first), shop.thickness(run.last))
  }

  cut_midway(Dial.house(most_settings), @runs)
}

pub fn OwnDial.label(self) -> Text { @runs.map(run => run.label()).join(", ") }
