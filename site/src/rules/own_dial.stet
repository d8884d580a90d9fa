// One of her own dials. Each of its settings stands for a run of the shop's nine.
import json { Json }
import ./confusions { Confusions }
import ./dial { Dial, Setting, Thickness, full_dial, most_settings }
import ./groups { Group, covers, finest_grouping, halves }
import ./mix_up { MixUp }

// Two dials with the same runs are the same dial, however she came by them.
pub type OwnDial { pub readonly runs: List<Group> } where 2 <= runs.size < most_settings
  claim covers_the_nine(@runs)

pub OwnDial is Json

// This is `covers` as code, since a saved dial is checked as it's read.
fn covers_the_nine(runs: [Group]) -> Bool {
  claim result == covers(runs, most_settings)

  runs.first()?.first == 1
    and runs.last()?.last == most_settings
    and every i in 1..runs.size { runs[i].first == runs[i - 1].last + 1 }
}

pub fn OwnDial.new(take runs: List<Group>) -> OwnDial {
  proved require 2 <= runs.size < most_settings and covers(runs, most_settings)

  OwnDial { runs }
}

pub fn OwnDial.size(self) -> Size { @runs.size }

// What the slicer is set to for its lessons and blocks.
pub fn OwnDial.dial(self) -> Dial {
  // Each setting is midway between the ends of its run on the shop's dial.
  claim result.size() == @size()
  claim every i, run in @runs {
    is_midway(result.thicknesses[i], full_dial.thickness(run.first), full_dial.thickness(run.last))
  }

  // This is `full_dial`. Saved blocks are checked against this line as they're read, and Stet can't
  // prove that every old save still opens if it's reworded.
  cut_midway(Dial.house(most_settings), @runs)
}

// This rounds down to a tenth of a millimeter.
spec fn is_midway(middle: Int, thin: Int, thick: Int) -> Bool {
  0 <= (thick - middle) - (middle - thin) <= 1
}

// Each setting is in the middle of its group, as far as it can be from both of its edges.
pub fn cut_midway(house: Dial, groups: [Group]) -> Dial {
  proved require covers(groups, house.size()) and 2 <= groups.size <= house.size()

  claim result.size() == groups.size
  claim every i, group in groups {
    house.thickness(group.first) <= result.thicknesses[i] <= house.thickness(group.last)
  }

  Dial(groups.map(group => middle_of(house, group)))
}

fn middle_of(house: Dial, group: Group) -> Thickness {
  (house.thickness(group.first) + house.thickness(group.last)) / 2
}

pub fn OwnDial.label(self) -> Text { @runs.map(run => run.label()).join(", ") }

// The dial that has a setting for each box of a table on this one. This is none if there's nothing
// to merge.
pub fn OwnDial.merged(self, table: Confusions) -> OwnDial? {
  require table.size == @size()

  spec boxes = finest_grouping(table)
  spec two_halves = [Group { first: 1, last: 5 }, Group { first: 6, last: 9 }]
  claim (result is none) == (boxes.size == @size() or (boxes.size == 1 and @runs == two_halves))
  claim if boxes.size == 1 and result is some(merged) { merged.runs == two_halves }
  claim if boxes.size > 1 and result is some(merged) {
    merged.size() == boxes.size and every i, box in boxes {
      merged.runs[i].first == @runs[box.first - 1].first
        and merged.runs[i].last == @runs[box.last - 1].last
    }
  }

  // A merge always gives her another dial, and never a larger one.
  claim if result is some(merged) { merged != self and merged.size() <= @size() }

  kept = finest_grouping(table)
  runs = if kept.size == 1 { halves(most_settings) } else { kept.map(box => @run_of(box)) }
  if kept.size >= @size() or runs == @runs { return none }
  OwnDial { runs }
}

// The dial in which those two settings are one. This is none unless they're neighbors, since a
// setting is an unbroken run, and unless that leaves at least two.
pub fn OwnDial.joined(self, pair: MixUp) -> OwnDial? {
  require pair.thicker <= @size()

  claim (result is not none) == (pair.thicker == pair.thinner + 1 and @size() >= 3)

  // It costs her just one setting, and the others keep their runs.
  claim if result is some(joined) {
    joined.size() == @size() - 1
      and joined.runs[..pair.thinner - 1] == @runs[..pair.thinner - 1]
      and joined.runs[pair.thinner..] == @runs[pair.thicker..]
      and joined.runs[pair.thinner - 1].first == @runs[pair.thinner - 1].first
      and joined.runs[pair.thinner - 1].last == @runs[pair.thicker - 1].last
  }

  if not pair.are_neighbors() or @size() == 2 { return none }

  var runs = @runs
  runs[pair.thinner - 1] = @run_of(Group { first: pair.thinner, last: pair.thicker })
  _ = runs.remove(pair.thicker - 1)
  OwnDial { runs }
}

// The shop's settings that a group of this dial's stands for.
fn OwnDial.run_of(self, group: Group) -> Group {
  Group { first: @runs[group.first - 1].first, last: @runs[group.last - 1].last }
}

// The dial in which that setting is two. This is none if it can't be halved, or if the result would
// be the shop's own dial.
pub fn OwnDial.split(self, setting: Setting) -> OwnDial? {
  claim (result is not none)
    == (@size() <= 7 and setting <= @size() and @runs[setting - 1].first < @runs[setting - 1].last)

  // The other settings keep their runs, and the thicker half gets the odd one.
  claim if result is some(split) {
    split.size() == @size() + 1
      and split.runs[..setting - 1] == @runs[..setting - 1]
      and split.runs[setting + 1..] == @runs[setting..]
      and 0 <= split.runs[setting].size() - split.runs[setting - 1].size() <= 1
  }

  run = try @runs.get(setting - 1)
  if run.size() < 2 or @size() + 1 >= most_settings { return none }

  border = run.first + run.size() / 2
  var runs = @runs
  runs[setting - 1] = Group { first: run.first, last: border - 1 }
  runs.insert(setting, Group { first: border, last: run.last })
  OwnDial { runs }
}

// A block knows only its thicknesses. No two of her dials share those, so a block that was played
// on one can't be scored on another.
pub proof fn thicknesses_tell_dials_apart(a: OwnDial, b: OwnDial) {
  require a.dial() == b.dial()

  claim a == b
}
