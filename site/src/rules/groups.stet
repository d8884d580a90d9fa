// Reads a table of confusions: into how many runs of neighbors can the dial be grouped, so that
// she keeps each run apart from the rest?
import json { Json }
import ./confusions { Answer, Confusions, box_counts_answers }
import ./dial { DialSize, Setting }

// The settings from `first` to `last`, with none left out between them.
pub data Group { first: Setting, last: Setting } where first <= last
pub Group is Json

pub fn Group.has(self, setting: Setting) -> Bool { @first <= setting <= @last }

pub fn Group.size(self) -> Size { @last - @first + 1 }

pub fn Group.label(self) -> Text {
  if @first == @last { "{@first}" } else { "{@first}–{@last}" }
}

// How many slices were cut at one of the group's settings.
pub fn Group.slices(self, table: Confusions) -> Size {
  // It's the sum of the group's whole rows.
  claim result == table.box_sum(@first, @last, 1, table.size)

  proof box_counts_answers(table, @first, @last, 1, table.size)
  table.answers.count(answer => @has(answer.cut))
}

// How many of those were also called as one of its settings.
pub fn Group.hits(self, table: Confusions) -> Size {
  // It's the sum of the cells in the group's box.
  claim result == table.box_sum(@first, @last, @first, @last)

  proof box_counts_answers(table, @first, @last, @first, @last)
  table.answers.count(answer => @has(answer.cut) and @has(answer.called))
}

// She keeps a group apart if at least three of its slices in four were called within it, and so
// were at least half of each setting's own. Otherwise good settings could carry a bad one.
pub fn Group.is_kept_apart(self, table: Confusions) -> Bool {
  // There are at least three calls inside its box for each one outside, and every setting belongs.
  claim result
    == (@hits(table) >= 3 * (@slices(table) - @hits(table))
      and every setting in @first..=@last { @holds(setting, table) })

  4 * @hits(table) >= 3 * @slices(table)
    and every setting in @first..=@last { @holds(setting, table) }
}

// Whether at least half of the setting's slices were called within the group.
fn Group.holds(self, setting: Setting, table: Confusions) -> Bool {
  // The group's columns have at least half of the setting's whole row.
  claim result
    == (2 * table.box_sum(setting, setting, @first, @last)
      >= table.box_sum(setting, setting, 1, table.size))
  claim result == not @is_mostly_outside(setting, table)

  proof box_counts_answers(table, setting, setting, 1, table.size)
  proof calls_are_in_or_out(table.answers, self, setting)
  2 * table.answers.count(answer => answer.cut == setting and @has(answer.called))
    >= table.times_cut(setting)
}

spec fn Group.is_mostly_outside(self, setting: Setting, table: Confusions) -> Bool {
  2 * table.answers.count(answer => answer.cut == setting and not @has(answer.called))
    > table.times_cut(setting)
}

proof fn calls_are_in_or_out(answers: [Answer], group: Group, setting: Setting) {
  claim answers.count(answer => answer.cut == setting)
    == answers.count(answer => answer.cut == setting and group.has(answer.called))
      + answers.count(answer => answer.cut == setting and not group.has(answer.called))

  if answers.size > 0 { calls_are_in_or_out(answers[1..], group, setting) }
}

// A thin half and a thick half. The thin one gets the odd setting.
pub fn halves(size: DialSize) -> List<Group> {
  middle = (size + 1) / 2
  [Group { first: 1, last: middle }, Group { first: middle + 1, last: size }]
}

// The groups cover the settings from 1 to `last` in order, with no gap and no overlap.
pub spec fn covers(groups: [Group], last: Int) -> Bool {
  if groups.is_empty() { return last == 0 }
  groups[0].first == 1
    and groups[groups.size - 1].last == last
    and every i in 1..groups.size { groups[i].first == groups[i - 1].last + 1 }
}

pub spec fn is_clear_grouping(groups: [Group], table: Confusions, last: Int) -> Bool {
  covers(groups, last) and every group in groups { group.is_kept_apart(table) }
}

// The grouping with the most groups that she keeps apart. Its size is her score.
pub fn finest_grouping(table: Confusions) -> List<Group> {
  claim is_clear_grouping(result, table, table.size)
  claim every other: List<Group> {
    if is_clear_grouping(other, table, table.size) { other.size <= result.size }
  }

  // No setting is boxed in a group when most of its slices were called outside that group.
  claim every group in result {
    every setting in group.first..=group.last { not group.is_mostly_outside(setting, table) }
  }

  finest_grouping_up_to(table, table.size) else [Group { first: 1, last: table.size }]
}

// Tries every grouping, of which there are at most 256. Between two with as many groups, the one
// with more hits wins, and then the one that merges at the thick end, where steps look smaller.
fn finest_grouping_up_to(table: Confusions, last: Int) -> List<Group>? {
  require 0 <= last <= table.size

  claim if result is some(groups) { is_clear_grouping(groups, table, last) }
  claim every other: List<Group> {
    if is_clear_grouping(other, table, last) {
      result is some(groups) and other.size <= groups.size
    }
  }

  if last == 0 { return List<Group>() }

  var best: List<Group>? = none
  for first in 1..=last {
    // No clear grouping whose last group has been tried has more groups than the best so far.
    invariant every other: List<Group> {
      if is_clear_grouping(other, table, last) and other[other.size - 1].first < first {
        best is some(groups) and other.size <= groups.size
      }
    }

    // A clear grouping that ends with this group is a clear grouping of the rest, and one more.
    prove every other: List<Group> {
      if is_clear_grouping(other, table, last) and other[other.size - 1].first == first {
        is_clear_grouping(other[..other.size - 1], table, first - 1)
      }
    }

    group = Group { first, last }
    if not group.is_kept_apart(table) { continue }
    var grouping = finest_grouping_up_to(table, first - 1) else continue
    grouping.push(group)
    if best is some(leader) and merit(grouping, table) <= merit(leader, table) { continue }
    best = grouping
  }

  best
}

fn merit(groups: [Group], table: Confusions) -> (Int, Int) {
  (groups.size, groups.sum(group => group.hits(table)))
}

// She's never told that she kept two settings apart if she mostly gave them the same number.
pub proof fn one_name_means_one_group(table: Confusions, a: Setting, b: Setting, number: Setting) {
  require 2 * table.cell(a, number) > table.times_cut(a)
  require 2 * table.cell(b, number) > table.times_cut(b)

  claim every group in finest_grouping(table) { group.has(a) == group.has(b) }

  // Each setting's group has to have the number.
  spec grouping = finest_grouping(table)
  prove every group in grouping {
    if group.has(a) { group.has(number) }
  }

  prove every group in grouping {
    if group.has(b) { group.has(number) }
  }

  // Both settings have a group, and only one group can have the number.
  prove any group in grouping { group.has(a) }
  prove any group in grouping { group.has(b) }
  prove every j in 0..grouping.size {
    every i in 0..j { grouping[i].last < grouping[j].first }
  }
}

// She's never marked down for a block without a mistake.
pub proof fn perfect_calls_keep_all_apart(table: Confusions) {
  require every answer in table.answers { answer.called == answer.cut }

  claim finest_grouping(table).size == table.size

  // The grouping with each setting by itself is a clear one.
  spec singles =
    range_list(1, table.size + 1).map(setting => Group { first: setting, last: setting })
  prove every group in singles { group.is_kept_apart(table) }
  prove is_clear_grouping(singles, table, table.size)
}

// Nor can she score by pressing one key all the way through.
pub proof fn one_number_keeps_nothing_apart(table: Confusions, number: Setting) {
  require every answer in table.answers { answer.called == number }
  require every setting in 1..=table.size { table.times_cut(setting) > 0 }

  claim finest_grouping(table).size == 1

  // Every group has to have the number, and no two groups share a setting.
  spec grouping = finest_grouping(table)
  prove every i in 0..grouping.size { grouping[i].last <= table.size }
  prove every group in grouping { group.has(number) } by {
    prove table.times_cut(group.first) > 0
    prove group.slices(table) > 0
    prove group.hits(table) > 0
  }

  prove grouping.size < 2 or (grouping[0].has(number) and grouping[1].has(number))
}

// Keeping all apart takes naming each setting exactly, at least three times in four.
pub proof fn all_apart_means_named(table: Confusions, setting: Setting) {
  require finest_grouping(table).size == table.size and setting <= table.size

  claim 4 * table.cell(setting, setting) >= 3 * table.times_cut(setting)

  // There are as many groups as settings, so each has just one.
  spec grouping = finest_grouping(table)
  prove grouping[setting - 1] == Group { first: setting, last: setting }
  prove grouping[setting - 1].is_kept_apart(table)
}
