// The smaller dial that is proposed for her, from her table of confusions.
import ./confusions { Confusions }
import ./dial { Dial, DialSize, Thickness }
import ./groups { Group, covers, finest_split, is_clear_split }

// Why the settings were merged as they were. A dial of one setting would test nothing, and one that
// merged nothing wouldn't be smaller, so those two scores get the nearest dial that makes sense.
pub type Basis = as_measured | nothing_kept | everything_kept

// Setting n of the new dial stands for the old settings in the nth group.
pub data Proposal { groups: List<Group>, dial: Dial, basis: Basis }

pub fn propose(house: Dial, table: Confusions) -> Proposal {
  require table.size == house.size() and house.size() >= 3

  // Only neighbors are merged, and every old setting is in exactly one group.
  claim covers(result.groups, house.size())
  claim result.dial.size() == result.groups.size and result.dial.size() < house.size()

  // A new setting is never thinner or thicker than all of those that it replaces.
  claim every i, group in result.groups {
    house.thickness(group.first) <= result.dial.thicknesses[i] <= house.thickness(group.last)
  }

  // It's midway between their ends, rounded down to a tenth of a millimeter.
  claim every i, group in result.groups {
    is_midway(result.dial.thicknesses[i], house.thickness(group.first), house.thickness(group.last))
  }

  // She isn't given a setting that she failed to keep apart, or fewer than she could hold.
  spec score = finest_split(table).size
  claim if 2 <= score < house.size() {
    is_clear_split(result.groups, table, house.size()) and result.dial.size() == score
  }

  // The other two scores get the nearest size, and she's told the true reason.
  claim result.dial.size() == score.clamp(2, house.size() - 1)
  claim (result.basis == :nothing_kept) == (score == 1)
  claim (result.basis == :everything_kept) == (score >= house.size())

  (groups, basis) = choose_groups(table)
  Proposal { dial: cut_midway(house, groups), groups, basis }
}

pub spec fn is_midway(middle: Int, thin: Int, thick: Int) -> Bool {
  0 <= (thick - middle) - (middle - thin) <= 1
}

fn choose_groups(table: Confusions) -> (List<Group>, Basis) {
  require table.size >= 3

  claim covers(result.0, table.size) and 2 <= result.0.size < table.size
  claim if 2 <= finest_split(table).size < table.size { result.0 == finest_split(table) }

  split = finest_split(table)
  if split.size == 1 { return (halves(table.size), :nothing_kept) }
  if split.size >= table.size { return (all_but_the_closest_pair(table), :everything_kept) }
  (split, :as_measured)
}

pub fn halves(size: DialSize) -> List<Group> {
  middle = (size + 1) / 2
  [Group { first: 1, last: middle }, Group { first: middle + 1, last: size }]
}

fn all_but_the_closest_pair(table: Confusions) -> List<Group> {
  claim covers(result, table.size) and result.size == table.size - 1

  pair = closest_pair(table)
  List.filled_by(table.size - 1, i => Group {
    first: if i + 1 <= pair { i + 1 } else { i + 2 },
    last: if i + 1 < pair { i + 1 } else { i + 2 },
  })
}

// The thinner of the two neighbors that were mixed up most. A tie goes to the thick end.
fn closest_pair(table: Confusions) -> Int {
  claim 1 <= result < table.size

  var closest = 1, most = 0
  for setting in 1..table.size {
    mixed = table.cell(setting, setting + 1) + table.cell(setting + 1, setting)
    if mixed >= most { (closest, most) = (setting, mixed) }
  }

  closest
}

// Each new setting is in the middle of its group, as far as it can be from both of its edges.
pub fn cut_midway(house: Dial, groups: [Group]) -> Dial {
  proved require covers(groups, house.size()) and 2 <= groups.size <= house.size()

  claim result.size() == groups.size
  claim every i, group in groups {
    house.thickness(group.first) <= result.thicknesses[i] <= house.thickness(group.last)
  }

  Dial(groups.map(group => middle_of(house, group)))
}

fn middle_of(house: Dial, group: Group) -> Thickness {
  (house.thickness(group.first) + house.thickness(group.last)) / 2
}
