// The smaller dial that is proposed for her, from her table of confusions.
import ./confusions { Confusions }
import ./dial { most_settings }
import ./groups { Group, covers, finest_grouping, halves, is_clear_grouping }
import ./mix_up { MixUp }
import ./own_dial { OwnDial }

// Why the settings were merged as they were. A dial of one setting would test nothing, and one that
// merged nothing wouldn't be smaller, so those two scores get the nearest dial that makes sense.
pub type Basis = as_measured | nothing_kept | everything_kept

pub data Proposal { own: OwnDial, basis: Basis }

// Like any of her dials, this merges only neighbors, and cuts each setting midway.
pub fn propose(table: Confusions) -> Proposal {
  require table.size == most_settings

  // She isn't given a setting that she failed to keep apart, or fewer than she could hold.
  spec score = finest_grouping(table).size
  claim if 2 <= score < most_settings { is_clear_grouping(result.own.runs, table, most_settings) }

  // Its size is her score, or the nearest to that, and she's told the true reason.
  claim result.own.dial().size() == score.clamp(2, most_settings - 1)
  claim (result.basis == :nothing_kept) == (score == 1)
  claim (result.basis == :everything_kept) == (score >= most_settings)

  (groups, basis) = choose_groups(table)
  Proposal { own: OwnDial(groups), basis }
}

// This takes a table of any size, so that small ones can be tested.
pub fn choose_groups(table: Confusions) -> (List<Group>, Basis) {
  require table.size >= 3

  claim covers(result.0, table.size) and 2 <= result.0.size < table.size
  claim if 2 <= finest_grouping(table).size < table.size { result.0 == finest_grouping(table) }

  grouping = finest_grouping(table)
  if grouping.size == 1 { return (halves(table.size), :nothing_kept) }
  if grouping.size >= table.size { return (all_but_the_closest_pair(table), :everything_kept) }
  (grouping, :as_measured)
}

fn all_but_the_closest_pair(table: Confusions) -> List<Group> {
  claim covers(result, table.size) and result.size == table.size - 1

  pair = closest_pair(table)
  List.filled_by(table.size - 1, i => Group {
    first: if i + 1 <= pair { i + 1 } else { i + 2 },
    last: if i + 1 < pair { i + 1 } else { i + 2 },
  })
}

// The thinner of the two neighbors that were mixed up most. A tie goes to the thick end.
fn closest_pair(table: Confusions) -> Int {
  claim 1 <= result < table.size

  var closest = 1, most = 0
  for setting in 1..table.size {
    mixed = MixUp { thinner: setting, thicker: setting + 1 }.slices(table)
    if mixed >= most { (closest, most) = (setting, mixed) }
  }

  closest
}
