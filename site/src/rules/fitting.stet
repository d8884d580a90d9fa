// Which of her own dials she's on, how she came by each, and how she has done on it.
import json { Json }
import ./dial { Setting }
import ./groups { Group, all_apart_means_named }
import ./mix_up { MixUp }
import ./outcome { Outcome }
import ./own_dial { OwnDial }

// Her last two blocks on one dial. Nothing depends on any before those. `turn` says when the latest
// came, among her blocks on all of her dials.
pub data Scores { previous: Outcome?, latest: Outcome, turn: Int }
pub Scores is Json

// How she last came by a dial. `halved` is a merge in which every setting ran together.
pub type Origin = proposed | merged | halved | joined | split(run: Group)
pub Origin is Json

pub type Fitting {
  // While this is none, as it is in an earlier page's save, she's on the proposal.
  pub readonly chosen: OwnDial? = none,
  origins: Map<OwnDial, Origin> = Map(),
  // An earlier page skips a field that it doesn't know, but an origin that it doesn't know would
  // make the whole shift unreadable. So a join is saved as a merge, and marked here.
  joins: Set<OwnDial> = Set(),
  played: Map<OwnDial, Scores> = Map(),
  turns: Int = 0,
}
  // A score is only ever beside the dial that it was earned on.
  claim every own, scores in @played { are_on(scores, own) }
  claim every _, scores in @played { scores.turn <= @turns }
  // Only finishing a block changes a dial's scores, and `record` says whose.
  claim every method except [record] { identical(@played, old @played) }

pub Fitting is Json

fn are_on(scores: Scores, own: OwnDial) -> Bool {
  scores.latest.dial == own.dial()
    and (scores.previous is none or scores.previous?.dial == own.dial())
}

pub fn Fitting.new() -> Fitting {
  claim every own: OwnDial { result.scores(own) is none }

  Fitting {}
}

// This is none until she has finished a block on that dial.
pub fn Fitting.scores(self, own: OwnDial) -> Scores? { @played.get(own) }

pub fn Fitting.played_dials(self) -> List<OwnDial> {
  claim every own: OwnDial { result.count_of(own) == Int(@scores(own) is not none) }

  @played.keys()
}

pub fn Fitting.origin(self, own: OwnDial) -> Origin {
  if @joins.has(own) { :joined } else { @origins.get(own) else :proposed }
}

pub fn Fitting.move_to(edit self, own: OwnDial, origin: Origin) {
  claim @chosen == own and @origin(own) == origin
  claim @origins.get(own) != some(Origin.joined)

  @chosen = own
  if origin == :joined {
    @origins[own] = :merged
    @joins.add(own)
  } else {
    @origins[own] = origin
    _ = @joins.swap_remove(own)
  }
}

pub fn Fitting.record(edit self, own: OwnDial, outcome: Outcome) {
  proved require outcome.dial == own.dial()

  claim @scores(own)?.latest == outcome and @scores(own)?.previous == (old @scores(own))?.latest
  claim @is_last_played(own) and @chosen == old @chosen
  claim every other: OwnDial { other == own or @scores(other) == old @scores(other) }

  @turns += 1
  @played[own] = Scores { previous: @scores(own)?.latest, latest: outcome, turn: @turns }
}

pub spec fn Fitting.is_last_played(self, own: OwnDial) -> Bool {
  @scores(own) is some(last)
    and every other, scores in @played { other == own or scores.turn < last.turn }
}

// How many good blocks in a row it would take to confirm the dial.
pub fn Fitting.blocks_needed(self, own: OwnDial) -> Int {
  claim 0 <= result <= 2
  claim (result < 2) == (@scores(own)?.latest.keeps_all_apart() == true)

  scores = @scores(own) else return 2
  if not scores.latest.keeps_all_apart() { return 2 }
  if scores.previous?.keeps_all_apart() == true { 0 } else { 1 }
}

pub fn Fitting.is_confirmed(self, own: OwnDial) -> Bool {
  claim result
    == (@scores(own) is some(scores)
      and scores.previous is some(previous)
      and previous.kept_apart() == own.size()
      and scores.latest.kept_apart() == own.size())

  @blocks_needed(own) == 0
}

// The confirmed dial with the most settings, and in a tie the one that she played last.
pub fn Fitting.best_confirmed(self) -> OwnDial? {
  claim if result is some(best) { @is_confirmed(best) }
  claim every own: OwnDial {
    if @is_confirmed(own) {
      result is some(best)
        and own.size() <= best.size()
        and (own.size() < best.size() or @played[own].turn <= @played[best].turn)
    }
  }

  @played_dials().filter(own => @is_confirmed(own)).max_by(own => (own.size(), @played[own].turn))
}

// What a merge would make of the dial, which goes by her latest block on it.
pub fn Fitting.merge_offer(self, own: OwnDial) -> OwnDial? {
  own.merged((try @scores(own)).latest.table)
}

// She may join only the worst mix-up of her latest block on the dial.
pub fn Fitting.join_offer(self, own: OwnDial, pair: MixUp) -> OwnDial? {
  if @scores(own)?.latest.worst_mix_up() == pair { own.joined(pair) } else { none }
}

// She may stretch only a dial that she can hold.
pub fn Fitting.split_offer(self, own: OwnDial, setting: Setting) -> OwnDial? {
  claim if @is_confirmed(own) { result == own.split(setting) } else { result is none }

  if @is_confirmed(own) { own.split(setting) } else { none }
}

// She's never told that she can hold a dial if she misnamed one of its settings twice in either of
// her last two blocks on it.
pub proof fn confirmed_means_named(fitting: Fitting, own: OwnDial, setting: Setting) {
  require fitting.is_confirmed(own) and setting <= own.size()

  claim fitting.scores(own) is some(scores)
    and scores.previous is some(previous)
    and every block in [previous, scores.latest] {
      block.dial == own.dial() and block.table.cell(setting, setting) >= 3
    }

  // Both blocks kept all apart, and each of their rows has four calls.
  if fitting.scores(own) is some(scores) and scores.previous is some(previous) {
    all_apart_means_named(previous.table, setting)
    all_apart_means_named(scores.latest.table, setting)
  }
}
