// A shift is all that's saved: how the warm-up and each round's latest block went, and her own
// dials, with the one that she's on.
import json { Json }
import ./block { Block }
import ./dial { Dial, Setting, most_settings }
import ./fitting { Fitting, Origin }
import ./mix_up { MixUp }
import ./outcome { Outcome }
import ./own_dial { OwnDial }
import ./pairs { PairsRight }
import ./proposal { Proposal, propose }
import ./round { Round }
import ./verdict { Comparison, Score }

// A change of dial that she asks for. A merge, a join or a split names what she was looking at,
// since another tab may have moved her on.
pub type Refit = merge(OwnDial) | join(OwnDial, MixUp) | split(OwnDial, Setting) | pick(OwnDial)

pub type Shift {
  pub readonly pairs_right: PairsRight? = none,
  // Her own dials' blocks are in `fitting`. Only an earlier page's save has one here.
  outcomes: Map<Round, Outcome>,
  // For each cue that she has played, how many she'd named on the nine when its block finished.
  plain_scores: Map<Round, Score> = Map(),
  pub readonly fitting: Fitting = Fitting(),
}
  claim if @outcomes.get(:nine) is some(full) { full.dial.size() == most_settings }
  // No change leaves a score beside a dial that it wasn't earned on. This isn't a claim on the
  // value itself, since then a new way to propose a dial would make every saved shift unreadable.
  claim every method {
    if old @has_no_stale_score() { @has_no_stale_score() }
  }
  // Only a block can change a cue's figures, and `record` says which.
  claim every method except [record] {
    every round: Round { @comparison(round) == old @comparison(round) }
  }
  // Only a block can change the scores on one of her own dials, and `record` says which.
  claim every method except [record] {
    every own: OwnDial { @fitting.scores(own) == old @fitting.scores(own) }
  }
  // Her dial changes only when she asks, or when a block on the nine changes the proposal.
  claim every method except [record, refit] { @current_dial() == old @current_dial() }

pub Shift is Json

// Every score is on the dial that its round has now.
spec fn Shift.has_no_stale_score(self) -> Bool {
  every round: Round {
    if @outcome(round) is some(outcome) { @dial_for(round) == outcome.dial }
  }
}

pub fn Shift.new() -> Shift {
  claim result.has_no_stale_score()
  claim every own: OwnDial { result.fitting.scores(own) is none }

  Shift { outcomes: Map() }
}

// Returns none if the text isn't a saved shift. An earlier page may have proposed another dial for
// the same table, kept just one block on her own dial, and didn't save a cue's plain score.
pub fn Shift.from_saved(text: Str) -> Shift? {
  claim (result is none) == (json.try_decode<Shift>(text) is none)

  // The other rounds are as they were saved, and so is her choice of dial.
  claim if json.try_decode<Shift>(text) is some(saved) and result is some(shift) {
    shift.pairs_right == saved.pairs_right
      and shift.current_dial() == saved.current_dial()
      and every round: Round {
        round == :own or shift.outcome(round) == saved.outcome(round)
      }
  }

  // Each of her dials keeps its scores. An earlier page's block is her first on the proposal, if
  // that's the dial that it was played on, and otherwise it's dropped.
  claim if json.try_decode<Shift>(text) is some(saved) and result is some(shift) {
    every own: OwnDial {
      if saved.outcomes.get(:own) is some(first)
          and saved.proposed_dial() == own
          and first.dial == own.dial()
          and saved.fitting.scores(own) is none {
        shift.fitting.scores(own) is some(scores)
          and scores.previous is none
          and scores.latest == first
      } else {
        shift.fitting.scores(own) == saved.fitting.scores(own)
      }
    }
  }

  // Whatever the text says, a score on her own dial is on the one that she has now.
  claim if result is some(shift) and shift.outcome(:own) is some(own) {
    shift.dial_for(:own) == own.dial
  }

  // A cue keeps its saved figures. If it has none, it's judged against the nine in that save.
  claim if json.try_decode<Shift>(text) is some(saved) and result is some(shift) {
    every round: Round {
      if saved.comparison(round) is some(figures) {
        shift.comparison(round) == figures
      } else if round.cue is not none and saved.outcome(round) is not none {
        shift.comparison(round)?.plain == saved.outcome(:nine)?.table.right()
      }
    }
  }

  var shift = try json.try_decode<Shift>(text)
  if shift.outcomes.swap_remove(:own) is some(first)
      and shift.proposed_dial() is some(own)
      and first.dial == own.dial()
      and shift.fitting.scores(own) is none {
    shift.fitting.record(own, first)
  }

  plain = shift.outcome(:nine)?.table.right() else return shift
  for round in Round.all {
    if round.cue is not none and shift.outcomes.has(round) and not shift.plain_scores.has(round) {
      shift.plain_scores[round] = plain
    }
  }

  shift
}

// The round's latest block. For her own dial, that's the latest on the current one.
pub fn Shift.outcome(self, round: Round) -> Outcome? {
  if round == :own { @fitting.scores(try @current_dial())?.latest } else { @outcomes.get(round) }
}

// This is none unless the round has a cue, and she has played it.
pub fn Shift.comparison(self, round: Round) -> Comparison? {
  claim if result is some(figures) { figures.cued == @outcome(round)?.table.right() }

  if round.cue is none { return none }
  Comparison { plain: try @plain_scores.get(round), cued: (try @outcome(round)).table.right() }
}

pub fn Shift.proposal(self) -> Proposal? {
  // It comes from the latest block on the nine with no cue, and from nothing else.
  claim match @outcomes.get(:nine) {
    some(full) => result == propose(full.dial, full.table)
    none => result is none
  }

  full = try @outcomes.get(:nine)
  propose(full.dial, full.table)
}

pub fn Shift.proposed_dial(self) -> OwnDial? {
  claim result?.runs == @proposal()?.groups

  OwnDial((try @proposal()).groups)
}

// This is none until she has played the nine.
pub fn Shift.current_dial(self) -> OwnDial? {
  if @outcomes.has(:nine) and @fitting.chosen is some(own) { own } else { @proposed_dial() }
}

pub fn Shift.is_dial_confirmed(self) -> Bool {
  @current_dial() is some(own) and @fitting.is_confirmed(own)
}

// Her list of dials. Those of one size are in the order of their runs, so that they stay put.
pub fn Shift.listed_dials(self) -> List<OwnDial> {
  claim every own: OwnDial { result.count_of(own) == Int(@is_listed(own)) }
  claim every i in 1..result.size { result[i - 1].size() >= result[i].size() }

  var dials = @fitting.played_dials()
  if @current_dial() is some(own) and not dials.has(own) { dials.push(own) }
  if @proposed_dial() is some(own) and not dials.has(own) { dials.push(own) }
  dials.sort_by(own => own.label())
  dials.sort_by(own => -own.size())
  dials
}

spec fn Shift.is_listed(self, own: OwnDial) -> Bool {
  @fitting.scores(own) is not none or own == @current_dial() or own == @proposed_dial()
}

// The dial that goes on her receipt.
pub fn Shift.printed_dial(self) -> OwnDial? {
  claim if any own: OwnDial { @fitting.is_confirmed(own) } {
    result is not none and result == @fitting.best_confirmed()
  } else {
    result == @current_dial()
  }

  if @fitting.best_confirmed() is some(best) { best } else { @current_dial() }
}

// This is none while the round is locked. Her own dial and the cues both build on the full dial's
// table, so they wait for it.
pub fn Shift.dial_for(self, round: Round) -> Dial? {
  claim (result is none)
    == (round is :own | :stripes | :length | :position and @outcome(:nine) is none)
  claim if result is some(dial) {
    match round {
      :three => dial == Dial.house(3)
      :five => dial == Dial.house(5)
      :seven => dial == Dial.house(7)
      :nine | :stripes | :length | :position => dial == Dial.house(9)
      :own => dial == @current_dial()?.dial()
    }
  }

  size = round.house_size else return @current_dial()?.dial()
  if round.cue is not none and not @outcomes.has(:nine) { return none }
  Dial.house(size)
}

pub fn Shift.record_warm_up(edit self, right: PairsRight) {
  claim identical(self, Shift { ..old self, pairs_right: right })

  @pairs_right = right
}

// Returns false unless the block is finished, and has the dial and the cue that the round has now.
// Another tab can change those while a block is being played.
pub fn Shift.record(edit self, round: Round, block: Block) -> Bool {
  claim result
    == (block.is_finished() and block.cue == round.cue and old @dial_for(round) == block.dial)
  claim if result { @outcome(round) == Outcome.of(block) } else { identical(self, old self) }
  claim @pairs_right == old @pairs_right

  // A block never costs her another round's score.
  claim every other: Round {
    other == round or other == :own or @outcome(other) == old @outcome(other)
  }

  // A block on her own dial becomes the latest of that dial's two. No block, not even one on the
  // nine, changes any other dial's scores.
  claim every own: OwnDial {
    if result and round == :own and own == old @current_dial() {
      @fitting.scores(own)?.latest == Outcome.of(block)
        and @fitting.scores(own)?.previous == (old @fitting.scores(own))?.latest
        and @fitting.is_last_played(own)
    } else {
      @fitting.scores(own) == old @fitting.scores(own)
    }
  }

  // Her dial changes only if the proposal does, and then it's the new proposal.
  claim round == :nine or @proposed_dial() == old @proposed_dial()
  claim if @proposed_dial() == old @proposed_dial() {
    @current_dial() == old @current_dial()
  } else {
    @current_dial() == @proposed_dial()
  }

  // A cue's block is judged against her latest on the nine, and no block changes another's figures.
  claim if result and round.cue is not none {
    old @outcome(:nine) is some(full)
      and @comparison(round) == Comparison { plain: full.table.right(), cued: block.table.right() }
  }

  claim every other: Round {
    other == round or @comparison(other) == old @comparison(other)
  }

  if block.cue != round.cue or @dial_for(round) != block.dial { return false }
  outcome = Outcome.of(block) else return false
  if round == :own {
    @fitting.record(@current_dial() else return false, outcome)
    return true
  }

  proposed_before = @proposed_dial()
  @outcomes[round] = outcome
  if @proposed_dial() is some(own) and own != proposed_before { @fitting.move_to(own, :proposed) }
  if round.cue is not none and @outcome(:nine) is some(full) {
    @plain_scores[round] = full.table.right()
  }

  true
}

// Returns false unless that change is on offer now.
pub fn Shift.refit(edit self, request: Refit) -> Bool {
  claim identical(self, Shift { ..old self, fitting: @fitting })
  claim if not result { identical(self, old self) }
  claim result == (old @offer(request) is not none)
  claim if result { @current_dial() == old @offer(request) }

  (own, origin) = @answer_to(request) else return false
  @fitting.move_to(own, origin)
  true
}

// The dial that a request should lead to.
spec fn Shift.offer(self, request: Refit) -> OwnDial? {
  match request {
    :merge(own) if own == @current_dial() and @outcome(:own) is some(latest) =>
      own.merged(latest.table)
    :join(own, pair) if own == @current_dial() and @outcome(:own)?.worst_mix_up() == pair =>
      own.joined(pair)
    :split(own, setting) if own == @current_dial() and @fitting.is_confirmed(own) =>
      own.split(setting)
    :pick(own) if @outcome(:nine) is not none and @is_listed(own) => own
    else => none
  }
}

fn Shift.answer_to(self, request: Refit) -> (OwnDial, Origin)? {
  match request {
    :merge(own) if own == @current_dial() => {
      has_one_box = @outcome(:own)?.kept_apart() == 1
      (try @fitting.merge_offer(own), if has_one_box { Origin.halved } else { Origin.merged })
    }
    :join(own, pair) if own == @current_dial() =>
      (try @fitting.join_offer(own, pair), Origin.joined)
    :split(own, setting) if own == @current_dial() =>
      (try @fitting.split_offer(own, setting), Origin.split(own.runs[setting - 1]))
    :pick(own) if @outcomes.has(:nine) and @listed_dials().has(own) => (own, @fitting.origin(own))
    else => none
  }
}
