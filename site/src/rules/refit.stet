// Merging, joining, splitting and picking her own dial.
part of shift

// A change of dial that she asks for. A merge, a join or a split names what she was looking at,
// since another tab may have moved her on.
pub type Refit = merge(OwnDial) | join(OwnDial, MixUp) | split(OwnDial, Setting) | pick(OwnDial)

// Returns false unless that change is on offer now.
pub fn Shift.refit(edit self, request: Refit) -> Bool {
  claim identical(self, Shift { ..old self, fitting: @fitting })
  claim if not result { identical(self, old self) }
  claim result == (old @offer(request) is not none)
  claim if result { @current_dial() == old @offer(request) }

  (own, origin) = @answer_to(request) else return false
  @fitting.move_to(own, origin)
  true
}

// The dial that a request should lead to.
spec fn Shift.offer(self, request: Refit) -> OwnDial? {
  match request {
    :merge(own) if own == @current_dial() and @outcome(:own) is some(latest) =>
      own.merged(latest.table)
    :join(own, pair) if own == @current_dial() and @outcome(:own)?.worst_mix_up() == pair =>
      own.joined(pair)
    :split(own, setting) if own == @current_dial() and @fitting.is_confirmed(own) =>
      own.split(setting)
    :pick(own) if @outcome(:nine) is not none and @is_listed(own) => own
    else => none
  }
}

fn Shift.answer_to(self, request: Refit) -> (OwnDial, Origin)? {
  match request {
    :merge(own) if own == @current_dial() => {
      has_one_box = @outcome(:own)?.kept_apart() == 1
      (try @fitting.merge_offer(own), if has_one_box { Origin.halved } else { Origin.merged })
    }
    :join(own, pair) if own == @current_dial() =>
      (try @fitting.join_offer(own, pair), Origin.joined)
    :split(own, setting) if own == @current_dial() =>
      (try @fitting.split_offer(own, setting), Origin.split(own.runs[setting - 1]))
    :pick(own) if @outcomes.has(:nine) and @listed_dials().has(own) => (own, @fitting.origin(own))
    else => none
  }
}
