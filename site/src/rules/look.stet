// Everything about a slice but its thickness. Lengths and places are in the drawing's units.
import random
import ./dial { Setting }

pub type Stripes = Int where 1 <= it <= 3

// `across` and `down` place the slice's center, from the center of the paper. `ripple` picks how it
// curls and how its fat is marbled.
pub data Look { across: Int, down: Int, length: Int, stripes: Stripes, ripple: Int }

pub type Cue = stripes | length | position

// A cue has three levels, which go round in turn. Neighbors then always differ in their cue, and
// settings that share a level are three steps apart.
pub type Level = Int where 1 <= it <= 3

pub fn level_of(setting: Setting) -> Level {
  claim every other: Setting {
    (result == (other - 1) % 3 + 1) == ((setting - other) % 3 == 0)
  }

  (setting - 1) % 3 + 1
}

// This is never told which slice it's for, so what it returns can't hint at a thickness.
pub fn Look.by_chance(seed: Int, turn: Size) -> Look {
  var rng = random.stream(seed, turn)
  Look {
    across: rng.between(-200, 200),
    down: rng.between(-24, 24),
    length: rng.between(220, 330),
    stripes: 1 + rng.below(3),
    ripple: rng.below(1000),
  }
}

// Ties one feature to the setting, and leaves the others as they were.
pub fn Look.with_cue(self, cue: Cue?, setting: Setting) -> Look {
  level = level_of(setting)
  match cue {
    none => self
    some(:stripes) => Look { ..self, stripes: level }
    some(:length) => Look { ..self, length: 30 + 100 * level }
    some(:position) => Look { ..self, across: 240 * (level - 2) }
  }
}

pub spec fn Look.feature(self, cue: Cue) -> Int {
  match cue {
    :stripes => @stripes
    :length => @length
    :position => @across
  }
}

// This compares whole looks, so it also covers a feature that's added later.
pub spec fn are_alike_but_for(cue: Cue?, a: Look, b: Look) -> Bool {
  match cue {
    none => a == b
    some(:stripes) => a == Look { ..b, stripes: a.stripes }
    some(:length) => a == Look { ..b, length: a.length }
    some(:position) => a == Look { ..b, across: a.across }
  }
}

// An announced cue is worth having: it never looks the same for two neighbors.
pub proof fn cue_separates_neighbors(a: Look, b: Look, setting: Setting, next: Setting) {
  require next == setting + 1

  claim a.with_cue(:stripes, setting).stripes != b.with_cue(:stripes, next).stripes
  claim a.with_cue(:length, setting).length != b.with_cue(:length, next).length
  claim a.with_cue(:position, setting).across != b.with_cue(:position, next).across
}
