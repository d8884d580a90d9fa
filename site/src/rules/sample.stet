// A single slice that's cut on request in a lesson. It follows the same rules as a block's slices,
// or she'd learn a hint that the block doesn't have.
import ./block { Slice }
import ./chance { new_seed }
import ./dial { Dial, Setting }
import ./look { Cue, Look, are_alike_but_for, level_of }

pub type Sample {
  pub readonly dial: Dial,
  cue: Cue?,
  pub readonly setting: Setting,
  pub readonly seed: Int,
}
  claim @setting <= @dial.size()

// This is none if the dial has no such setting.
pub fn Sample.cut(dial: Dial, cue: Cue?, setting: Setting) -> Sample? {
  claim (result is none) == (setting > dial.size())

  // Its seed is a new draw, from all of the seeds.
  claim before Random.below(count) { count >= 1 << 48 }
  claim if result is some(sample) {
    last Random.below returned seed and sample == Sample { dial, cue, setting, seed }
  }

  if setting > dial.size() { return none }
  Sample { dial, cue, setting, seed: new_seed() }
}

pub fn Sample.slice(self) -> Slice {
  claim result.thickness == @dial.thickness(@setting)

  look = Look.by_chance(@seed, 0).with_cue(@cue, @setting)
  Slice { thickness: @dial.thickness(@setting), look }
}

// Swap a sample's dial and setting for any others, and nothing in its look changes but the cue.
pub proof fn samples_never_hint(a: Sample, b: Sample) {
  require a.seed == b.seed and a.cue == b.cue

  claim are_alike_but_for(a.cue, a.slice().look, b.slice().look)
}

// Whatever their seeds, samples rank in the cue's feature as their settings' levels do.
pub proof fn samples_show_their_cue(a: Sample, b: Sample, cue: Cue) {
  require a.cue == cue and b.cue == cue

  claim (a.slice().look.feature(cue) < b.slice().look.feature(cue))
    == (level_of(a.setting) < level_of(b.setting))
}
