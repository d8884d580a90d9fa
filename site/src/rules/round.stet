// The rounds that she can play.
import json { Json }
import ./dial { DialSize }
import ./look { Cue }

// `own` is played on her current dial. The cues are tried on the full dial, so that the only thing
// that differs from `nine` is the cue.
pub table Round | title: Str        | house_size: DialSize? | cue: Cue? {
  three         | "3 settings"      | 3                     | none
  five          | "5 settings"      | 5                     | none
  seven         | "7 settings"      | 7                     | none
  nine          | "9 settings"      | 9                     | none
  own           | "Your own dial"   | none                  | none
  stripes       | "9 with stripes"  | 9                     | :stripes
  length        | "9 with length"   | 9                     | :length
  position      | "9 with position" | 9                     | :position
}

pub Round is Json
