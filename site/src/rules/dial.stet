// A slicer's dial: numbered settings, each with its own thickness.
import json { Json }

// There is a digit key for each setting.
pub const most_settings = 9

pub const thinnest = 16
pub const thickest = 64

// A thickness is in tenths of a millimeter.
pub type Thickness = Int where thinnest <= it <= thickest

// Settings are numbered from 1, as they are on the dial.
pub type Setting = Int where 1 <= it <= most_settings
pub type DialSize = Int where 2 <= it <= most_settings

// A higher number always cuts a thicker slice.
pub type Dial { pub readonly thicknesses: List<Thickness> }
  where 2 <= thicknesses.size <= most_settings
  claim is_rising(@thicknesses)

pub Dial is Json

pub fn is_rising(thicknesses: [Thickness]) -> Bool {
  every later in 0..thicknesses.size {
    every earlier in 0..later { thicknesses[earlier] < thicknesses[later] }
  }
}

pub fn Dial.new(take thicknesses: List<Thickness>) -> Dial {
  proved require 2 <= thicknesses.size <= most_settings and is_rising(thicknesses)

  Dial { thicknesses }
}

// The shop's own dials all cover the same range in even steps, so more settings means finer steps.
pub fn Dial.house(size: DialSize) -> Dial {
  claim result.size() == size
  claim result.thickness(1) == thinnest and result.thickness(size) == thickest

  // Its steps differ by no more than the rounding to a tenth of a millimeter.
  claim every setting in 2..=size {
    0
      <= result.thickness(setting)
        - result.thickness(setting - 1)
        - (thickest - thinnest) / (size - 1)
      <= 1
  }

  Dial { thicknesses: List.filled_by(size, i => thinnest + i * (thickest - thinnest) / (size - 1)) }
}

// The dial that the shop really uses. Her own dials and the cues all build on it.
pub const full_dial = Dial.house(most_settings)

pub fn Dial.size(self) -> DialSize { @thicknesses.size }

pub fn Dial.thickness(self, setting: Setting) -> Thickness {
  require setting <= @size()

  @thicknesses[setting - 1]
}

pub fn millimeters(thickness: Thickness) -> Text { "{thickness / 10}.{thickness % 10} mm" }

expect Dial.house(3).thicknesses == [16, 40, 64]
expect Dial.house(7).thicknesses == [16, 24, 32, 40, 48, 56, 64]
expect Dial.house(9).thicknesses == [16, 22, 28, 34, 40, 46, 52, 58, 64]
expect full_dial == Dial.house(9)
expect millimeters(46) == "4.6 mm"
