// Reads a table of confusions: which two settings did she most often take for each other?
import ./confusions { Confusions }
import ./dial { Setting }

// The two needn't be neighbors.
pub data MixUp { thinner: Setting, thicker: Setting } where thinner < thicker

pub fn MixUp.label(self) -> Text { "{@thinner} and {@thicker}" }

pub fn MixUp.are_neighbors(self) -> Bool { @thicker - @thinner == 1 }

// How many slices of either setting were called by the other's number.
pub fn MixUp.slices(self, table: Confusions) -> Int {
  table.cell(@thinner, @thicker) + table.cell(@thicker, @thinner)
}

// A tie goes to the pair whose numbers add up to more, and then to the one that's closer together.
fn MixUp.rank(self, table: Confusions) -> (Int, Int, Int) {
  (@slices(table), Int(@thinner) + @thicker, @thinner)
}

pub fn worst_in(table: Confusions) -> MixUp {
  var worst = MixUp { thinner: 1, thicker: 2 }
  for thicker in 3..=table.size {
    for thinner in 1..thicker {
      pair = MixUp { thinner, thicker }
      if pair.rank(table) > worst.rank(table) { worst = pair }
    }
  }

  worst
}
