// Helpers for page tests. They know only what's drawn, as a person would.
import test_tabs { BrowserTab, css }

// A slice as it's measured from the drawing. Its thickness is in tenths of a millimeter.
pub data Seen { thickness: Int, length: Int, across: Int, stripes: Int }

pub fn slices_on_paper(tab: BrowserTab) -> List<Seen> {
  List.filled_by(tab.count(css(".rasher")), i => measure(tab, ".rasher:nth-of-type({i + 1})"))
}

fn measure(tab: BrowserTab, rasher: Str) -> Seen {
  outline = numbers_in(tab.attribute(css("{rasher} .meat"), "points") else "")
  place = numbers_in(tab.attribute(css(rasher), "transform") else "")

  // The outline starts at the top left corner, and ends at the top right.
  Seen {
    thickness: whole((outline[outline.size - 2] - outline[0]) / 0.9),
    length: whole(outline[outline.size / 2 - 1] - outline[1]),
    across: whole(place[0]),
    stripes: tab.count(css("{rasher} .fat")),
  }
}

pub fn numbers_in(text: Str) -> List<F64> {
  spaced = text.replace(",", " ").replace("(", " ").replace(")", " ")
  spaced.words().list().filter_map(word => word.to_float())
}

fn whole(number: F64) -> Int { number.round().to_int() else panic("it's not a number") }
