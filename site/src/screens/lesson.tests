import test_tabs { BrowserTab, css, open_tab }
import ../apprentice { Seen, after_nine, blurred_nine, play_warm_up, slices_on_paper, thicknesses }

with test_tabs

test "the lineup draws each setting at its own thickness, from left to right" {
  tab = open_tab("/")
  tab.click("9 settings")
  lineup = slices_on_paper(tab)
  expect lineup.map(slice => slice.thickness) == [16, 22, 28, 34, 40, 46, 52, 58, 64]
  expect lineup.sorted_by(slice => slice.across) == lineup
  expect tab.texts(css(".numeral")).join("") == "123456789"
}

fn runs_from_thin_to_thick(slices: [Seen]) -> Bool {
  slices.size > 1
    and slices.sorted_by(slice => slice.across) == slices.sorted_by(slice => slice.thickness)
}

test "every lineup announces that it runs from thin to thick, and does" {
  set_time_limit(2m)
  words = "The lineup runs from thin to thick."
  tab = after_nine(blurred_nine)
  tab.click("Try again")
  expect tab.is_visible(words) and runs_from_thin_to_thick(slices_on_paper(tab))
  for name in ["3 settings", "5 settings", "7 settings", "Your dial", "Second cue", "Length"] {
    tab.click(name)
    expect tab.is_visible(words) and runs_from_thin_to_thick(slices_on_paper(tab))
  }

  // With position as the cue, the slices lie in their three places.
  tab.click("Position")
  expect tab.is_visible("Each set of three runs from thin to thick.") and not tab.is_visible(words)
  sets = slices_on_paper(tab).sorted_by(slice => slice.across)
  expect sets.chunks(3).map(set => runs_from_thin_to_thick(set)) == [true, true, true]

  // A single slice lands by chance, so the words go with the lineup.
  tab.click("3 settings")
  tab.click("Cut 2")
  expect not tab.screen().contains("thin to thick")

  tab.click("Warm-up")
  play_warm_up(tab)
  expect tab.is_visible(words) and runs_from_thin_to_thick(slices_on_paper(tab))
}

test "a number cuts that slice alone, by its button or by its key" {
  tab = open_tab("/")
  tab.click("5 settings")
  tab.click("Cut 2")
  expect thicknesses(tab) == [28]
  expect tab.is_visible("This is setting 2, at 2.8 mm.")

  tab.press("4")
  tab.press("6")
  expect thicknesses(tab) == [52]
  expect tab.texts(css(".key.lit")) == ["4"] and tab.texts(css(".reading")) == ["4"]

  expect tab.texts(css(".sticker")) == ["4"]

  // The dial sweeps 250 degrees, and 4 of 5 is a quarter of that past the top.
  expect (tab.attribute(css(".needle"), "style") else "").contains("rotate: 62.5deg")

  tab.click("Show them all")
  expect slices_on_paper(tab).size == 5
}

test "a sample doesn't follow her to another dial" {
  tab = open_tab("/")
  tab.click("3 settings")
  tab.click("Cut 2")
  tab.click("7 settings")
  expect slices_on_paper(tab).size == 7
}

// The features that stay the same when one setting is cut again and again.
fn fixed_features(tab: BrowserTab, setting: Int) -> List<Text> {
  var seen = List<Seen>()
  for _ in 0..12 {
    tab.press("{setting}")
    seen.extend(slices_on_paper(tab))
  }

  features = [
    ("Stripes", seen.map(slice => slice.stripes)),
    ("Length", seen.map(slice => slice.length)),
    ("Position", seen.map(slice => slice.across)),
  ]
  features.filter(((_, values)) => values.min() == values.max()).map(((name, _)) => name)
}

test "a sample's looks change each time that it's cut, apart from the cue that's announced" {
  set_time_limit(2m)
  tab = after_nine(blurred_nine)
  for name in ["Stripes", "Length", "Position"] {
    tab.click("Second cue")
    tab.click(name)
    expect tab.has_text(css(".announcement strong"), name) and fixed_features(tab, 5) == [name]
  }

  // The last cue that she chose doesn't follow her to a lesson that has none.
  for ticket in ["5 settings", "Your dial"] {
    tab.click(ticket)
    expect fixed_features(tab, 5).is_empty()
  }
}

test "a sample with one cue isn't left on the paper under another's announcement" {
  tab = after_nine(blurred_nine)
  tab.click("Second cue")
  tab.press("2")
  expect slices_on_paper(tab).size == 1
  tab.click("Length")
  expect slices_on_paper(tab).size == 9
}
