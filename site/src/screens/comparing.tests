import test_tabs { css, open_tab, wait }
import ../apprentice { play_warm_up, slices_on_paper, thicker_letter }

with test_tabs

test "the page opens on two neighbors that differ only in thickness" {
  tab = open_tab("/")
  [left, right] = slices_on_paper(tab) else panic("there should be two slices")
  expect left.across < right.across and tab.texts(css(".numeral")) == ["A", "B"]
  expect left.thickness + right.thickness == 34 + 40
  expect left.length == right.length and left.stripes == right.stripes
}

test "a pair is answered by its button, its key or the slice itself, and only once" {
  tab = open_tab("/")
  first = thicker_letter(tab)
  tab.click("{first} is thicker")
  tab.press("a")
  expect tab.is_visible("Yes, it's {first}.") and tab.count(css(".hit, .miss")) == 1

  wait(2s)
  second = thicker_letter(tab)
  tab.click(css(".rasher:nth-of-type({if second == "A" { 2 } else { 1 }})"))
  expect tab.is_visible("No, it's {second}.") and tab.texts(css(".key.right")) == [second]
  expect tab.is_visible("First, the easy part: pair 2 of 8.")
}

test "the warm-up counts the pairs that she got right, and can be played again" {
  tab = open_tab("/")
  play_warm_up(tab, mistakes: 2)
  tab.press("a")
  expect tab.is_visible("You told 6 of 8 pairs apart")

  tab.click("Try again")
  play_warm_up(tab)
  expect tab.is_visible("You told 8 of 8 pairs apart")
  tab.reload()
  expect tab.is_visible("Thin, regular and thick")
}

test "the warm-up's keys do nothing on another screen" {
  tab = open_tab("/")
  tab.click("3 settings")
  tab.press("a")
  tab.click("Warm-up")
  expect tab.count(css(".hit, .miss")) == 0
}
