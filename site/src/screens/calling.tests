import test_tabs { BrowserTab, css, open_tab, wait }
import ../apprentice {
  Seen, all_right, five_dial, play_block, setting_on_paper, slices_on_paper, start_block,
  three_dial,
}

with test_tabs

fn in_a_block() -> BrowserTab {
  tab = open_tab("/")
  tab.click("3 settings")
  start_block(tab)
  tab
}

fn tally(tab: BrowserTab) -> Text { tab.texts(css(".tally")).join("") }

test "a block shows each thickness four times, at lengths and places that vary" {
  tab = open_tab("/")
  tab.click("3 settings")
  seen = play_block(tab, three_dial, ["1111", "2222", "3333"])
  expect seen.map(slice => slice.thickness).sorted()
    == [16, 16, 16, 16, 40, 40, 40, 40, 64, 64, 64, 64]

  thin = seen.filter(slice => slice.thickness == 16)
  expect Set.of(thin.map(slice => slice.length)).size > 1
  expect Set.of(thin.map(slice => slice.across)).size > 1
  expect not tab.is_visible("Name that slice")
}

test "each block has a new order and new looks, on a second try and after a reload" {
  tab = open_tab("/")
  tab.click("5 settings")
  var blocks = [play_block(tab, five_dial, all_right)].list()
  tab.click("Try again")
  blocks.push(play_block(tab, five_dial, all_right))
  tab.reload()
  tab.click("5 settings")
  tab.click("Try again")
  blocks.push(play_block(tab, five_dial, all_right))

  expect Set.of(blocks.map(seen => seen.map(slice => slice.thickness))).size == 3
  expect Set.of(blocks.map(seen => seen.map(slice => slice.length))).size == 3
  expect Set.of(blocks.map(seen => seen.map(slice => slice.across))).size == 3
}

test "a block that's stopped isn't dealt again, so peeking at its first slice is no help" {
  tab = in_a_block()
  var firsts = List<Seen>()
  for _ in 0..8 {
    firsts.extend(slices_on_paper(tab))
    tab.click("Stop")
    start_block(tab)
  }

  expect Set.of(firsts.map(slice => slice.thickness)).size > 1
  expect Set.of(firsts.map(slice => (slice.length, slice.across))).size == 8
}

test "the setting is hidden until she calls, and then it's shown with the slice" {
  tab = in_a_block()
  (slice, cut) = (slices_on_paper(tab), setting_on_paper(tab, three_dial))
  expect tab.texts(css(".reading")) == ["?"]
  expect tab.count(css(".needle, .sticker, .dial-number.set, .key.right, .key.lit")) == 0

  wrong = cut % 3 + 1
  tab.click("Call {wrong}")
  expect tab.is_visible("It's setting {cut}, and you called {wrong}.")
  expect tab.texts(css(".key.right")) == ["{cut}"] and tab.texts(css(".key.wrong")) == ["{wrong}"]
  expect tab.texts(css(".reading")) == ["{cut}"] and tab.count(css(".needle")) == 1
  expect tab.texts(css(".sticker.wrong")) == ["{cut}"]
  expect slices_on_paper(tab) == slice and tally(tab) == "Slice 1 of 12 · 0 right"

  wait(2s)
  next = setting_on_paper(tab, three_dial)
  tab.click("Call {next}")
  expect tab.is_visible("Yes, it's setting {next}.") and tally(tab) == "Slice 2 of 12 · 1 right"
  expect tab.count(css(".miss:first-child")) == 1 and tab.count(css(".hit")) == 1
}

test "the paper is bare between slices, and a call made then doesn't count" {
  tab = in_a_block()
  tab.press("{setting_on_paper(tab, three_dial)}")
  wait(800ms)
  expect slices_on_paper(tab).is_empty()
  tab.press("1")
  wait(1m)
  expect tally(tab) == "Slice 2 of 12 · 1 right" and tab.is_visible("Which setting cut this?")
}

// How long the paper goes on showing this many slices, to within 50 ms, and up to 3 seconds.
fn time_showing(tab: BrowserTab, slices: Int) -> Duration {
  var time = 0ms
  while tab.count(css(".rasher")) == slices and time < 3s {
    wait(50ms)
    time += 50ms
  }

  time
}

test "after every call, right or wrong, the paper is bare for long enough to forget" {
  tab = in_a_block()
  for turn in 0..11 {
    cut = setting_on_paper(tab, three_dial)
    tab.press("{if turn % 2 == 0 { cut } else { cut % 3 + 1 }}")
    expect 550ms <= time_showing(tab, 1) <= 1450ms
    expect tab.count(css(".rasher, .sticker, .needle")) == 0
    expect 350ms <= time_showing(tab, 0) <= 450ms
  }

  expect time_showing(tab, 1) == 3s and tally(tab) == "Slice 12 of 12 · 6 right"
}

test "no words give a waiting slice away, and the table stays hidden until the block is over" {
  tab = in_a_block()
  first_screen = tab.screen().replace(tally(tab), "")
  for _ in 0..12 {
    expect tab.screen().replace(tally(tab), "") == first_screen
    expect tab.name_of(css(".paper")) == "One slice to name"
    expect tab.count(css(".matrix, .needle, .sticker, .set, .key.right, .key.lit")) == 0
    tab.press("1")
    wait(2s)
  }

  expect tab.count(css(".matrix")) == 1
}

test "a double click, a held key and a number that's off the dial don't add answers" {
  tab = in_a_block()
  tab.press("4")
  expect tab.count(css(".hit, .miss")) == 0

  tab.double_click("Call 2")
  wait(2s)
  expect tab.count(css(".hit, .miss")) == 1

  tab.key_down("2")
  wait(2s)
  tab.key_repeat("2")
  expect tab.count(css(".hit, .miss")) == 2
}

test "stopping asks first, and the next block starts afresh" {
  tab = in_a_block()
  expect tab.is_disabled("5 settings")
  tab.press("1")
  tab.press("escape")
  wait(2s)
  tab.press("1")
  tab.click("Keep going")
  expect tab.count(css(".hit, .miss")) == 1

  tab.press("1")
  tab.click("Stop")
  tab.click("Drop the block")
  expect tab.is_enabled("5 settings")
  start_block(tab)
  wait(5s)
  expect tally(tab) == "Slice 1 of 12 · 0 right" and slices_on_paper(tab).size == 1
}

test "a block with no calls in it stops without a question" {
  tab = in_a_block()
  tab.click("Stop")
  expect tab.is_visible("Call 12 slices")
}

test "stopping while the last mark shows asks nothing, and the block is scored" {
  tab = in_a_block()
  for _ in 0..11 {
    tab.press("{setting_on_paper(tab, three_dial)}")
    wait(2s)
  }

  tab.press("{setting_on_paper(tab, three_dial) % 3 + 1}")
  expect tab.count(css(".sticker.wrong")) == 1
  tab.click("Stop")
  expect not tab.is_visible("Stop this block?")
  expect tab.is_visible("You kept all 3 apart")
  expect tab.is_visible("You named 11 of 12 slices exactly.")
}
