import test_tabs { css, open_tab }
import ./apprentice { slices_on_paper }

test "the lineup draws each setting at its own thickness" with test_tabs {
  tab = open_tab("/")
  expect slices_on_paper(tab).map(slice => slice.thickness) == [16, 22, 28, 34, 40, 46, 52, 58, 64]
  expect tab.texts(css(".numeral")).join("") == "123456789"
}
