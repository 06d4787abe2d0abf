import test_tabs { css, open_tab }
import ./helpers { fingers_in }

with test_tabs

test "the page opens on a passage that takes fingers from both editions" {
  tab = open_tab("/")
  expect tab.texts(css("h1")) == ["Minuet in G"]
  expect fingers_in(tab, 1) == "51234511" + "53123412"
  expect fingers_in(tab, 2) == "4543234321212312"
  expect tab.count(css("#phrase-1 .head")) == 16 and tab.count(css("#phrase-1 .slur")) == 2
}
