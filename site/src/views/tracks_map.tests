import test_tabs { BrowserTab, css, open_tab }

with test_tabs

// The numbers of the notes whose step has a match for the selector.
fn steps_with(tab: BrowserTab, selector: Str) -> List<Int> {
  List
    .filled_by(32, at => at + 1)
    .filter(note => tab.count(css(".step[data-to='{note}'] {selector}")) > 0)
}

test "each edition's fingers are on its own track, and those they share are drawn once" {
  tab = open_tab("/")
  expect tab.texts(css("#phrase-1 .station.from-a")).join("") == "545312345"
  expect tab.texts(css("#phrase-1 .station.from-b")).join("") == "413531234"
  expect tab.texts(css("#phrase-1 .station.from-both")).join("") == "1231111"
}

test "what's hard is marked on the edition that asks for it" {
  tab = open_tab("/")
  expect steps_with(tab, ".from-a .beyond") == [9]
  expect steps_with(tab, ".from-b .beyond") == [7]
  expect steps_with(tab, ".from-a .stretch") == [13]
  expect steps_with(tab, ".from-b .stretch") == [2]
  expect steps_with(tab, ".from-b .crossing") == [5, 11, 27, 28]
  expect tab.count(css(".station .black_key")) == 1
  expect tab.count(css("#phrase-2 .station.from-a .black_key")) == 1
}

test "the highlight follows the combined fingering from one track to the other" {
  tab = open_tab("/")

  // Each path ends at its note's track: 0 for A, 23 where the two meet, and 46 for B.
  for (note, height) in [(2, 23), (5, 0), (6, 0), (8, 23), (9, 46), (14, 46)] {
    path = tab.attribute(css("#phrase-1 .route:nth-of-type({note - 1})"), "d") else panic("no path")
    expect path.cut_last(' ').1?.to_float() == F64(height)
  }
}

test "crossovers are drawn only where the hand can make them" {
  tab = open_tab("/")
  expect steps_with(tab, ".to-a.smooth") == [13]
  expect steps_with(tab, ".to-b.smooth") == []
  expect steps_with(tab, ".to-b.effortful") == [18, 22, 24, 25, 26, 31]
}

test "a crossover to A runs from B's track up to A's" {
  tab = open_tab("/")
  path = tab.attribute(css(".step[data-to='13'] .to-a"), "d") else panic("no path")
  expect path.cut('C').0.cut(' ').1?.to_float() == 46.0 and path.cut_last(' ').1?.to_float() == 0.0
}

test "the marks above the staff are those of the combined fingering" {
  tab = open_tab("/")
  expect tab.count(css("#phrase-2 .system > .crossing")) == 2
    and tab.count(css(".system > .black_key")) == 0
  tab.click("Note 27: A’s finger 1")
  expect tab.count(css("#phrase-2 .system > .crossing")) == 0
    and tab.count(css(".system > .black_key")) == 1
}
