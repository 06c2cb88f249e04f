import test_tabs { BrowserTab, css, open_tab }
import ./player {
  attempt_of, eye_keys, homemade_keys, homemade_link, poster_mark, press_keys, take_hints, tally_of,
  with_saved_marks,
}

with test_tabs

const check = "Solved with hints"
const star = "Solved without a hint"

fn mark_on(tab: BrowserTab) -> Text? {
  if tab.count(poster_mark) == 0 { none } else { tab.attribute(poster_mark, "aria-label") }
}

test "a homemade puzzle's poster has the best mark so far, and each win tells of its own attempt" {
  tab = open_tab(homemade_link)
  expect mark_on(tab) is none
  take_hints(tab, 2)
  expect mark_on(tab) == check and tab.count(css(".gold")) == 0 and attempt_of(tab) == "With hints"
  tab.click("Play again")
  expect mark_on(tab) == check
  press_keys(tab, homemade_keys)
  expect mark_on(tab) == star and tab.count(css(".gold")) == 1
  expect attempt_of(tab) == "Without a hint"

  tab.click("Play again")
  take_hints(tab, 2)
  expect mark_on(tab) == star and attempt_of(tab) == "With hints"
  tab.visit("{homemade_link}?title=Another")
  expect mark_on(tab) == star
  tab.click("Puzzles")
  expect tally_of(tab) == "0 of 24 solved, 0 without a hint"
}

test "a hint that was undone before a reload leaves a check, on that puzzle alone" {
  tab = open_tab("/puzzles/1")
  take_hints(tab, 1)
  tab.click("Undo")
  tab.reload()
  expect mark_on(tab) is none
  press_keys(tab, eye_keys)
  expect mark_on(tab) == check and attempt_of(tab) == "With hints"
  expect open_tab("/puzzles").name_of(css(".photo[href='/puzzles/1'] .sticker")) == check
  tab.click("Next puzzle")
  expect tab.is_visible("Puzzle 2 of 24") and mark_on(tab) is none
}

test "a win in one tab puts its mark on the other's poster" {
  (first, second) = (open_tab(homemade_link), open_tab(homemade_link))
  press_keys(first, homemade_keys)
  expect mark_on(second) == star

  // The next attempt's hint doesn't change what the first tab says of its win.
  take_hints(second, 1)
  expect attempt_of(first) == "Without a hint"
}

test "marks that were already saved show on their posters" {
  tab = with_saved_marks()
  tab.visit("/puzzles/1")
  expect mark_on(tab) == check
  tab.visit(homemade_link)
  expect mark_on(tab) == star
}
