import test_tabs { BrowserTab, becomes_true, css, open_tab, wait }
import ./player {
  attempt_of, bars_link, eye, eye_keys, open_lockers, open_with_reduced_motion, press_keys,
  standing_of,
}

with test_tabs

fn after_a_win() -> BrowserTab {
  tab = open_tab("/")
  tab.set_frame_rate(10)
  press_keys(tab, eye_keys)
  tab
}

fn wait_for(tab: BrowserTab, words: Str) {
  expect becomes_true(10s, () => tab.texts(css("#commentary")) == [words])
}

test "the students run past one at a time, and leave the picture in color" {
  tab = after_a_win()
  expect tab.is_visible("Solved!") and open_lockers(tab) == eye()
  for (name, already_open, squares) in [("Ada", 0, 44), ("Ben", 44, 12), ("Cleo", 32, 4)] {
    wait_for(tab, "{name} runs past.")
    expect open_lockers(tab).size == already_open and tab.count(css(".running")) == 1
    expect tab.texts(css(".order [aria-current]")) == [name]
    film = tab.attribute(css(".laid .film"), "d") else ""
    expect film.bytes.count(byte => byte == 'M') == squares
  }

  blue = css(".open .inside[fill='#6cc9ff']")
  expect tab.count(blue) == 0
  wait_for(tab, "Any order makes the same picture.")
  expect open_lockers(tab) == eye() and tab.count(blue) == 4 and tab.count(css(".cheering")) == 3
}

test "a run can be skipped, and another order makes the same picture" {
  tab = after_a_win()
  wait(2s)
  tab.click("Skip the run")
  wait(1s)
  expect open_lockers(tab) == eye()
  tab.click("Run in a new order")
  order = tab.texts(css(".order li"))
  expect order != ["Ada", "Ben", "Cleo"] and order.sorted() == ["Ada", "Ben", "Cleo"]
  for name in order { wait_for(tab, "{name} runs past.") }
  wait_for(tab, "Any order makes the same picture.")
  expect open_lockers(tab) == eye()
}

test "playing again in the middle of the run stops it" {
  tab = after_a_win()
  wait(3s)
  tab.click("Play again")
  wait(3s)
  expect open_lockers(tab) == [] and tab.count(css(".running")) == 0
  press_keys(tab, eye_keys)
  expect tab.is_visible("Skip the run")
}

test "someone who asks for less motion only sees the run if they choose to" {
  tab = open_with_reduced_motion("/")
  press_keys(tab, eye_keys)
  expect tab.is_visible("Run in a new order")
}

test "the run shows the player's own arrangement" {
  // The player lays each bar in the other's place.
  tab = open_tab(bars_link)
  tab.set_frame_rate(10)
  press_keys(tab, "r up up up up n r up up up up left")
  wait_for(tab, "Ben runs past.")
  expect open_lockers(tab) == [2, 3, 4]
}

test "a link with one stencil can be won, and its student runs alone" {
  tab = open_tab("/shared/1-00000c1070c10000000000000")
  expect standing_of(tab) == "1 stencil to lay · 9 doors to flip"
  press_keys(tab, "n up")
  expect attempt_of(tab) == "Without a hint"
  tab.click("Skip the run")
  tab.click("Run in a new order")
  expect tab.texts(css(".order li")) == ["Ada"]
  tab.click("Skip the run")
  expect open_lockers(tab) == [23, 24, 25, 33, 34, 35, 43, 44, 45]
}
