// Presses and drags that begin on a card.
import test_tabs { BrowserTab, open_tab }
import ./player {
  card_spot, click_and_slip, is_chosen, notice_of, open_lockers, press_keys, scroll_to_bottom,
  standing_of,
}

with test_tabs

fn scrolled_to_a_notice(width: Int, height: Int, keys: Str) -> BrowserTab {
  tab = open_tab("/puzzles/1")
  tab.resize(width, height)
  tab.click("Trace what's left")
  press_keys(tab, keys)
  scroll_to_bottom(tab)
  expect notice_of(tab) != ""
  tab
}

test "in a short window, a click on a card that slips only chooses its stencil" {
  (width, height) = each((1366, 620), (1280, 600))
  tab = scrolled_to_a_notice(width, height, "up n up p left")
  before = open_lockers(tab)
  click_and_slip(tab, card_spot(tab, "Ada"))
  expect standing_of(tab) == "1 stencil to lay · 36 doors to flip"
  expect is_chosen(tab, "Ada") and open_lockers(tab) == before
}

test "in a short window, a click on the chosen card that slips turns its stencil once" {
  tab = scrolled_to_a_notice(1366, 620, "r up shift+left")
  click_and_slip(tab, card_spot(tab, "Ada"))
  expect standing_of(tab) == "2 stencils to lay · 32 doors to flip"
  by_key = open_tab("/puzzles/1", browser: "by key")
  press_keys(by_key, "r up r")
  expect open_lockers(tab) == open_lockers(by_key)
}
