// Presses and drags that begin on a card.
import test_tabs { BrowserTab, css, open_tab }
import ./player {
  Spot, card_spot, click_and_slip, drag_straight, locker_spot, is_chosen, notice_of, open_lockers,
  point_at_spot, press_keys, scroll_to_bottom, standing_of,
}

with test_tabs

fn scrolled_to_a_notice(width: Int, height: Int, keys: Str) -> BrowserTab {
  tab = open_tab("/puzzles/1")
  tab.resize(width, height)
  tab.click("Trace what's left")
  press_keys(tab, keys)
  scroll_to_bottom(tab)
  expect notice_of(tab) != ""
  tab
}

test "in a short window, a click on a card that slips only chooses its stencil" {
  (width, height) = each((1366, 620), (1280, 600))
  tab = scrolled_to_a_notice(width, height, "up n up p left")
  before = open_lockers(tab)
  click_and_slip(tab, card_spot(tab, "Ada"))
  expect standing_of(tab) == "1 stencil to lay · 36 doors to flip"
  expect is_chosen(tab, "Ada") and open_lockers(tab) == before
}

test "in a short window, a click on the chosen card that slips turns its stencil once" {
  tab = scrolled_to_a_notice(1366, 620, "r up shift+left")
  click_and_slip(tab, card_spot(tab, "Ada"))
  expect standing_of(tab) == "2 stencils to lay · 32 doors to flip"
  by_key = open_tab("/puzzles/1", browser: "by key")
  press_keys(by_key, "r up r")
  expect open_lockers(tab) == open_lockers(by_key)
}

test "a swipe or a drag from a laid stencil's card that misses the wall only chooses it" {
  tab = open_tab("/puzzles/24")
  tab.resize(390, 664)
  press_keys(tab, "up n")
  (laid, card) = (open_lockers(tab), card_spot(tab, "Ada"))
  if each("finger", "mouse") == "finger" {
    tab.finger_down(css("html"), card.x, card.y)
    tab.finger_move(css("html"), card.x, card.y - 40.0)
    tab.finger_up()
  } else {
    drag_straight(tab, card, Spot { ..card, y: card.y - 40.0 })
  }

  expect standing_of(tab) == "7 stencils to lay · 55 doors to flip"
  expect open_lockers(tab) == laid and is_chosen(tab, "Ada")
  tab.click("Undo")
  expect open_lockers(tab) == [] and tab.is_disabled("Undo")
  tab.click("Redo")
  expect open_lockers(tab) == laid
  drag_straight(tab, locker_spot(tab, 56), card)
  expect open_lockers(tab) == [] and tab.count(css(".holder.away")) == 0
}

test "a drag from a card that turns, crosses the wall and leaves it is no step, and keeps Redo" {
  tab = open_tab("/puzzles/1")
  press_keys(tab, "up right ctrl+z n")
  (laid, card) = (open_lockers(tab), card_spot(tab, "Ada"))
  point_at_spot(tab, card)
  tab.pointer_down()
  point_at_spot(tab, locker_spot(tab, 56))
  tab.press("r")
  expect open_lockers(tab) != laid and tab.count(css(".carried.landed")) == 1
  point_at_spot(tab, card)
  expect open_lockers(tab) == laid and tab.count(css(".carried:not(.landed)")) == 1
  tab.pointer_up()
  expect open_lockers(tab) == laid and is_chosen(tab, "Ada") and tab.is_enabled("Redo")
}

test "a drag from a laid stencil's card that reaches the wall moves it there" {
  tab = open_tab("/puzzles/1")
  press_keys(tab, "n n up n")
  drag_straight(tab, card_spot(tab, "Cleo"), locker_spot(tab, 91))
  expect open_lockers(tab) == [81, 82, 91, 92]
}
