// Presses and drags that begin on a card.
import test_tabs { BrowserTab, css, open_tab }
import ./gestures { click_and_slip, drag, on_screen, pixels_of, point_at, scroll_to_bottom, start_drag }
import ./player { is_chosen, notice_of, open_lockers, press_keys, standing_of }

with test_tabs

fn scrolled_to_a_notice(width: Int, height: Int, keys: Str) -> BrowserTab {
  tab = open_tab("/puzzles/1")
  tab.resize(width, height)
  tab.click("Trace what's left")
  press_keys(tab, keys)
  scroll_to_bottom(tab)
  expect notice_of(tab) != ""
  tab
}

test "in a short window, a click on a card that slips only chooses its stencil" {
  (width, height) = each((1366, 620), (1280, 600))
  tab = scrolled_to_a_notice(width, height, "up n up p left")
  before = open_lockers(tab)
  click_and_slip(tab, :card("Ada"))
  expect standing_of(tab) == "1 stencil to lay · 36 doors to flip"
  expect is_chosen(tab, "Ada") and open_lockers(tab) == before
}

test "in a short window, a click on the chosen card that slips turns its stencil once" {
  tab = scrolled_to_a_notice(1366, 620, "r up shift+left")
  click_and_slip(tab, :card("Ada"))
  expect standing_of(tab) == "2 stencils to lay · 32 doors to flip"
  by_key = open_tab("/puzzles/1", browser: "by key")
  press_keys(by_key, "r up r")
  expect open_lockers(tab) == open_lockers(by_key)
}

test "a swipe or a drag from a laid stencil's card that misses the wall only chooses it" {
  tab = open_tab("/puzzles/24")
  tab.resize(390, 664)
  press_keys(tab, "up n")
  (laid, card) = (open_lockers(tab), on_screen(tab, :card("Ada")))
  if each("finger", "mouse") == "finger" {
    (x, y) = pixels_of(tab, card)
    tab.finger_down(css("html"), x, y)
    tab.finger_move(css("html"), x, y - 40.0)
    tab.finger_up()
  } else {
    drag(tab, card, on_screen(tab, card, down: -40.0))
  }

  expect standing_of(tab) == "7 stencils to lay · 55 doors to flip"
  expect open_lockers(tab) == laid and is_chosen(tab, "Ada")
  tab.click("Undo")
  expect open_lockers(tab) == [] and tab.is_disabled("Undo")
  tab.click("Redo")
  expect open_lockers(tab) == laid
  drag(tab, :locker(56), card)
  expect open_lockers(tab) == [] and tab.count(css(".holder.away")) == 0
}

test "a drag from a card that turns, crosses the wall and leaves it is no step, and keeps Redo" {
  tab = open_tab("/puzzles/1")
  press_keys(tab, "up right ctrl+z n")
  (laid, card) = (open_lockers(tab), on_screen(tab, :card("Ada")))
  start_drag(tab, card, :locker(56))
  tab.press("r")
  expect open_lockers(tab) != laid and tab.count(css(".carried.landed")) == 1
  point_at(tab, card)
  expect open_lockers(tab) == laid and tab.count(css(".carried:not(.landed)")) == 1
  tab.pointer_up()
  expect open_lockers(tab) == laid and is_chosen(tab, "Ada") and tab.is_enabled("Redo")
}

test "a drag from a laid stencil's card that reaches the wall moves it there" {
  tab = open_tab("/puzzles/1")
  press_keys(tab, "n n up n")
  drag(tab, :card("Cleo"), :locker(91))
  expect open_lockers(tab) == [81, 82, 91, 92]
}
