// Presses and drags that begin on a card.
import test_tabs { css, open_tab }
import ./gestures { drag, on_screen, pixels_of, point_at, start_drag }
import ./player { is_chosen, open_lockers, press_keys, standing_of }

with test_tabs

test "a swipe or a drag from a laid stencil's card that misses the wall only chooses it" {
  tab = open_tab("/puzzles/24")
  tab.resize(390, 664)
  press_keys(tab, "up n")
  (laid, card) = (open_lockers(tab), on_screen(tab, :card("Ada")))
  if each("finger", "mouse") == "finger" {
    (x, y) = pixels_of(tab, card)
    tab.finger_down(css("html"), x, y)
    tab.finger_move(css("html"), x, y - 40.0)
    tab.finger_up()
  } else {
    drag(tab, card, on_screen(tab, card, down: -40.0))
  }

  expect standing_of(tab) == "7 stencils to lay · 55 doors to flip"
  expect open_lockers(tab) == laid and is_chosen(tab, "Ada")
  tab.click("Undo")
  expect open_lockers(tab) == [] and tab.is_disabled("Undo")
  tab.click("Redo")
  expect open_lockers(tab) == laid
  drag(tab, :locker(56), card)
  expect open_lockers(tab) == [] and tab.count(css(".stencil-card.is-laid")) == 0
}

test "a drag from a card that turns, crosses the wall and leaves it is no step, and keeps Redo" {
  tab = open_tab("/puzzles/1")
  press_keys(tab, "up right ctrl+z n")
  (laid, card) = (open_lockers(tab), on_screen(tab, :card("Ada")))
  start_drag(tab, card, :locker(56))
  tab.press("r")
  expect open_lockers(tab) != laid and tab.count(css(".carried.landed")) == 1
  point_at(tab, card)
  expect open_lockers(tab) == laid and tab.count(css(".carried:not(.landed)")) == 1
  tab.pointer_up()
  expect open_lockers(tab) == laid and is_chosen(tab, "Ada") and tab.is_enabled("Redo")
}

test "a drag from a laid stencil's card that reaches the wall moves it there" {
  tab = open_tab("/puzzles/1")
  press_keys(tab, "n n up n")
  drag(tab, :card("Cleo"), :locker(91))
  expect open_lockers(tab) == [81, 82, 91, 92]
}

test "a stencil that's let go half a door past the wall lands on it, but not 0.7 of a door past" {
  tab = open_tab("/puzzles/1")
  is_near = each(true, false)
  drag(tab, :card("Cleo"), :wall(if is_near { 1050.0 } else { 1070.0 }, 500.0))
  expect open_lockers(tab) == if is_near { [49, 50, 59, 60] } else { [] }
  expect tab.is_enabled("Undo") == is_near
}
