// Cutting a drawing, and sharing its link. Strokes are in easel.tests, steps in workbench.tests,
// and the rest of the workshop in the workshop_*.tests files.
import test_tabs { css, open_tab, wait }
import ./gestures { click_and_slip, drag, on_screen, scroll_to_bottom, wall }
import ./maker { cut_into, offered, saved_project, staircase, with_a_staircase }
import ./player { dotted_lockers, lockers_from, open_lockers, press_keys, standing_of, take_hints }

with test_tabs

test "a drawing becomes a link that a friend can play and win" {
  tab = with_a_staircase()
  expect standing_of(tab) == "Open at least 1 more door for 3 stencils."
  expect tab.is_disabled("Cut into stencils")
  tab.type("Title", "Up & down?")
  cut_into(tab, 2)
  tab.click("Copy the link")
  difficulty = tab.texts(css(".difficulty"))
  tab.click("Play it")
  link = tab.copied() else ""
  expect link.starts_with("http") and link.ends_with(tab.address())

  friend = open_tab(tab.address(), browser: "friend")
  expect friend.texts(css("h1")) == ["Up & down?"] and dotted_lockers(friend) == staircase
  expect friend.texts(css(".difficulty")) == difficulty
  take_hints(friend, 2)
  expect friend.is_visible("Solved!") and open_lockers(friend) == staircase
}

test "a cut outlasts a reload, but isn't offered for another picture or count" {
  tab = with_a_staircase()
  cut_into(tab, 2)
  tab.reload()
  expect tab.is_visible("Play it")
  tab.click("Clear")
  expect not tab.is_visible("Play it") and open_lockers(tab) == []
  tab.click("Undo")
  expect tab.is_visible("Play it") and open_lockers(tab) == staircase
  tab.type("Stencils", "3")
  expect not tab.is_visible("Play it")
}

test "a cut isn't offered for another picture of the same size" {
  tab = with_a_staircase()
  cut_into(tab, 2)
  expect tab.is_visible("Play it")
  tab.focus(wall)
  press_keys(tab, "space up space")
  expect open_lockers(tab) == [1, 2, 12, 13, 23, 24, 34, 45] and not tab.is_visible("Play it")
}

test "Enter in the title keeps the cut" {
  tab = with_a_staircase()
  cut_into(tab, 2)
  link = tab.attribute("Play it", "href") else ""
  tab.type("Title", "Stairs")
  tab.press("enter")
  wait(1s)
  expect tab.attribute("Play it", "href") == link + "Stairs"
}

test "no key in a field or on the easel replaces a cut, though its button does" {
  tab = with_a_staircase()
  cut_into(tab, 2)
  chosen = saved_project(tab).last_cut
  for target in ["Title", "Stencils", wall] {
    for key in ["enter", "space", "space", "escape", "right", "left", "backspace"] {
      tab.press_in(target, key)
    }

    wait(1s)
    expect saved_project(tab).last_cut == chosen
  }

  tab.press_in("Cut it another way", "enter")
  wait(1s)
  expect saved_project(tab).last_cut != chosen and tab.is_visible("Play it")
}

test "the buttons fit in one row on a small phone, and stay put when Clear gives way" {
  tab = with_a_staircase()
  width = each(320, 401, 1280)
  tab.resize(width, 640)
  buttons = css(".floor button")
  before = tab.bounding_boxes(buttons)
  tab.click("Clear")
  expect tab.is_focused("Bring it back") and tab.bounding_boxes(buttons) == before
  expect before.all(box => box.y == before[0].y and 0.0 <= box.x <= F64(width) - box.width)
  expect not tab.overflows_horizontally(css("html, main, .floor button"))
}

test "the stroke after a cut flips the doors that it was drawn across" {
  (width, height) = each((390, 844), (820, 1100), (960, 900))
  tab = open_tab("/make")
  tab.resize(width, height)
  drag(tab, :locker(21), :locker(30))
  link = cut_into(tab, 3)
  if width == 390 { scroll_to_bottom(tab) }
  drag(tab, on_screen(tab, :locker(82)), :locker(88))
  expect open_lockers(tab) == lockers_from(21, 30) + lockers_from(82, 88)
  tab.click("Undo")
  expect open_lockers(tab) == lockers_from(21, 30) and offered(tab) == link
}

test "after a cut into eight, a click that slips opens one door" {
  tab = open_tab("/make")
  tab.resize(1366, 620)
  for first in [21, 31, 41] { drag(tab, :locker(first), :locker(first + 9)) }
  cut_into(tab, 8)
  click_and_slip(tab, :locker(65))
  expect open_lockers(tab) == lockers_from(21, 50) + [65]
}
