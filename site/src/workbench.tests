// The workshop's steps: Undo and Redo, and then Clear and Bring it back.
import json
import test_tabs { open_tab }
import ./gestures { drag, point_at, start_drag, wall }
import ./maker { block, cut_into, offered, staircase, with_a_staircase, with_the_block }
import ./player { open_lockers, press_keys }

with test_tabs

test "each cut is a step to undo and to redo, and the title isn't" {
  tab = with_the_block()
  (first, second) = (cut_into(tab, 3), cut_into(tab, 3))
  expect first != second and tab.is_disabled("Redo")
  tab.type("Title", "Bench")
  tab.click("Undo")
  expect offered(tab) == first and open_lockers(tab) == block() and tab.value("Title") == "Bench"
  tab.click("Undo")
  expect offered(tab) is none and open_lockers(tab) == block()
  tab.click("Undo")
  expect open_lockers(tab) == block()[..18]
  for _ in 0..3 { tab.click("Redo") }
  expect offered(tab) == second and tab.is_disabled("Redo") and tab.value("Title") == "Bench"
}

test "a cut comes back with its own number of stencils, and a new step empties Redo" {
  tab = with_the_block()
  (three, five) = (cut_into(tab, 3), cut_into(tab, 5))
  tab.click("Undo")
  expect tab.value("Stencils") == "3" and offered(tab) == three
  tab.click("Redo")
  expect tab.value("Stencils") == "5" and offered(tab) == five
  tab.click("Undo")
  tab.press_in(wall, "space")
  expect open_lockers(tab) == [1] + block() and tab.is_disabled("Redo") and offered(tab) is none
  tab.click("Undo")
  expect offered(tab) == three
}

test "undoing a cut brings back one that was made for an earlier drawing" {
  tab = with_a_staircase()
  earlier = cut_into(tab, 2)
  tab.press_in(wall, "space")
  cut_into(tab, 3)
  tab.click("Undo")
  expect open_lockers(tab) == staircase + [45] and tab.value("Stencils") == "2"
  expect offered(tab) is none
  tab.click("Undo")
  expect offered(tab) == earlier
}

test "the slider and the title keep Redo, and only a cut's step moves the slider" {
  tab = with_a_staircase()
  first = cut_into(tab, 2)
  tab.click("Clear")
  tab.type("Stencils", "5")
  for button in ["Undo", "Undo", "Undo", "Redo"] {
    tab.click(button)
    tab.type("Title", button)
    expect tab.value("Stencils") == "5"
  }

  tab.type("Stencils", "4")
  tab.click("Redo")
  expect tab.value("Stencils") == "2" and offered(tab) == first
}

test "a cut that finds the same stencils isn't a step" {
  // These two bars are far apart, so there are few good ways to cut them.
  bars = Project { picture: "7{"0".repeat(23)}e" }
  tab = open_tab("/make")
  tab.store(:local, "project", json.encode(bars))
  var changes = List<Text>()
  for _ in 0..6 {
    link = cut_into(tab, 2)
    if link != changes.last() { changes.push(link) }
  }

  expect changes.size < 6
  for link in reverse changes {
    expect offered(tab) == link
    tab.click("Undo")
  }

  expect offered(tab) is none and tab.is_disabled("Undo")
}

test "the rest of a stroke is a new step, if Undo is pressed in the middle of it" {
  tab = with_a_staircase()
  start_drag(tab, :locker(98), :locker(99))
  tab.press_in("Undo", "enter")
  point_at(tab, :locker(100))
  tab.pointer_up()
  expect open_lockers(tab) == staircase + [99, 100] and tab.is_disabled("Redo")
  tab.click("Undo")
  expect open_lockers(tab) == staircase
}

test "Undo goes back a thousand steps, and no further" {
  set_time_limit(5m)

  tab = open_tab("/make")
  tab.focus(wall)
  press_keys(tab, "space right " + "space ".repeat(1000) + "ctrl+z ".repeat(999))
  expect open_lockers(tab) == [1, 2]
  tab.click("Undo")
  expect open_lockers(tab) == [1] and tab.is_disabled("Undo")
}

test "a cleared drawing comes back with its cut, even after a reload" {
  tab = with_the_block()
  link = cut_into(tab, 3)
  tab.click("Clear")
  tab.type("Stencils", "5")
  tab.click("Puzzles")
  tab.reload()
  tab.click("Make one")
  expect not tab.is_visible("Clear")
  tab.click("Bring it back")
  expect open_lockers(tab) == block() and tab.value("Stencils") == "3" and offered(tab) == link
  expect tab.is_enabled("Clear") and not tab.is_visible("Bring it back")
  tab.click("Undo")
  expect open_lockers(tab) == [] and tab.is_enabled("Bring it back") and tab.is_disabled("Undo")
  tab.type("Stencils", "5")
  tab.click("Redo")
  expect open_lockers(tab) == block() and offered(tab) == link

  stranger = open_tab("/make", browser: "stranger")
  expect not stranger.is_visible("Bring it back") and stranger.is_disabled("Clear")
}

test "Bring it back leaves out a cut that wasn't offered" {
  tab = with_a_staircase()
  cut_into(tab, 2)
  tab.type("Stencils", "4")
  tab.click("Clear")
  tab.click("Bring it back")
  expect open_lockers(tab) == staircase and tab.value("Stencils") == "4" and offered(tab) is none
}

test "a cleared cut outlasts a later one, which Undo then gives back" {
  tab = with_a_staircase()
  first = cut_into(tab, 2)
  tab.click("Clear")

  // The same stroke opens the top row, and then shuts it.
  var later = ""
  for opens in [true, false] {
    drag(tab, :locker(1), :locker(10))
    if opens { later = cut_into(tab, 3) }
  }

  tab.click("Bring it back")
  expect open_lockers(tab) == staircase and offered(tab) == first
  for _ in 0..2 { tab.click("Undo") }
  expect offered(tab) == later
}

test "the last drawing that was cleared is kept through Undo, and Redo clears one again" {
  tab = with_a_staircase()
  tab.click("Clear")
  tab.press_in(wall, "space")
  tab.click("Clear")
  for _ in 0..2 { tab.click("Undo") }
  redoes = each(false, true)
  if redoes {
    tab.click("Undo")
    tab.click("Redo")
  }

  tab.reload()
  tab.click("Bring it back")
  expect open_lockers(tab) == if redoes { staircase } else { [45] }
}
