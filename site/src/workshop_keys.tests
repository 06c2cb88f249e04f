// The workshop's keys for Undo and Redo, and what they leave to Title.
import test_tabs { css, open_tab }
import ./gestures { drag, wall }
import ./maker { cut_into, offered, saved_project, staircase, with_a_staircase }
import ./player { lockers_from, open_lockers, press_keys }

with test_tabs

test "Ctrl+Z and Ctrl+Shift+Z go through strokes and cuts, and leave the title" {
  tab = open_tab("/make")
  tab.type("Title", "cat")
  drag(tab, :locker(11), :locker(20))
  row = lockers_from(11, 20)
  for key in ["ctrl+z", "ctrl+z", "ctrl+shift+z"] {
    tab.press(key)
    expect tab.value("Title") == "cat"
    expect open_lockers(tab) == if key == "ctrl+z" { [] } else { row }
  }

  cut_into(tab, 3)
  tab.press("ctrl+z")
  expect open_lockers(tab) == row and offered(tab) is none and tab.value("Title") == "cat"
  tab.reload()
  expect tab.value("Title") == "cat"
}

test "in Title, Ctrl+Z and Ctrl+Shift+Z only edit its text" {
  tab = open_tab("/make")
  drag(tab, :locker(11), :locker(20))
  tab.type("Title", "cat")
  press_keys(tab, "ctrl+z ctrl+z ctrl+z")
  expect open_lockers(tab) == lockers_from(11, 20) and saved_project(tab).title == ""
  tab.click("Undo")
  expect open_lockers(tab) == []
  tab.focus("Title")
  press_keys(tab, "ctrl+shift+z ctrl+shift+z ctrl+shift+z")
  expect open_lockers(tab) == [] and saved_project(tab).title == "cat"
}

test "wherever else the focus is, the keys are Undo and Redo, and none changes the title" {
  set_time_limit(120s)

  tab = open_tab("/make")
  drag(tab, :locker(11), :locker(20))
  link = cut_into(tab, 3)

  // This leaves the browser some typing of its own to undo, and some to redo.
  tab.type("Title", "cat")
  press_keys(tab, "home s ctrl+z")
  in_header: List<Text> = ["Open, Shut, Open", "Puzzles", "Make one", "Sound"]
  settings: List<Text> = ["Stencils", "Cut it another way"]
  others: List<Text> = [wall, "Copy the link", "Play it", "Undo", "Clear", "nowhere"]
  for place in in_header + settings + others {
    if place == "nowhere" { tab.click(css("h1")) } else { tab.focus(place) }

    // There are two steps, so each key is pressed once more than it has work for.
    for (key, steps_left) in [
      ("ctrl+y", 2), ("ctrl+z", 1), ("ctrl+z", 0), ("ctrl+z", 0),
      ("ctrl+shift+z", 1), ("ctrl+shift+z", 2), ("ctrl+shift+z", 2),
    ] {
      tab.press(key)
      expect (place, key, tab.value("Title")) == (place, key, "cat")
      expect open_lockers(tab) == if steps_left == 0 { [] } else { lockers_from(11, 20) }
      expect offered(tab) == if steps_left == 2 { some(link) } else { none }
    }
  }

  expect saved_project(tab).title == "cat"
}

test "the workshop's keys end when it's left, and take one step each on coming back" {
  tab = with_a_staircase()
  tab.click("Open, Shut, Open")
  press_keys(tab, "up ctrl+z ctrl+z")
  expect open_lockers(tab) == []
  tab.click("Make one")
  tab.focus(wall)
  press_keys(tab, "down space down space ctrl+z")
  expect open_lockers(tab) == (staircase + [11]).sorted()
}
