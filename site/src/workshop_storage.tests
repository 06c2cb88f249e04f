// What the workshop saves, and how its tabs share that.
import json
import test_tabs { open_tab, wait }
import ./gestures { point_at, wall }
import ./maker { cut_into, offered, saved_project, staircase, with_a_staircase, with_the_block }
import ./player { bars_code, bars_link, open_lockers, press_keys }
import ./project { Project }

with test_tabs

test "a project that was saved before Bring it back still opens" {
  picture = "9{"0".repeat(24)}"  // The bars leave lockers 1 and 4 open.
  tab = open_tab("/make")
  tab.store(
    :local,
    "project",
    `{"title":"Old","count":2,"picture":"` + picture + `","last_cut":"` + bars_code + `"}`,
  )
  tab.reload()
  expect tab.value("Title") == "Old" and offered(tab) == bars_link
}

test "a drawing can be made, undone and cut while storage is full" {
  tab = with_a_staircase()
  tab.set_storage_full(true)
  press_keys(tab, "space right space right space")
  tab.click("Undo")
  cut_into(tab, 2)
  expect open_lockers(tab) == staircase + [45, 46] and tab.is_visible("Play it")
}

test "Undo can't erase what was drawn in another tab" {
  first = with_a_staircase()
  expect not first.is_disabled("Undo")
  second = open_tab("/make")
  second.focus(wall)
  press_keys(second, "down space")
  expect open_lockers(first) == (staircase + [11]).sorted() and first.is_disabled("Undo")
}

test "another tab's change empties Undo and Redo, however it comes to light" {
  tab = with_a_staircase()
  tab.click("Undo")
  expect tab.is_enabled("Undo") and tab.is_enabled("Redo")
  field = each("", "Title", "Stencils")
  changed = Project { ..saved_project(tab), title: "Theirs" }
  tab.store(:local, "project", json.encode(changed), is_heard: field.is_empty())
  if not field.is_empty() { tab.type(field, "4") }
  expect tab.is_disabled("Undo") and tab.is_disabled("Redo")
}

test "a tab that missed another's drawing doesn't save over it" {
  tab = open_tab("/make", browser: "asleep")
  tab.store(:local, "project", with_a_staircase().stored(:local, "project"), is_heard: false)
  tab.press_in(wall, "down")
  tab.press("space")
  tab.reload()
  expect open_lockers(tab) == (staircase + [11]).sorted()
}

test "Bring it back only catches up a tab that missed a change" {
  tab = with_the_block()
  tab.click("Clear")
  second = open_tab("/make", browser: "elsewhere")
  second.store(:local, "project", tab.stored(:local, "project"))
  second.focus(wall)
  press_keys(second, "right down ".repeat(9) + "space")
  tab.store(:local, "project", second.stored(:local, "project"), is_heard: false)
  tab.click("Bring it back")
  expect open_lockers(tab) == [100] and saved_project(tab) == saved_project(second)
}

type Use =
  | key
  | stroke
  | stroke_under_way
  | undo
  | redo
  | undo_key
  | redo_key
  | clear
  | cut
  | title
  | count

test "no control loses a door or a cut that its tab hasn't shown" {
  tab = with_a_staircase()
  tab.press("space")
  tab.click("Undo")
  tab.type("Stencils", "2")
  elsewhere = open_tab("/make", browser: "elsewhere")
  elsewhere.store(:local, "project", tab.stored(:local, "project"))
  elsewhere.press_in(wall, "down")
  elsewhere.press("space")
  cut_into(elsewhere, 2)

  use = Use.all[each(0..Use.all.size)]
  if use is :stroke | :stroke_under_way { point_at(tab, :locker(100)) }
  if use is :stroke_under_way { tab.pointer_down() }
  tab.store(
    :local,
    "project",
    elsewhere.stored(:local, "project"),
    is_heard: use is :stroke_under_way,
  )
  match use {
    :key => tab.press_in(wall, "space")
    :stroke | :stroke_under_way => {
      if use is :stroke { tab.pointer_down() }
      point_at(tab, :locker(99))
      tab.pointer_up()
    }
    :undo => tab.click("Undo")
    :redo => tab.click("Redo")
    :undo_key => tab.press_in(wall, "ctrl+z")
    :redo_key => tab.press_in(wall, "ctrl+shift+z")
    :clear => tab.click("Clear")
    :cut => tab.click("Cut into stencils")
    :title => tab.type("Title", "Stairs")
    :count => tab.type("Stencils", "3")
  }

  wait(1s)
  tab.reload()
  expect open_lockers(elsewhere).all(locker => open_lockers(tab).has(locker))
  expect saved_project(tab).last_cut == saved_project(elsewhere).last_cut
}
