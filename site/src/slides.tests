// Sliding the laid stencils together on the page.
import test_tabs { BrowserTab, css, open_tab }
import ./gestures { start_drag }
import ./player {
  adas_place, attempt_of, cards, chosen_name, homemade_link, notice_of, open_lockers,
  pinned_initials, press_keys, saved_after, take_hints, trace_line,
}

with test_tabs

const no_room = "There's no room to slide that way."

fn after(keys: Str) -> BrowserTab {
  tab = open_tab(homemade_link)
  press_keys(tab, keys)
  tab
}

test "a slide is one step to undo, keeps the choice, and can win the star" {
  tab = after("up left n up r right")
  before: List<Int> = [22, 23, 24, 32, 35, 36, 42, 45, 46]
  slid: List<Int> = [32, 33, 34, 42, 45, 46, 52, 55, 56]
  expect open_lockers(tab) == before
  tab.press("shift+down")
  expect open_lockers(tab) == slid and chosen_name(tab) == "Ben"
  tab.click("Undo")
  expect open_lockers(tab) == before
  tab.click("Redo")
  expect open_lockers(tab) == slid
  press_keys(tab, "shift+up shift+right")
  expect attempt_of(tab) == "Without a hint"
}

test "a slide leaves the stencils that are off the wall, even the chosen one" {
  tab = after("shift+right")
  expect open_lockers(tab) == [] and notice_of(tab) == "" and tab.is_disabled("Undo")
  press_keys(tab, "up n shift+right shift+down")
  expect open_lockers(tab) == [34, 35, 36, 44, 45, 46, 54, 55, 56]
  expect chosen_name(tab) == "Ben" and tab.is_disabled("Take off")

  // Ben's is then on 23, 24, 33, 34, 43, 44, 53 and 54, and cancels three of Ada's.
  tab.press("up")
  expect open_lockers(tab) == [23, 24, 33, 35, 36, 43, 45, 46, 53, 55, 56]
}

test "if one stencil has no room, none slides, and that's no step" {
  tab = after("up left left n up")
  before: List<Int> = [21, 22, 24, 31, 32, 34, 41, 42, 44, 53, 54]
  expect open_lockers(tab) == before
  tab.press("shift+left")
  expect open_lockers(tab) == before and notice_of(tab) == no_room
  tab.press("shift+up")
  expect open_lockers(tab) == [11, 12, 14, 21, 22, 24, 31, 32, 34, 43, 44] and notice_of(tab) == ""
  tab.click("Undo")
  expect open_lockers(tab) == before
  tab.click("Undo")
  expect open_lockers(tab) == [21, 22, 23, 31, 32, 33, 41, 42, 43]
}

test "a slide with no room leaves Redo, and a choice ends what it says" {
  tab = after("up left left down ctrl+z shift+left")
  expect notice_of(tab) == no_room and tab.is_enabled("Redo")
  tab.press("n")
  expect notice_of(tab) == ""
}

test "a stencil as wide as the wall only slides up and down, as far as the edge" {
  tab = open_tab("/puzzles/1")
  tab.click("Trace what's left")
  press_keys(tab, "r up left left n up right down n")
  before = open_lockers(tab)
  tab.press(each("shift+left", "shift+right"))
  expect open_lockers(tab) == before and notice_of(tab) == no_room
  (key, step) = each(("shift+up", -10), ("shift+down", 10))
  for (rows, notice) in [(1, ""), (2, ""), (2, no_room)] {
    tab.press(key)
    expect open_lockers(tab) == before.map(number => number + rows * step)
    expect notice_of(tab) == notice
  }
}

test "a slide ends a drag, and starts from where the drag began" {
  tab = open_tab(homemade_link)
  tab.click("Trace what's left")
  press_keys(tab, "up shift+left")
  expect trace_line(tab) == "Trace: 20 sides · 3 of Ada's 12 lie on it"
  start_drag(tab, :locker(33), :locker(78))
  expect open_lockers(tab).has(78)
  tab.press("shift+right")
  expect open_lockers(tab) == adas_place and tab.count(css(".carried")) == 0
  tab.pointer_up()
  expect open_lockers(tab) == adas_place
  expect trace_line(tab) == "Trace: 20 sides · 10 of Ada's 12 lie on it"
}

test "a slide with no room ends a drag too" {
  tab = after("up left left")
  before = open_lockers(tab)
  start_drag(tab, :locker(32), :locker(78))
  expect open_lockers(tab).has(78)
  tab.press("shift+left")
  tab.pointer_up()
  expect open_lockers(tab) == before and notice_of(tab) == no_room
}

test "with nothing laid, a slide doesn't even end a drag" {
  tab = open_tab(homemade_link)
  start_drag(tab, :locker(78), :locker(34))
  expect open_lockers(tab).has(34)
  tab.press("shift+left")
  tab.pointer_up()
  expect open_lockers(tab) == adas_place and notice_of(tab) == ""
}

test "tabs share a slide, which outlasts a reload" {
  (first, second) = (open_tab(homemade_link), open_tab(homemade_link))
  press_keys(first, "up n up shift+left")
  slid: List<Int> = [24, 34, 44, 52, 53]
  expect open_lockers(first) == slid and open_lockers(second) == slid
  first.reload()
  expect open_lockers(first) == slid

  missed = saved_after("up n up shift+left shift+left")
  second.store(:local, "progress", missed, is_heard: false)
  expect open_lockers(second) == slid
  second.press("shift+right")
  expect open_lockers(second) == [23, 33, 43, 51, 52]
  expect second.stored(:local, "progress") == missed
}

test "a tab that missed a move only catches up, even if its own wall couldn't slide" {
  tab = after(each("", "up left left", "up p"))
  tab.store(:local, "progress", saved_after("up"), is_heard: false)
  tab.press("shift+left")
  expect open_lockers(tab) == adas_place and notice_of(tab) == ""
}

test "a pinned stencil stays, and doesn't block the others, even when it's chosen" {
  tab = after("n up n up left left p shift+left")
  expect chosen_name(tab) == "Ada" and pinned_initials(tab) == "A" and notice_of(tab) == ""
  expect open_lockers(tab) == [21, 31, 41, 52, 53]
  tab.click("Undo")
  expect open_lockers(tab) == [21, 22, 24, 31, 32, 34, 41, 42, 44, 53, 54]
  expect pinned_initials(tab) == "A"
}

test "if every laid stencil is pinned, a slide says so, and is no step" {
  (keys, name, pinned) =
    each(("up p", "Ada", ""), ("n up p n", "Ben", ""), ("up p n up p", "Ben", "A"))
  tab = after(keys)
  before = open_lockers(tab)
  tab.press("shift+down")
  expect open_lockers(tab) == before and notice_of(tab) == "{name}'s stencil is pinned."
  tab.click("Undo")
  expect open_lockers(tab) == before and pinned_initials(tab) == pinned
}

test "with eight stencils on the wall, one Undo puts back every one that slid" {
  tab = open_tab("/puzzles/24")
  take_hints(tab, 2)
  for _ in 0..6 { press_keys(tab, "n up") }
  before = cards(tab)
  tab.press(each("shift+left", "shift+up"))
  slid = cards(tab)
  expect slid.size == 8 and slid[..2] == before[..2]
  for index in 2..8 { expect slid[index] != before[index] }
  tab.click("Undo")
  expect cards(tab) == before
}

test "How to play lists the keys that slide" {
  tab = open_tab(homemade_link)
  tab.click("How to play")
  tab.click(css("summary"))
  for way in ["left", "right", "up", "down"] {
    expect tab.is_visible("Slide the laid stencils {way}")
  }
}
