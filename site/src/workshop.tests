import json
import random
import test_tabs { BrowserTab, css, open_tab, wait }
import ./gestures {
  click_and_slip, drag, on_screen, point_at, press_at, scroll_to_bottom, start_drag, wall,
}
import ./player {
  bars_code, bars_link, dotted_lockers, lockers, lockers_from, open_lockers, press_keys,
  standing_of, take_hints,
}

with test_tabs

const staircase: List<Int> = [1, 2, 12, 13, 23, 24, 34, 35]

fn with_a_staircase() -> BrowserTab {
  tab = open_tab("/make")
  tab.focus(wall)
  press_keys(tab, "up left " + "space right space down ".repeat(4))
  tab
}

fn cut_in_two(tab: BrowserTab) {
  tab.type("Stencils", "2")
  tab.click("Cut into stencils")
  wait(1s)
}

test "a drawing becomes a link that a friend can play and win" {
  tab = with_a_staircase()
  expect standing_of(tab) == "Open at least 1 more door for 3 stencils."
  expect tab.is_disabled("Cut into stencils")
  tab.type("Title", "Up & down?")
  cut_in_two(tab)
  tab.click("Copy the link")
  difficulty = tab.texts(css(".difficulty"))
  tab.click("Play it")
  link = tab.copied() else ""
  expect link.starts_with("http") and link.ends_with(tab.address())

  friend = open_tab(tab.address(), browser: "friend")
  expect friend.texts(css("h1")) == ["Up & down?"] and dotted_lockers(friend) == staircase
  expect friend.texts(css(".difficulty")) == difficulty
  take_hints(friend, 2)
  expect friend.is_visible("Solved!") and open_lockers(friend) == staircase
}

test "a cut outlasts a reload, but isn't offered for another picture or count" {
  tab = with_a_staircase()
  cut_in_two(tab)
  tab.reload()
  expect tab.is_visible("Play it")
  tab.click("Clear")
  expect not tab.is_visible("Play it") and open_lockers(tab) == []
  tab.click("Undo")
  expect tab.is_visible("Play it") and open_lockers(tab) == staircase
  tab.type("Stencils", "3")
  expect not tab.is_visible("Play it")
}

test "a cut isn't offered for another picture of the same size" {
  tab = with_a_staircase()
  cut_in_two(tab)
  expect tab.is_visible("Play it")
  tab.focus(wall)
  press_keys(tab, "space up space")
  expect open_lockers(tab) == [1, 2, 12, 13, 23, 24, 34, 45] and not tab.is_visible("Play it")
}

test "Undo can't erase what was drawn in another tab" {
  first = with_a_staircase()
  expect not first.is_disabled("Undo")
  second = open_tab("/make")
  second.focus(wall)
  press_keys(second, "down space")
  expect open_lockers(first) == (staircase + [11]).sorted() and first.is_disabled("Undo")
}

test "a second finger doesn't draw, and an interrupted stroke is kept" {
  tab = open_tab("/make")
  tab.finger_down(wall, 50.0, 50.0)
  tab.finger_down(wall, 950.0, 950.0, finger: 2)
  tab.finger_move(wall, 250.0, 50.0)
  tab.finger_up(finger: 2)
  tab.cancel_touch()
  tab.reload()
  expect open_lockers(tab) == [1, 2, 3]
}

test "a quick stroke leaves no gaps, and one from an open door shuts doors" {
  tab = open_tab("/make")
  drag(tab, :locker(16), :wall(1300.0, 150.0))
  drag(tab, :locker(18), :locker(13))
  expect open_lockers(tab) == [19, 20]
  tab.click("Undo")
  expect open_lockers(tab) == [16, 17, 18, 19, 20]
}

test "a tab that missed another's drawing doesn't save over it" {
  tab = open_tab("/make", browser: "asleep")
  tab.store(:local, "project", with_a_staircase().stored(:local, "project"), is_heard: false)
  tab.press_in(wall, "down")
  tab.press("space")
  tab.reload()
  expect open_lockers(tab) == (staircase + [11]).sorted()
}

fn saved_project(tab: BrowserTab) -> Project {
  json.decode<Project>(tab.stored(:local, "project") else "\{}")
}

type Use =
  | key
  | stroke
  | stroke_under_way
  | undo
  | redo
  | undo_key
  | redo_key
  | clear
  | cut
  | title
  | count

test "no control loses a door or a cut that its tab hasn't shown" {
  tab = with_a_staircase()
  tab.press("space")
  tab.click("Undo")
  tab.type("Stencils", "2")
  elsewhere = open_tab("/make", browser: "elsewhere")
  elsewhere.store(:local, "project", tab.stored(:local, "project"))
  elsewhere.press_in(wall, "down")
  elsewhere.press("space")
  cut_in_two(elsewhere)

  use = Use.all[each(0..Use.all.size)]
  if use is :stroke | :stroke_under_way { point_at(tab, :locker(100)) }
  if use is :stroke_under_way { tab.pointer_down() }
  tab.store(
    :local,
    "project",
    elsewhere.stored(:local, "project"),
    is_heard: use is :stroke_under_way,
  )
  match use {
    :key => tab.press_in(wall, "space")
    :stroke | :stroke_under_way => {
      if use is :stroke { tab.pointer_down() }
      point_at(tab, :locker(99))
      tab.pointer_up()
    }
    :undo => tab.click("Undo")
    :redo => tab.click("Redo")
    :undo_key => tab.press_in(wall, "ctrl+z")
    :redo_key => tab.press_in(wall, "ctrl+shift+z")
    :clear => tab.click("Clear")
    :cut => tab.click("Cut into stencils")
    :title => tab.type("Title", "Stairs")
    :count => tab.type("Stencils", "3")
  }

  wait(1s)
  tab.reload()
  expect open_lockers(elsewhere).all(locker => open_lockers(tab).has(locker))
  expect saved_project(tab).last_cut == saved_project(elsewhere).last_cut
}

test "a stroke is kept though its release never comes" {
  tab = open_tab("/make")
  start_drag(tab, :locker(1), :locker(4))
  expect open_lockers(tab) == [1, 2, 3, 4]
  tab.reload()
  expect open_lockers(tab) == [1, 2, 3, 4]
}

// The browser takes the pointer from an element when it finds that the button is no longer down.
test "a mouse whose release was lost stops drawing" {
  tab = open_tab("/make")
  press_at(tab, :locker(1))
  tab.fire_event(wall, "lostpointercapture")
  point_at(tab, :locker(4))
  expect open_lockers(tab) == [1]
}

test "what a stroke has drawn stays, and is one step to undo, however the stroke ends" {
  tab = with_a_staircase()
  press_at(tab, :locker(98))
  for locker in [99, 100] {
    point_at(tab, :locker(locker))
    expect open_lockers(open_tab("/make")) == open_lockers(tab)
  }

  ending = each("pointerup", "pointercancel", "lostpointercapture", "pointerdown")
  tab.fire_event(wall, ending)
  tab.pointer_up()
  if ending == "pointerdown" { tab.click("Undo") }  // That press began a stroke of its own.
  expect open_lockers(tab) == staircase + [98, 99, 100]
  tab.click("Undo")
  expect open_lockers(tab) == staircase
}

test "Enter in the title keeps the cut" {
  tab = with_a_staircase()
  cut_in_two(tab)
  link = tab.attribute("Play it", "href") else ""
  tab.type("Title", "Stairs")
  tab.press("enter")
  wait(1s)
  expect tab.attribute("Play it", "href") == link + "Stairs"
}

test "no key in a field or on the easel replaces a cut, though its button does" {
  tab = with_a_staircase()
  cut_in_two(tab)
  chosen = saved_project(tab).last_cut
  for target in ["Title", "Stencils", wall] {
    for key in ["enter", "space", "space", "escape", "right", "left", "backspace"] {
      tab.press_in(target, key)
    }

    wait(1s)
    expect saved_project(tab).last_cut == chosen
  }

  tab.press_in("Cut it another way", "enter")
  wait(1s)
  expect saved_project(tab).last_cut != chosen and tab.is_visible("Play it")
}

test "a drawing can be made, undone and cut while storage is full" {
  tab = with_a_staircase()
  tab.set_storage_full(true)
  press_keys(tab, "space right space right space")
  tab.click("Undo")
  cut_in_two(tab)
  expect open_lockers(tab) == staircase + [45, 46] and tab.is_visible("Play it")
}

fn block() -> List<Int> { lockers(3, List.filled(4, "..######")) }

// The block is drawn in four strokes, a row each, from the top.
fn with_the_block() -> BrowserTab {
  tab = open_tab("/make")
  for first in [33, 43, 53, 63] { drag(tab, :locker(first), :locker(first + 5)) }
  tab
}

// The stencils that are on offer, as their link has them.
fn offered(tab: BrowserTab) -> Text? {
  if not tab.is_visible("Play it") { return none }
  (try tab.attribute("Play it", "href")).cut('?').0
}

fn cut_into(tab: BrowserTab, count: Int) -> Text {
  tab.type("Stencils", "{count}")
  tab.click(css(".settings button"))
  wait(1s)
  offered(tab) else panic("no cut is offered")
}

test "each cut is a step to undo and to redo, and the title isn't" {
  tab = with_the_block()
  (first, second) = (cut_into(tab, 3), cut_into(tab, 3))
  expect first != second and tab.is_disabled("Redo")
  tab.type("Title", "Bench")
  tab.click("Undo")
  expect offered(tab) == first and open_lockers(tab) == block() and tab.value("Title") == "Bench"
  tab.click("Undo")
  expect offered(tab) is none and open_lockers(tab) == block()
  tab.click("Undo")
  expect open_lockers(tab) == block()[..18]
  for _ in 0..3 { tab.click("Redo") }
  expect offered(tab) == second and tab.is_disabled("Redo") and tab.value("Title") == "Bench"
}

test "a cut comes back with its own number of stencils, and a new step empties Redo" {
  tab = with_the_block()
  (three, five) = (cut_into(tab, 3), cut_into(tab, 5))
  tab.click("Undo")
  expect tab.value("Stencils") == "3" and offered(tab) == three
  tab.click("Redo")
  expect tab.value("Stencils") == "5" and offered(tab) == five
  tab.click("Undo")
  tab.press_in(wall, "space")
  expect open_lockers(tab) == [1] + block() and tab.is_disabled("Redo") and offered(tab) is none
  tab.click("Undo")
  expect offered(tab) == three
}

test "undoing a cut brings back one that was made for an earlier drawing" {
  tab = with_a_staircase()
  earlier = cut_into(tab, 2)
  tab.press_in(wall, "space")
  _ = cut_into(tab, 3)
  tab.click("Undo")
  expect open_lockers(tab) == staircase + [45] and tab.value("Stencils") == "2"
  expect offered(tab) is none
  tab.click("Undo")
  expect offered(tab) == earlier
}

test "the slider and the title keep Redo, and only a cut's step moves the slider" {
  tab = with_a_staircase()
  first = cut_into(tab, 2)
  tab.click("Clear")
  tab.type("Stencils", "5")
  for button in ["Undo", "Undo", "Undo", "Redo"] {
    tab.click(button)
    tab.type("Title", button)
    expect tab.value("Stencils") == "5"
  }

  tab.type("Stencils", "4")
  tab.click("Redo")
  expect tab.value("Stencils") == "2" and offered(tab) == first
}

test "a cut that finds the same stencils isn't a step" {
  // These two bars are far apart, so there are few good ways to cut them.
  bars = Project { picture: "7{"0".repeat(23)}e" }
  tab = open_tab("/make")
  tab.store(:local, "project", json.encode(bars))
  var changes = List<Text>()
  for _ in 0..6 {
    link = cut_into(tab, 2)
    if link != changes.last() { changes.push(link) }
  }

  expect changes.size < 6
  for link in reverse changes {
    expect offered(tab) == link
    tab.click("Undo")
  }

  expect offered(tab) is none and tab.is_disabled("Undo")
}

test "the rest of a stroke is a new step, if Undo is pressed in the middle of it" {
  tab = with_a_staircase()
  start_drag(tab, :locker(98), :locker(99))
  tab.press_in("Undo", "enter")
  point_at(tab, :locker(100))
  tab.pointer_up()
  expect open_lockers(tab) == staircase + [99, 100] and tab.is_disabled("Redo")
  tab.click("Undo")
  expect open_lockers(tab) == staircase
}

test "another tab's change empties Undo and Redo, however it comes to light" {
  tab = with_a_staircase()
  tab.click("Undo")
  expect tab.is_enabled("Undo") and tab.is_enabled("Redo")
  field = each("", "Title", "Stencils")
  changed = Project { ..saved_project(tab), title: "Theirs" }
  tab.store(:local, "project", json.encode(changed), is_heard: field.is_empty())
  if not field.is_empty() { tab.type(field, "4") }
  expect tab.is_disabled("Undo") and tab.is_disabled("Redo")
}

test "a cleared drawing comes back with its cut, even after a reload" {
  tab = with_the_block()
  link = cut_into(tab, 3)
  tab.click("Clear")
  tab.type("Stencils", "5")
  tab.click("Puzzles")
  tab.reload()
  tab.click("Make one")
  expect not tab.is_visible("Clear")
  tab.click("Bring it back")
  expect open_lockers(tab) == block() and tab.value("Stencils") == "3" and offered(tab) == link
  expect tab.is_enabled("Clear") and not tab.is_visible("Bring it back")
  tab.click("Undo")
  expect open_lockers(tab) == [] and tab.is_enabled("Bring it back") and tab.is_disabled("Undo")
  tab.type("Stencils", "5")
  tab.click("Redo")
  expect open_lockers(tab) == block() and offered(tab) == link

  stranger = open_tab("/make", browser: "stranger")
  expect not stranger.is_visible("Bring it back") and stranger.is_disabled("Clear")
}

test "Bring it back only catches up a tab that missed a change" {
  tab = with_the_block()
  tab.click("Clear")
  second = open_tab("/make", browser: "elsewhere")
  second.store(:local, "project", tab.stored(:local, "project"))
  second.focus(wall)
  press_keys(second, "right down ".repeat(9) + "space")
  tab.store(:local, "project", second.stored(:local, "project"), is_heard: false)
  tab.click("Bring it back")
  expect open_lockers(tab) == [100] and saved_project(tab) == saved_project(second)
}

test "Bring it back leaves out a cut that wasn't offered" {
  tab = with_a_staircase()
  _ = cut_into(tab, 2)
  tab.type("Stencils", "4")
  tab.click("Clear")
  tab.click("Bring it back")
  expect open_lockers(tab) == staircase and tab.value("Stencils") == "4" and offered(tab) is none
}

test "a cleared cut outlasts a later one, which Undo then gives back" {
  tab = with_a_staircase()
  first = cut_into(tab, 2)
  tab.click("Clear")

  // The same stroke opens the top row, and then shuts it.
  var later = ""
  for opens in [true, false] {
    drag(tab, :locker(1), :locker(10))
    if opens { later = cut_into(tab, 3) }
  }

  tab.click("Bring it back")
  expect open_lockers(tab) == staircase and offered(tab) == first
  for _ in 0..2 { tab.click("Undo") }
  expect offered(tab) == later
}

test "the last drawing that was cleared is kept through Undo, and Redo clears one again" {
  tab = with_a_staircase()
  tab.click("Clear")
  tab.press_in(wall, "space")
  tab.click("Clear")
  for _ in 0..2 { tab.click("Undo") }
  redoes = each(false, true)
  if redoes {
    tab.click("Undo")
    tab.click("Redo")
  }

  tab.reload()
  tab.click("Bring it back")
  expect open_lockers(tab) == if redoes { staircase } else { [45] }
}

test "a project that was saved before Bring it back still opens" {
  picture = "9{"0".repeat(24)}"  // The bars leave lockers 1 and 4 open.
  tab = open_tab("/make")
  tab.store(
    :local,
    "project",
    `{"title":"Old","count":2,"picture":"` + picture + `","last_cut":"` + bars_code + `"}`,
  )
  tab.reload()
  expect tab.value("Title") == "Old" and offered(tab) == bars_link
}

test "the buttons fit in one row on a small phone, and stay put when Clear gives way" {
  tab = with_a_staircase()
  width = each(320, 401, 1280)
  tab.resize(width, 640)
  buttons = css(".floor button")
  before = tab.bounding_boxes(buttons)
  tab.click("Clear")
  expect tab.is_focused("Bring it back") and tab.bounding_boxes(buttons) == before
  expect before.all(box => box.y == before[0].y and 0.0 <= box.x <= F64(width) - box.width)
  expect not tab.overflows_horizontally(css("html, main, .floor button"))
}

test "the stroke after a cut flips the doors that it was drawn across" {
  (width, height) = each((390, 844), (820, 1100), (960, 900))
  tab = open_tab("/make")
  tab.resize(width, height)
  drag(tab, :locker(21), :locker(30))
  link = cut_into(tab, 3)
  if width == 390 { scroll_to_bottom(tab) }
  drag(tab, on_screen(tab, :locker(82)), :locker(88))
  expect open_lockers(tab) == lockers_from(21, 30) + lockers_from(82, 88)
  tab.click("Undo")
  expect open_lockers(tab) == lockers_from(21, 30) and offered(tab) == link
}

test "after a cut into eight, a click that slips opens one door" {
  tab = open_tab("/make")
  tab.resize(1366, 620)
  for first in [21, 31, 41] { drag(tab, :locker(first), :locker(first + 9)) }
  _ = cut_into(tab, 8)
  click_and_slip(tab, :locker(65))
  expect open_lockers(tab) == lockers_from(21, 50) + [65]
}

test "Ctrl+Z and Ctrl+Shift+Z go through strokes and cuts, and leave the title" {
  tab = open_tab("/make")
  tab.type("Title", "cat")
  drag(tab, :locker(11), :locker(20))
  row = lockers_from(11, 20)
  for key in ["ctrl+z", "ctrl+z", "ctrl+shift+z"] {
    tab.press(key)
    expect tab.value("Title") == "cat"
    expect open_lockers(tab) == if key == "ctrl+z" { [] } else { row }
  }

  _ = cut_into(tab, 3)
  tab.press("ctrl+z")
  expect open_lockers(tab) == row and offered(tab) is none and tab.value("Title") == "cat"
  tab.reload()
  expect tab.value("Title") == "cat"
}

test "in Title, Ctrl+Z and Ctrl+Shift+Z only edit its text" {
  tab = open_tab("/make")
  drag(tab, :locker(11), :locker(20))
  tab.type("Title", "cat")
  press_keys(tab, "ctrl+z ctrl+z ctrl+z")
  expect open_lockers(tab) == lockers_from(11, 20) and saved_project(tab).title == ""
  tab.click("Undo")
  expect open_lockers(tab) == []
  tab.focus("Title")
  press_keys(tab, "ctrl+shift+z ctrl+shift+z ctrl+shift+z")
  expect open_lockers(tab) == [] and saved_project(tab).title == "cat"
}

test "wherever else the focus is, the keys are Undo and Redo, and none changes the title" {
  set_time_limit(120s)

  tab = open_tab("/make")
  drag(tab, :locker(11), :locker(20))
  link = cut_into(tab, 3)

  // This leaves the browser some typing of its own to undo, and some to redo.
  tab.type("Title", "cat")
  press_keys(tab, "home s ctrl+z")
  in_header: List<Text> = ["Open, Shut, Open", "Puzzles", "Make one", "Sound"]
  settings: List<Text> = ["Stencils", "Cut it another way"]
  others: List<Text> = [wall, "Copy the link", "Play it", "Undo", "Clear", "nowhere"]
  for place in in_header + settings + others {
    if place == "nowhere" { tab.click(css("h1")) } else { tab.focus(place) }

    // There are two steps, so each key is pressed once more than it has work for.
    for (key, steps_left) in [
      ("ctrl+y", 2), ("ctrl+z", 1), ("ctrl+z", 0), ("ctrl+z", 0),
      ("ctrl+shift+z", 1), ("ctrl+shift+z", 2), ("ctrl+shift+z", 2),
    ] {
      tab.press(key)
      expect (place, key, tab.value("Title")) == (place, key, "cat")
      expect open_lockers(tab) == if steps_left == 0 { [] } else { lockers_from(11, 20) }
      expect offered(tab) == if steps_left == 2 { some(link) } else { none }
    }
  }

  expect saved_project(tab).title == "cat"
}

test "the workshop's keys end when it's left, and take one step each on coming back" {
  tab = with_a_staircase()
  tab.click("Open, Shut, Open")
  press_keys(tab, "up ctrl+z ctrl+z")
  expect open_lockers(tab) == []
  tab.click("Make one")
  tab.focus(wall)
  press_keys(tab, "down space down space ctrl+z")
  expect open_lockers(tab) == (staircase + [11]).sorted()
}

// The rest is a plain model of README.md's rule 11, in one tab. It keeps whole copies.
data ModelCut { link: Text, drawing: List<Int>, count: Int }
data Work { drawing: List<Int>, cut: ModelCut? = none }
data ModelStep { before: Work, after: Work, has_cut: Bool = false, kept: Work? = none }

data Model {
  work: Work,
  slider: Int = 2,
  kept: Work? = none,
  done: List<ModelStep> = [],
  undone: List<ModelStep> = [],
}

fn Model.offered(self) -> ModelCut? {
  made = try @work.cut
  if made.drawing == @work.drawing and made.count == @slider { made } else { none }
}

fn Model.show(edit self, work: Work, has_cut: Bool) {
  @work = work
  if has_cut and work.cut is some(made) { @slider = made.count }
}

fn Model.forward(edit self, step: ModelStep) {
  @show(step.after, step.has_cut)
  if step.kept is some(kept) { @kept = kept }
  @done.push(step)
}

fn Model.add(edit self, take after: Work, has_cut: Bool = false, take kept: Work? = none) {
  step = ModelStep { before: @work, after, has_cut, kept }
  @undone.clear()
  @forward(step)
}

type Press = flip | slide | cut | clear_or_bring_back | undo | redo | reload

fn Model.press(edit self, tab: BrowserTab, press: Press) {
  work = copy @work
  match press {
    :flip => {
      press_at(tab, :locker(100))
      tab.pointer_up()
      others = work.drawing.filter(locker => locker != 100)
      @add(Work { ..work, drawing: if others == work.drawing { others + [100] } else { others } })
    }
    :slide => {
      @slider = if @slider == 2 { 3 } else { 2 }
      tab.type("Stencils", "{@slider}")
    }
    :cut => if work.drawing.size >= 3 * @slider {
      made = ModelCut { link: cut_into(tab, @slider), drawing: work.drawing, count: @slider }
      if made != work.cut { @add(Work { ..work, cut: made }, has_cut: true) }
    }
    :clear_or_bring_back => if not work.drawing.is_empty() {
      tab.click("Clear")
      kept = Work { ..work, cut: @offered() }
      @add(Work { ..work, drawing: [] }, kept: kept)
    } else if @kept is some(kept) {
      tab.click("Bring it back")
      has_cut = kept.cut is not none
      @add(if has_cut { kept } else { Work { ..work, drawing: kept.drawing } }, has_cut: has_cut)
    }
    :undo => if @done.pop() is some(step) {
      tab.click("Undo")
      @show(step.before, step.has_cut)
      @undone.push(step)
    }
    :redo => if @undone.pop() is some(step) {
      tab.click("Redo")
      @forward(step)
    }
    :reload => {
      tab.reload()
      @done.clear()
      @undone.clear()
    }
  }
}

test "whatever is pressed, the workshop matches the model" {
  set_time_limit(120s)

  // A run takes seconds, so there are a few seeds. The list makes some presses likelier.
  var rng = random.new(each(0..6))
  presses = Press.all[..] + [Press.cut, :clear_or_bring_back, :undo, :undo, :undo, :redo, :redo]
  tab = with_the_block()
  tab.reload()
  var model = Model { work: Work { drawing: block() }, slider: 3 }
  for turn in 0..30 {
    model.press(tab, if turn == 0 { :cut } else { presses[rng.below(presses.size)] })
    expect open_lockers(tab) == model.work.drawing and offered(tab) == model.offered()?.link
    expect tab.value("Stencils") == "{model.slider}"
    expect tab.is_disabled("Undo") == model.done.is_empty()
    expect tab.is_disabled("Redo") == model.undone.is_empty()
  }
}
