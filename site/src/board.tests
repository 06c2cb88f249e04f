import test_tabs { BrowserTab, css, open_tab, wait }
import ./gestures { Spot, drag, point_at, press_at, start_drag, wall }
import ./player {
  card_of, chosen_name, dotted_lockers, eye, homemade_link, lockers, open_lockers,
  open_with_reduced_motion, press_keys, standing_of, tally_of,
}

with test_tabs

// Cleo's stencil is two doors square, and this lays it on these lockers.
const at_first: List<Int> = [23, 24, 33, 34]

fn with_cleo_laid() -> BrowserTab {
  tab = open_tab("/")
  press_keys(tab, "n n up")
  tab
}

test "the doors follow a drag from a card, which is one move" {
  tab = open_tab("/")
  start_drag(tab, :card("Cleo"), :wall(720.0, 180.0))
  expect open_lockers(tab) == [17, 18, 27, 28]
  point_at(tab, :wall(10.0, 990.0))
  tab.pointer_up()
  expect open_lockers(tab) == [81, 82, 91, 92] and tab.count(css(".carried")) == 0
  tab.click("Undo")
  expect open_lockers(tab) == [] and tab.is_disabled("Undo")
}

test "a stencil on the wall stays under the point that it was grabbed by" {
  tab = with_cleo_laid()
  drag(tab, :wall(390.0, 210.0), :wall(690.0, 310.0))
  expect open_lockers(tab) == [36, 37, 46, 47]
}

test "a stencil that's dragged off the wall goes back to its student" {
  tab = with_cleo_laid()
  drag(tab, :wall(300.0, 300.0), :wall(1200.0, 300.0))
  expect open_lockers(tab) == [] and tab.count(css(".stencil-card.is-laid")) == 0
}

test "a drag that never reaches the wall isn't a move" {
  tab = open_tab("/")
  drag(tab, :card("Ben"), :wall(1200.0, 900.0))
  expect open_lockers(tab) == [] and tab.is_disabled("Undo")
}

test "one tap chooses a stencil, a tap on bare lockers lays it, and another turns it" {
  tab = with_cleo_laid()
  tab.click("Take off")
  tab.click("Ada's stencil")
  press_at(tab, :wall(510.0, 510.0))
  tab.pointer_up()
  expect open_lockers(tab)[..6] == lockers(0, ["....##", "...####"])
  press_at(tab, :wall(510.0, 510.0))
  tab.pointer_up()
  expect open_lockers(tab)[..12] == lockers(2, ["...####", ".########"])
}

test "a click and Enter each turn the chosen stencil once on its card" {
  tab = open_tab("/")
  tab.click("Ada's stencil")
  expect card_of(tab, "Ada") == "10 wide and 6 high, off the wall"
  tab.press("enter")
  expect card_of(tab, "Ada") == "6 wide and 10 high, off the wall"
}

test "a stencil can be turned in the middle of a drag" {
  tab = open_tab("/")
  start_drag(tab, :card("Ada"), :wall(500.0, 500.0))
  tab.press("r")
  tab.pointer_up()
  expect dotted_lockers(tab) == [35, 36, 44, 47, 54, 57, 65, 66]
}

test "a small stencil can be pulled out from under the chosen one" {
  tab = with_cleo_laid()
  press_keys(tab, "right right n up")
  drag(tab, :wall(500.0, 300.0), :wall(100.0, 100.0))
  expect open_lockers(tab)[..4] == [1, 2, 5, 6]
}

test "Escape cancels a drag, and Undo ends one" {
  tab = with_cleo_laid()
  key = each("escape", "ctrl+z")
  start_drag(tab, :wall(300.0, 300.0), :wall(800.0, 800.0))
  tab.press(key)
  point_at(tab, :wall(700.0, 700.0))
  tab.pointer_up()
  expect open_lockers(tab) == if key == "escape" { at_first } else { [] }
}

test "a drag over the winning place only wins if it's let go there" {
  (tab, marks) = (open_tab("/"), open_tab("/puzzles"))
  press_keys(tab, "r up left left n up right down")
  start_drag(tab, :card("Cleo"), :wall(500.0, 500.0))
  expect open_lockers(tab) == eye() and standing_of(tab) == "That's it. Let go!"
  expect not tab.is_visible("Solved!")
  expect tally_of(marks) == "0 of 24 solved, 0 without a hint"

  stays = each(true, false)
  if not stays { point_at(tab, :wall(100.0, 100.0)) }
  tab.pointer_up()
  expect tab.is_visible("Solved!") == stays
  tab.click("Puzzles")
  expect tab.count(css(".photo.unaided")) == Int(stays)
}

test "a second finger is ignored, and an interrupted touch changes nothing" {
  tab = with_cleo_laid()
  tab.finger_down(wall, 300.0, 300.0)
  tab.finger_move(wall, 900.0, 900.0)
  tab.finger_down(wall, 300.0, 300.0, finger: 2)
  tab.finger_move(wall, 100.0, 100.0, finger: 2)
  tab.finger_up(finger: 2)
  expect open_lockers(tab) == [89, 90, 99, 100]
  tab.cancel_touch()
  expect open_lockers(tab) == at_first
}

test "a key that makes a move ends a drag" {
  tab = with_cleo_laid()
  press_keys(tab, "right ctrl+z")
  start_drag(tab, :wall(300.0, 300.0), :wall(800.0, 800.0))
  tab.press(each("right", "ctrl+shift+z"))
  tab.pointer_up()
  expect open_lockers(tab) == [24, 25, 34, 35]
}

test "the held stencil stays the chosen one" {
  tab = open_tab("/")
  start_drag(tab, :card("Cleo"), :wall(720.0, 180.0))
  tab.press("n")
  tab.pointer_up()
  expect chosen_name(tab) == "Cleo"
}

test "a touch from a card that's interrupted lays nothing" {
  tab = open_tab("/")
  cleo = tab.bounding_box("Cleo's stencil")
  tab.finger_down("Cleo's stencil", cleo.width / 2.0, cleo.height / 2.0)
  tab.finger_move(wall, 900.0, 900.0)
  expect open_lockers(tab) == [89, 90, 99, 100]
  tab.cancel_touch()
  expect open_lockers(tab) == [] and tab.is_disabled("Undo")
}

test "an interrupted touch doesn't end the mouse's drag" {
  tab = with_cleo_laid()
  start_drag(tab, :wall(300.0, 300.0), :wall(900.0, 900.0))
  tab.finger_down(wall, 100.0, 100.0)
  tab.cancel_touch()
  tab.pointer_up()
  expect open_lockers(tab) == [89, 90, 99, 100]
}

test "a held stencil stays under the pointer while the page scrolls" {
  tab = with_cleo_laid()
  tab.resize(1280, 450)
  start_drag(tab, each(Spot.wall(300.0, 300.0), :card("Cleo")), :wall(500.0, 300.0))
  expect open_lockers(tab) == [25, 26, 35, 36]
  tab.scroll_by(wall, 0.0, 60.0)
  wait(500ms)
  expect open_lockers(tab) == [45, 46, 55, 56]
}

test "a right click lays nothing" {
  tab = open_tab("/")
  point_at(tab, :wall(500.0, 500.0))
  tab.right_click(wall)
  expect open_lockers(tab) == []
}

test "a turned stencil is drawn over the doors that it flips" {
  tab = open_with_reduced_motion("/puzzles/2")
  press_keys(tab, "n up")
  expect open_lockers(tab) == lockers(2, ["....#", "....#", "..###", "....#", "..###"])
  expect (tab.attribute(css(".laid .cutout"), "style") else "").contains("rotate: 90deg")

  (whole, film) = (tab.bounding_box(wall), tab.bounding_box(css(".laid .film")))
  pixels = [film.x - whole.x, film.y - whole.y, film.width, film.height]
  expect pixels.map(length => (length * 10.0 / whole.width).round()) == [2.0, 2.0, 3.0, 5.0]

  press_keys(tab, "r r r")
  expect (tab.attribute(css(".laid .cutout"), "style") else "").contains("rotate: 360deg")
}

test "the keys still work after a button has disabled itself" {
  tab = with_cleo_laid()
  point_at(tab, :wall(0.5, 0.5))  // This moves the test to Chromium, where the focus is real.
  tab.click("Take off")
  tab.press("up")
  expect open_lockers(tab) == at_first
}

test "a drag whose release is lost ends, and changes nothing" {
  tab = with_cleo_laid()
  source = each(wall, "Cleo's stencil")
  if source == wall {
    press_at(tab, :wall(300.0, 300.0))
  } else {
    start_drag(tab, :card("Cleo"), :wall(500.0, 500.0))
  }

  point_at(tab, :wall(900.0, 900.0))
  expect open_lockers(tab) == [89, 90, 99, 100]
  tab.fire_event(source, "lostpointercapture")
  point_at(tab, :wall(700.0, 700.0))
  expect open_lockers(tab) == at_first and tab.count(css(".carried")) == 0
}

test "a pointer that presses again gives up the stencil that it held" {
  tab = open_tab("/")
  start_drag(tab, :card("Cleo"), :wall(900.0, 900.0))
  tab.fire_event("Ben's stencil", "pointerdown")
  expect open_lockers(tab) == [] and chosen_name(tab) == "Ben"
}

fn with_ben_laid() -> BrowserTab {
  tab = open_tab(homemade_link)
  press_keys(tab, "n up")
  tab
}

test "a press that strays 0.2 of a door is a tap" {
  tab = with_ben_laid()
  drag(tab, :locker(33), :wall(270.0, 350.0))
  expect open_lockers(tab) == [32, 33, 34, 35, 42, 43, 44, 45]
}

test "a press that strays 0.3 of a door is a drag, and no step if it changes nothing" {
  tab = with_ben_laid()
  drag(tab, :locker(33), :wall(280.0, 350.0))
  expect open_lockers(tab) == [23, 24, 33, 34, 43, 44, 53, 54]
  tab.click("Undo")
  expect open_lockers(tab) == []
}

test "a stencil that's turned and dragged off the wall keeps the turn, and that's one step" {
  tab = with_ben_laid()
  press_at(tab, :locker(33))
  tab.press("r")
  point_at(tab, :wall(1300.0, 350.0))
  tab.pointer_up()
  expect open_lockers(tab) == [] and card_of(tab, "Ben") == "4 wide and 2 high, off the wall"
  tab.click("Undo")
  expect card_of(tab, "Ben") == "2 wide and 4 high, at row 3 and column 3"
}

test "a press on bare lockers brings the chosen stencil at once, and is no step if it leaves" {
  tab = open_tab(homemade_link)
  press_at(tab, :locker(78))
  expect open_lockers(tab) == [67, 68, 69, 77, 78, 79, 87, 88, 89]
  point_at(tab, :wall(1300.0, 750.0))
  tab.pointer_up()
  expect open_lockers(tab) == [] and tab.is_disabled("Undo")
}
