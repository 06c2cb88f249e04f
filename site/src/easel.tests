// Drawing on the easel.
import test_tabs { open_tab }
import ./gestures { drag, point_at, press_at, start_drag, wall }
import ./maker { staircase, with_a_staircase }
import ./player { open_lockers }

with test_tabs

test "a quick stroke leaves no gaps, and one from an open door shuts doors" {
  tab = open_tab("/make")
  drag(tab, :locker(16), :wall(1300.0, 150.0))
  drag(tab, :locker(18), :locker(13))
  expect open_lockers(tab) == [19, 20]
  tab.click("Undo")
  expect open_lockers(tab) == [16, 17, 18, 19, 20]
}

test "a second finger doesn't draw, and an interrupted stroke is kept" {
  tab = open_tab("/make")
  tab.finger_down(wall, 50.0, 50.0)
  tab.finger_down(wall, 950.0, 950.0, finger: 2)
  tab.finger_move(wall, 250.0, 50.0)
  tab.finger_up(finger: 2)
  tab.cancel_touch()
  tab.reload()
  expect open_lockers(tab) == [1, 2, 3]
}

test "a stroke is kept though its release never comes" {
  tab = open_tab("/make")
  start_drag(tab, :locker(1), :locker(4))
  expect open_lockers(tab) == [1, 2, 3, 4]
  tab.reload()
  expect open_lockers(tab) == [1, 2, 3, 4]
}

// The browser takes the pointer from an element when it finds that the button is no longer down.
test "a mouse whose release was lost stops drawing" {
  tab = open_tab("/make")
  press_at(tab, :locker(1))
  tab.fire_event(wall, "lostpointercapture")
  point_at(tab, :locker(4))
  expect open_lockers(tab) == [1]
}

test "what a stroke has drawn stays, and is one step to undo, however the stroke ends" {
  tab = with_a_staircase()
  press_at(tab, :locker(98))
  for locker in [99, 100] {
    point_at(tab, :locker(locker))
    expect open_lockers(open_tab("/make")) == open_lockers(tab)
  }

  ending = each("pointerup", "pointercancel", "lostpointercapture", "pointerdown")
  tab.fire_event(wall, ending)
  tab.pointer_up()
  if ending == "pointerdown" { tab.click("Undo") }  // That press began a stroke of its own.
  expect open_lockers(tab) == staircase + [98, 99, 100]
  tab.click("Undo")
  expect open_lockers(tab) == staircase
}
