import test_tabs { BrowserTab, css, open_tab }
import ./player {
  card_of, chosen_name, dotted_lockers, eye, lockers, open_lockers, press_keys, standing_of,
}
import ./samples { stencil_of }
import ./stencil { Pose }

test "a door opens, shuts and opens again as stencils pile up" with test_tabs {
  tab = open_tab("/")
  expect standing_of(tab) == "3 stencils to lay · 36 doors to flip"
  press_keys(tab, "r up left left")
  expect open_lockers(tab).has(45)
  expect dotted_lockers(tab) == lockers(3, ["....##", "...#..#", "...#..#", "....##"])
  press_keys(tab, "n up right down")
  expect not open_lockers(tab).has(45)
  expect standing_of(tab) == "1 stencil to lay · 4 doors to flip"
  press_keys(tab, "n up right right down")
  expect open_lockers(tab).has(45) and dotted_lockers(tab) == [35, 36, 55, 56]
  expect standing_of(tab) == "Every stencil is on · 4 doors to flip"
}

test "a stencil stops at the edge, and pushing at it isn't a move to undo" with test_tabs {
  tab = open_tab("/")
  tab.focus("Cleo's stencil")
  press_keys(tab, "up up up up up")
  expect open_lockers(tab) == [3, 4, 13, 14]
  expect card_of(tab, "Cleo") == "2 wide and 2 high, at row 1 and column 3"
  tab.press("ctrl+z")
  expect open_lockers(tab) == [13, 14, 23, 24]
  tab.click("Redo")
  expect open_lockers(tab) == [3, 4, 13, 14] and tab.is_disabled("Redo")
}

test "taking a stencil off and clearing the wall can both be undone" with test_tabs {
  tab = open_tab("/")
  button = each("Take off", "Clear")
  expect tab.is_disabled(button) and tab.is_disabled("Undo")
  press_keys(tab, "n n up")
  tab.click(button)
  expect open_lockers(tab) == [] and dotted_lockers(tab) == eye()
  expect tab.count(css(".laid")) == 0
  tab.click("Undo")
  expect open_lockers(tab) == [23, 24, 33, 34] and tab.count(css(".laid")) == 1
}

test "Backspace takes off just the chosen stencil" with test_tabs {
  tab = open_tab("/")
  press_keys(tab, "up n n up n backspace")
  expect open_lockers(tab) == [23, 24, 33, 34]
}

test "Enter on a stencil that isn't the chosen one chooses it, and turns nothing" with test_tabs {
  tab = open_tab("/")
  tab.focus("Ada's stencil")
  press_keys(tab, "n enter")
  expect chosen_name(tab) == "Ada" and tab.is_disabled("Undo")
}

test "a hint leaves a stencil that's right, and moves one that's wrong" with test_tabs {
  tab = open_tab("/")
  press_keys(tab, "r r r up left left n up")
  tab.click("Hint")
  expect dotted_lockers(tab) == [45, 46, 55, 56]
  expect chosen_name(tab) == "Ben"
}

test "the dots can be turned off, and stay off" with test_tabs {
  tab = open_tab("/")
  tab.click("Dot the wrong doors")
  tab.reload()
  expect dotted_lockers(tab) == []
  tab.click("Dot the wrong doors")
  expect dotted_lockers(tab) == eye()
}

test "a finished picture with stencils left over says why it isn't a win" {
  var game = Game([stencil_of(["##"]), stencil_of(["#"]), stencil_of(["#"])])
  game.lay(0, Pose {})
  expect standing(game) == "That's the picture, but every stencil must be used."
}

// The browser tells whatever has the focus when its window is left, and again when it's back.
fn look_away(tab: BrowserTab) {
  for event in ["blur", "focus"] { tab.fire_event(css(":focus"), event) }
}

test "the stencil that N chose is still chosen after a look at another window" with test_tabs {
  tab = open_tab("/")
  tab.focus("Ben's stencil")
  tab.press("n")
  look_away(tab)
  expect chosen_name(tab) == "Cleo"
}

test "moving the focus to a stencil chooses it, and leaving the window never does" with test_tabs {
  tab = open_tab("/")
  for name in ["Ben", "Cleo", "Cleo", "Ada"] {
    tab.focus("Turn")
    tab.focus("{name}'s stencil")
    expect chosen_name(tab) == name
    for _ in 0..4 {
      tab.press("n")
      chosen = chosen_name(tab)
      look_away(tab)
      expect chosen_name(tab) == chosen
    }
  }
}
