// Cutting a drawing, and sharing its link. Strokes are in easel.tests, steps in workbench.tests,
// and the rest of the workshop in the workshop_*.tests files.
import test_tabs { css, open_tab, wait }
import ./gestures { drag, wall }
import ./maker { cut_into, saved_project, staircase, with_a_staircase }
import ./player { dotted_lockers, open_lockers, press_keys, standing_of, take_hints }

with test_tabs

test "a drawing becomes a link that a friend can play and win" {
  tab = with_a_staircase()
  expect standing_of(tab) == "Open at least 1 more door for 3 stencils."
  expect tab.is_disabled("Cut into stencils")
  tab.type("Title", "Up & down?")
  cut_into(tab, 2)
  tab.click("Copy the link")
  difficulty = tab.texts(css(".difficulty"))
  tab.click("Play it")
  link = tab.copied() else ""
  expect link.starts_with("http") and link.ends_with(tab.address())

  friend = open_tab(tab.address(), browser: "friend")
  expect friend.texts(css("h1")) == ["Up & down?"] and dotted_lockers(friend) == staircase
  expect friend.texts(css(".difficulty")) == difficulty
  take_hints(friend, 2)
  expect friend.is_visible("Solved!") and open_lockers(friend) == staircase
}

test "a cut outlasts a reload, but isn't offered for another picture or count" {
  tab = with_a_staircase()
  cut_into(tab, 2)
  tab.reload()
  expect tab.is_visible("Play it")
  tab.click("Clear")
  expect not tab.is_visible("Play it") and open_lockers(tab) == []
  tab.click("Undo")
  expect tab.is_visible("Play it") and open_lockers(tab) == staircase
  tab.type("Stencils", "3")
  expect not tab.is_visible("Play it")
}

test "a cut isn't offered for another picture of the same size" {
  tab = with_a_staircase()
  cut_into(tab, 2)
  expect tab.is_visible("Play it")
  tab.focus(wall)
  press_keys(tab, "space up space")
  expect open_lockers(tab) == [1, 2, 12, 13, 23, 24, 34, 45] and not tab.is_visible("Play it")
}

test "Enter in the title keeps the cut" {
  tab = with_a_staircase()
  cut_into(tab, 2)
  link = tab.attribute("Play it", "href") else ""
  tab.type("Title", "Stairs")
  tab.press("enter")
  wait(1s)
  expect tab.attribute("Play it", "href") == link + "Stairs"
}

test "no key in a field or on the easel replaces a cut, though its button does" {
  tab = with_a_staircase()
  cut_into(tab, 2)
  chosen = saved_project(tab).last_cut
  for target in ["Title", "Stencils", wall] {
    for key in ["enter", "space", "space", "escape", "right", "left", "backspace"] {
      tab.press_in(target, key)
    }

    wait(1s)
    expect saved_project(tab).last_cut == chosen
  }

  tab.press_in("Cut it another way", "enter")
  wait(1s)
  expect saved_project(tab).last_cut != chosen and tab.is_visible("Play it")
}

test "a right click draws nothing, the cursor stops at the edge, and the page says how it stands" {
  tab = open_tab("/make")
  tab.right_click(wall)
  expect open_lockers(tab) == [] and tab.is_disabled("Undo")
  tab.focus(wall)
  press_keys(tab, "right ".repeat(12) + "down ".repeat(12) + "space")
  expect open_lockers(tab) == [100]
  expect standing_of(tab) == "Open at least 8 more doors for 3 stencils."
  drag(tab, :locker(11), :locker(20))
  expect standing_of(tab) == "11 doors are open."
  cut_into(tab, 3)
  tab.click("Copy the link")
  expect tab.is_visible("The link is copied.")
}
