// Pinning stencils on the page.
import random
import test_tabs { BrowserTab, css, open_blank_tab, open_tab }
import ./gestures { drag, press_at, start_drag }
import ./player {
  adas_place, attempt_of, card_of, cards, chosen_name, homemade_code, homemade_link, notice_of,
  open_lockers, pinned_initials, press_keys, saved_after,
}

with test_tabs

const refusal = "Ada's stencil is pinned."

fn with_ada_pinned() -> BrowserTab {
  tab = open_tab(homemade_link)
  press_keys(tab, "up p")
  tab
}

test "only a laid stencil can be pinned, and Pin and Unpin are each a step" {
  tab = open_tab(homemade_link)
  tab.press("p")
  expect tab.is_disabled("Pin") and tab.is_disabled("Undo")
  tab.press("up")
  tab.click("Pin")
  expect pinned_initials(tab) == "A"
  expect card_of(tab, "Ada") == "3 wide and 3 high, pinned at row 3 and column 3"
  tab.click("Unpin")
  for (key, pinned) in [("ctrl+z", "A"), ("ctrl+z", ""), ("ctrl+shift+z", "A")] {
    tab.press(key)
    expect pinned_initials(tab) == pinned and open_lockers(tab) == adas_place
  }
}

test "no key, button, tap or drag moves a pinned stencil, and trying is no step" {
  set_time_limit(120s)

  tab = with_ada_pinned()
  gestures: List<Text> = [
    "left", "r", "backspace", "Turn", "Take off", "click", "tap", "enter", "card", "held", "wall",
  ]
  for gesture in gestures {
    press_keys(tab, "n")
    tab.click("Ada's stencil")
    expect chosen_name(tab) == "Ada" and notice_of(tab) == ""
    match gesture {
      "Turn" | "Take off" => tab.click(gesture)
      "click" => tab.click("Ada's stencil")
      "tap" => tab.tap("Ada's stencil")
      "card" => {
        start_drag(tab, :card("Ada"), :locker(78))
        expect open_lockers(tab) == adas_place and tab.count(css(".carried")) == 0
        tab.pointer_up()
      }
      "held" => {
        press_at(tab, :card("Ada"))
        tab.press("r")
        expect tab.count(css(".carried")) == 0
        tab.pointer_up()
      }
      "wall" => { drag(tab, :locker(34), :locker(78)) }
      else => tab.press(gesture)
    }

    expect open_lockers(tab) == adas_place and notice_of(tab) == refusal
  }

  tab.click("Undo")
  expect pinned_initials(tab) == "" and open_lockers(tab) == adas_place and notice_of(tab) == ""
  tab.click("Undo")
  expect open_lockers(tab) == [] and tab.is_disabled("Undo")
}

test "N, a press on the wall and Clear all pass over a pinned stencil" {
  tab = with_ada_pinned()
  expect tab.count(css(".laid")) == 1
  for _ in 0..2 {
    tab.press("n")
    expect chosen_name(tab) == "Ben" and tab.count(css(".laid")) == 0
  }

  expect open_lockers(tab) == adas_place
  drag(tab, :locker(34), :locker(34))
  expect tab.count(css(".stencil-card.is-laid")) == 2 and not open_lockers(tab).has(34)
  tab.click("Clear")
  expect open_lockers(tab) == adas_place and chosen_name(tab) == "Ben" and tab.is_disabled("Clear")
  tab.click("Ada's stencil")
  expect tab.count(css(".laid.chosen")) == 1 and tab.is_enabled("Unpin") and notice_of(tab) == ""
}

test "a drag takes the stencil that's under the chosen, pinned one" {
  tab = open_tab(homemade_link)
  press_keys(tab, "n up n up p")
  drag(tab, :locker(34), :locker(39))
  expect chosen_name(tab) == "Ben" and notice_of(tab) == ""
  expect open_lockers(tab).filter(number => (number - 1) % 10 < 5) == adas_place
}

test "Clear chooses the first unpinned stencil, and N visits them all once all are pinned" {
  tab = open_tab("/")
  press_keys(tab, "up p n n up")
  tab.click("Clear")
  expect chosen_name(tab) == "Ben"
  press_keys(tab, "up p n up p")
  expect tab.is_disabled("Clear")
  for name in ["Ada", "Ben", "Cleo"] {
    tab.press("n")
    expect chosen_name(tab) == name
  }
}

test "P ends a drag, and pins the stencil where the drag began" {
  tab = open_tab(homemade_link)
  tab.press("up")
  start_drag(tab, :locker(34), :locker(78))
  tab.press("p")
  tab.pointer_up()
  expect open_lockers(tab) == adas_place and pinned_initials(tab) == "A"
}

test "a pin doesn't cost the star, and a win ends it" {
  tab = with_ada_pinned()
  press_keys(tab, "n up r right right")
  expect attempt_of(tab) == "Without a hint"
  if each(false, true) { tab.reload() } else { tab.click("Play again") }
  expect pinned_initials(tab) == "" and tab.is_disabled("Pin")
}

test "tabs share pins, which outlast a reload" {
  (first, second) = (open_tab(homemade_link), open_tab(homemade_link))
  first.press("up")
  expect open_lockers(second) == adas_place
  first.press("p")
  second.press("left")
  expect notice_of(second) == refusal
  first.reload()
  expect pinned_initials(first) == "A" and open_lockers(first) == adas_place
  first.press("p")
  expect pinned_initials(second) == "" and notice_of(second) == ""
}

test "a tab that missed a pin only catches up, and then refuses" {
  tab = open_tab(homemade_link)
  tab.press("up")
  tab.store(:local, "progress", saved_after("up p"), is_heard: false)
  tab.press(each("left", "p"))
  expect open_lockers(tab) == adas_place and pinned_initials(tab) == "A" and notice_of(tab) == ""
  tab.press("left")
  expect notice_of(tab) == refusal
  tab.reload()
  expect open_lockers(tab) == adas_place and pinned_initials(tab) == "A"
}

test "a tab that missed an Unpin only catches up, and doesn't say that it's pinned" {
  tab = with_ada_pinned()
  tab.store(:local, "progress", saved_after("up p p"), is_heard: false)
  tab.press("left")
  expect open_lockers(tab) == adas_place and pinned_initials(tab) == "" and notice_of(tab) == ""
}

test "a wall from before pins has none, and nor has a saved stencil that's off the wall" {
  ada = `{"pose":{"turns":1,"column":2,"row":2},"is_laid":true}`
  ben = each(`{"pose":{},"is_laid":false}`, `{"pose":{},"is_laid":false,"is_pinned":true}`)
  tab = open_blank_tab()
  tab.store(
    :local,
    "progress",
    `{"records":{"` + homemade_code + `":{"layout":` + "[{ada},{ben}]" + `}}}`,
  )
  tab.visit(homemade_link)
  expect open_lockers(tab) == adas_place and pinned_initials(tab) == ""
}

// This is one door to the left of Ada's known place.
const beside_it: List<Int> = [22, 23, 24, 32, 33, 34, 42, 43, 44]

test "a hint only unpins a stencil that's out of place, which costs the star" {
  tab = open_tab(homemade_link)
  press_keys(tab, "up left p n")
  expect notice_of(tab) == ""
  tab.click("Hint")
  expect notice_of(tab) == "The known solution has Ada's stencil elsewhere."
  expect open_lockers(tab) == beside_it and pinned_initials(tab) == "" and chosen_name(tab) == "Ada"
  tab.click("Undo")
  expect open_lockers(tab) == beside_it and pinned_initials(tab) == "A" and notice_of(tab) == ""
  if each(false, true) { tab.reload() }
  press_keys(tab, "p right n up r right right")
  expect attempt_of(tab) == "With hints"

  tab.click("Play again")
  press_keys(tab, "up left p")
  for (open, pinned) in [(beside_it, ""), (adas_place, "A")] {
    tab.click("Hint")
    expect open_lockers(tab) == open and pinned_initials(tab) == pinned
  }

  expect notice_of(tab) == ""
  tab.click("Hint")
  tab.click("Play again")
  expect pinned_initials(tab) == "" and open_lockers(tab) == []
}

test "of twins on one place, a pinned one has first claim to it, and then the earlier" {
  tab = open_tab(
    "/shared/3-00000c0030000000000000000-000000c003000000000000000-0000000000000008700000000"
  )
  press_keys(tab, "up n up p")
  piled = "2 wide and 2 high, at row 3 and column 3"
  tab.click("Hint")
  expect open_lockers(tab) == [23, 24, 27, 28, 33, 34, 37, 38] and pinned_initials(tab) == "AB"
  expect card_of(tab, "Ada") == "2 wide and 2 high, pinned at row 3 and column 7"
  tab.click("Undo")
  expect card_of(tab, "Ada") == piled and pinned_initials(tab) == "B"
  tab.press("p")
  tab.click("Hint")
  expect notice_of(tab) == "The known solution has Ben's stencil elsewhere."
  expect card_of(tab, "Ben") == piled and pinned_initials(tab) == "A"
  expect open_lockers(tab) == []
}

test "whatever two tabs press, a stencil that stays pinned stays where it is" {
  set_time_limit(120s)

  var rng = random.new(each(0..6))
  presses: List<Text> = [
    "up", "left", "r", "backspace", "n", "p", "p", "ctrl+z", "ctrl+shift+z", "Clear", "Hint",
    "reload", "shift+right", "shift+down",
  ]
  (first, second) = (open_tab("/puzzles/2"), open_tab("/puzzles/2"))
  first.click("Sound")  // Sound would move the test to Chromium, which is slower.
  press_keys(first, "up p")
  for _ in 0..30 {
    tab = if rng.below(4) == 0 { second } else { first }
    before = cards(tab)
    match presses[rng.below(presses.size)] {
      "reload" => tab.reload()
      "Hint" => tab.click("Hint")
      "Clear" => if tab.is_enabled("Clear") { tab.click("Clear") }
      key => tab.press(key)
    }

    if tab.is_visible("Solved!") {
      tab.click("Play again")
      expect pinned_initials(first) == ""
    }

    expect cards(first).size == 3 and cards(first) == cards(second)
    for index, card in cards(tab) {
      if card.contains("pinned") and before[index].contains("pinned") {
        expect card == before[index]
      }
    }
  }
}
