// One puzzle that's open in two tabs.
import random
import test_tabs { BrowserTab, open_tab }
import ./gestures { press_at }
import ./player {
  attempt_of, eye, eye_keys, open_lockers, pinned_initials, press_keys, take_hints, tally_of,
  unpin_all,
}

with test_tabs

fn two_tabs() -> (BrowserTab, BrowserTab) { (open_tab("/puzzles/1"), open_tab("/puzzles/1")) }

// Two hints leave just Cleo's stencil, and these keys lay it.
const last_keys = "up right right down down"

test "a move in one tab keeps what was laid in the other" {
  (first, second) = two_tabs()
  take_hints(first, 2)
  hinted = open_lockers(first)
  expect hinted.size == 32 and open_lockers(second) == hinted
  press_keys(second, "n n r")
  first.reload()
  expect open_lockers(first) == hinted
}

test "a hint in one tab costs the star in the other" {
  (first, second) = two_tabs()
  take_hints(first, 2)
  if each(false, true) {
    unpin_all(second)
    second.click("Clear")
    press_keys(second, eye_keys)
  } else {
    press_keys(second, "n n {last_keys}")
  }

  expect second.is_visible("Solved!")
    and tally_of(open_tab("/puzzles")) == "1 of 24 solved, 0 without a hint"
  expect attempt_of(second) == "With hints"
}

test "a win in one tab leaves the other no hinted wall to finish, or to undo into" {
  (first, second) = two_tabs()
  take_hints(first, 2)
  unpin_all(first)
  first.click("Clear")
  press_keys(second, eye_keys)
  expect open_lockers(first) == [] and first.is_disabled("Undo")
  expect tally_of(open_tab("/puzzles")) == "1 of 24 solved, 0 without a hint"
  press_keys(first, eye_keys)
  expect tally_of(open_tab("/puzzles")) == "1 of 24 solved, 1 without a hint"
}

test "a win stays on show, and Play again joins the attempt that the other tab began" {
  (first, second) = two_tabs()
  take_hints(first, 3)
  take_hints(second, 2)
  expect first.is_visible("Solved!") and open_lockers(first) == eye()
  first.click("Play again")
  expect open_lockers(first).size == 32 and open_lockers(second).size == 32
  press_keys(first, "n n {last_keys}")
  expect first.is_visible("Solved!")
    and tally_of(open_tab("/puzzles")) == "1 of 24 solved, 0 without a hint"
}

test "Undo can't take back another tab's move, but outlasts a move in another puzzle" {
  (first, second) = two_tabs()
  press_keys(first, "n n up")
  press_keys(open_tab("/puzzles/2"), "up")
  expect not first.is_disabled("Undo")
  press_keys(second, "n n right")
  expect first.is_disabled("Undo") and open_lockers(first) == [24, 25, 34, 35]
}

test "another tab's move ends a drag" {
  (first, second) = two_tabs()
  press_at(first, :wall(500.0, 500.0))
  expect open_lockers(first).size == 44
  press_keys(second, "n n up")
  first.pointer_up()
  expect open_lockers(first) == [23, 24, 33, 34]
}

test "a tab that missed another's moves catches up, and doesn't save over them" {
  elsewhere = open_tab("/puzzles/1", browser: "elsewhere")
  take_hints(elsewhere, 2)
  tab = open_tab("/puzzles/1")
  press_keys(tab, "n n up up ctrl+z")
  tab.store(:local, "progress", elsewhere.stored(:local, "progress"), is_heard: false)
  tab.click(each("Turn", "Take off", "Pin", "Undo", "Redo", "Clear", "Hint"))
  expect open_lockers(tab) == open_lockers(elsewhere)
  expect tab.stored(:local, "progress") == elsewhere.stored(:local, "progress")
}

test "Play again joins an attempt that the tab hadn't heard of" {
  elsewhere = open_tab("/puzzles/1", browser: "elsewhere")
  take_hints(elsewhere, 2)
  tab = open_tab("/puzzles/1")
  take_hints(tab, 3)
  tab.store(:local, "progress", elsewhere.stored(:local, "progress"), is_heard: false)
  tab.click("Play again")
  expect open_lockers(tab) == open_lockers(elsewhere)
}

type Move = hint | up | turn | take_off | pin | slide | next | undo | redo | reload | win

fn make(tab: BrowserTab, move: Move) {
  match move {
    :hint => tab.click("Hint")
    :up => tab.press("up")
    :turn => tab.press("r")
    :take_off => tab.press("backspace")
    :pin => tab.press("p")
    :slide => tab.press("shift+down")
    :next => tab.press("n")
    :undo => tab.press("ctrl+z")
    :redo => tab.press("ctrl+shift+z")
    :reload => tab.reload()
    :win => {
      unpin_all(tab)
      if tab.is_disabled("Clear") { tab.press("up") }
      tab.click("Clear")
      press_keys(tab, eye_keys)
    }
  }
}

test "whatever two tabs do, they show one wall, and a star needs a win with no hint" {
  set_time_limit(120s)

  // A run takes seconds, so there are a few seeds, and not the hundreds that a parameter would get.
  var rng = random.new(each(0..10))
  steps = List.filled_by(16, _ => (rng.below(2) == 0, Move.all[rng.below(Move.all.size)]))
  (first, second) = two_tabs()
  first.click("Sound")  // Sound would move the test to Chromium, which is slower.
  var took_hint = false, wins = 0, unaided_wins = 0
  for (is_first, move) in steps + [(true, Move.win)] {
    tab = if is_first { first } else { second }
    make(tab, move)
    if move == :hint { took_hint = true }
    if tab.is_visible("Solved!") {
      expect attempt_of(tab) == if took_hint { "With hints" } else { "Without a hint" }
      wins += 1
      if not took_hint { unaided_wins += 1 }
      took_hint = false
      tab.click("Play again")
      expect open_lockers(tab) == []
    }

    expect open_lockers(first) == open_lockers(second)
    expect pinned_initials(first) == pinned_initials(second)
  }

  expect wins >= 1
    and tally_of(open_tab("/puzzles")) == "1 of 24 solved, {min(unaided_wins, 1)} without a hint"
}
