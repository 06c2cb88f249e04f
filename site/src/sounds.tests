import test_tabs { BrowserTab, becomes_true, css, open_tab, wait }
import ./player { homemade_keys, homemade_link, open_with_reduced_motion, press_keys, take_hints }

// `notes` has the pitch of each note that the page has played, and `spans` when it starts and
// stops, in seconds from when it was sent.
shared type Listener {
  notes: List<F64> = [],
  spans: List<(F64, F64)> = [],
  is_ringing: Bool = false,
}

Listener is Speaker {
  fn play(edit self, frequency: F64, seconds: F64, delay: F64) {
    @notes.push(frequency)
    @spans.push((delay, delay + seconds))
    @is_ringing = true
  }

  fn hush(edit self) { @is_ringing = false }
}

with test_tabs, Speaker = Listener {}

fn watch_the_run(tab: BrowserTab) {
  tab.set_frame_rate(10)
  expect becomes_true(20s, () => tab.is_visible("Run in a new order"))
}

test "no note is played while Sound is off, and a move is heard once it's on" {
  tab = open_tab("/")
  tab.click("Sound")
  tab.reload()
  tab.visit(homemade_link)
  press_keys(tab, homemade_keys)
  watch_the_run(tab)
  expect Speaker.notes == []

  tab.click("Sound")
  tab.click("Play again")
  Speaker.notes.clear()
  tab.press("up")
  expect Speaker.notes.size == 2
}

test "a win is heard: its last move, the doors in the run, and the chime" {
  tab = open_tab(homemade_link)
  press_keys(tab, homemade_keys)
  expect Speaker.notes.size == 10  // Five of the keys are moves, and a clack is two notes.
  watch_the_run(tab)
  chime_start = Speaker.notes.size - 4
  expect chime_start > 10 and Speaker.notes[chime_start..] == chime_notes
}

test "the rest of a run is silent once Sound is turned off, in any tab" {
  tab = open_tab(homemade_link)
  press_keys(tab, homemade_keys)
  switching = if each(false, true) { open_tab("/puzzles") } else { tab }
  switching.click("Sound")
  Speaker.notes.clear()
  watch_the_run(tab)
  expect Speaker.notes == []
}

test "turning Sound off cuts a chime short, every time" {
  tab = open_tab(homemade_link)
  press_keys(tab, homemade_keys)
  for _ in 0..2 {
    tab.click("Skip the run")
    expect Speaker.is_ringing
    tab.click("Sound")
    expect not Speaker.is_ringing
    tab.click("Sound")
    tab.click("Run in a new order")
  }
}

test "a slide is heard as one move, and one with no room isn't heard" {
  tab = open_tab(homemade_link)
  press_keys(tab, "up left n up")
  Speaker.notes.clear()
  for _ in 0..2 {
    tab.press("shift+left")
    expect Speaker.notes.size == 2
  }
}

const chime_notes: List<F64> = [523.25, 659.25, 783.99, 1046.5]

test "with reduced motion, a win has no run, and one chime follows its last move" {
  tab = open_with_reduced_motion(homemade_link)
  has_sound = each(true, false)
  if not has_sound { tab.click("Sound") }
  press_keys(tab, homemade_keys)
  expect tab.is_visible("Solved!") and tab.is_visible("Run in a new order")
  wait(2s)
  expect tab.count(css(".running")) == 0
  if has_sound {
    expect Speaker.notes.size == 14 and Speaker.notes[10..] == chime_notes
  } else {
    tab.click("Sound")
    expect Speaker.notes == []
  }
}

// The chime comes last, and waits for the clack before it to die away.
fn expect_one_chime() {
  (notes, spans) = (copy Speaker.notes, copy Speaker.spans)
  expect notes.count(note => note == chime_notes[0]) == 1
  start = notes.size - chime_notes.size
  expect notes[start..] == chime_notes
  expect spans[..start].all(clack => clack.1 <= spans[start].0)
  Speaker.notes.clear()
  Speaker.spans.clear()
}

test "however the finished picture is reached, it chimes once each time" {
  set_time_limit(120s)

  (has_reduced_motion, skips) = each((true, true), (true, false), (false, true), (false, false))
  tab = if has_reduced_motion {
    open_with_reduced_motion(homemade_link)
  } else {
    open_tab(homemade_link)
  }

  for way in ["keys", "Run in a new order", "hints"] {
    match way {
      "keys" => press_keys(tab, homemade_keys)
      "hints" => {
        tab.click("Play again")
        take_hints(tab, 2)
      }
      else => tab.click(way)
    }

    if skips and tab.is_visible("Skip the run") { tab.click("Skip the run") }
    watch_the_run(tab)
    wait(2s)
    expect_one_chime()
  }
}
