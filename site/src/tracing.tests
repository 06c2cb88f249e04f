import test_tabs { BrowserTab, css, open_blank_tab, open_tab }
import ./gestures { point_at, press_at }
import ./player { attempt_of, homemade_link, notice_of, press_keys, take_hints, trace_line }
import ./samples { stencil_of }

with test_tabs

test "the trace goes round holes, and along the wall's edge" {
  expect trace_of(Game([stencil_of(["###", "#.#", "###"])])).size == 16
  expect trace_of(Game([stencil_of(List.filled(10, "##########"))])).size == 40
}

const switch = "Trace what's left"

fn tracing_on(address: Str) -> BrowserTab {
  tab = open_tab(address)
  tab.click(switch)
  tab
}

// Each side that's drawn, as its start and its direction.
fn drawn(tab: BrowserTab, selector: Str) -> List<Text> {
  if tab.count(css(selector)) == 0 { return [] }
  path = tab.attribute(css(selector), "d") else panic("a path has its sides")
  path.split('M').list()[1..].map(side => "{side}").sorted()
}

fn traced(tab: BrowserTab) -> List<Text> { drawn(tab, ".trace .dashes") }
fn lit(tab: BrowserTab) -> List<Text> { drawn(tab, ".trace .glow") }

test "the trace only changes with the pins, and counts the chosen stencil's sides on it" {
  tab = tracing_on(homemade_link)
  expect trace_line(tab) == "Trace: 20 sides" and lit(tab) == []
  whole = traced(tab)
  expect whole.size == 20
  tab.press("up")
  expect trace_line(tab) == "Trace: 20 sides · 10 of Ada's 12 lie on it" and lit(tab).size == 10
  tab.press("left")
  expect trace_line(tab) == "Trace: 20 sides · 3 of Ada's 12 lie on it" and traced(tab) == whole
  expect lit(tab) == ["200 200h100", "200 500h100", "300 200h100"]
  tab.press("p")
  expect trace_line(tab) == "Trace: 26 sides" and traced(tab).size == 26 and lit(tab) == []
  press_keys(tab, "p right p")
  expect trace_line(tab) == "Trace: 12 sides"
  press_keys(tab, "n up r right")
  expect trace_line(tab) == "Trace: 12 sides · 6 of Ben's 12 lie on it"
  tab.press("right")
  expect attempt_of(tab) == "Without a hint"
  expect tab.count(css(".trace, #trace-length, .tack")) == 0
}

test "the switch is off at first, and remembered, and hints shorten the trace" {
  tab = open_tab(homemade_link)
  tab.press("up")
  expect not tab.is_checked(switch) and tab.count(css(".trace, #trace-length")) == 0
  tab.click(switch)
  tab.visit("/puzzles/9")
  tab.reload()
  expect tab.is_checked(switch)
  for length in [46, 40, 24] {
    expect trace_line(tab) == "Trace: {length} sides" and traced(tab).size == length
    if length > 24 { take_hints(tab, 1) }
  }

  tab.click(switch)
  expect tab.count(css(".trace, #trace-length")) == 0
}

test "the trace doesn't tell that a pinned stencil is out of its known place" {
  tab = tracing_on("/shared/2-00000c0000000000000000000-0000000030000000000000000")
  tab.press("up")
  expect trace_line(tab) == "Trace: 8 sides · 4 of Ada's 6 lie on it"
  tab.press("p")
  expect trace_line(tab) == "Trace: 6 sides" and notice_of(tab) == ""
  expect traced(tab)
    == ["300 200h100", "300 200v100", "300 300v100", "300 400h100", "400 200v100", "400 300v100"]
  press_keys(tab, "n up right")
  expect attempt_of(tab) == "Without a hint" and tab.count(css(".gold")) == 1
}

test "the count and the lit sides follow a drag, and the trace holds still" {
  tab = tracing_on(homemade_link)
  whole = traced(tab)
  press_at(tab, :card("Ada"))
  for (x, count) in [(350.0, 10), (250.0, 3)] {
    point_at(tab, :wall(x, 350.0))
    expect trace_line(tab) == "Trace: 20 sides · {count} of Ada's 12 lie on it"
    expect lit(tab).size == count and traced(tab) == whole
  }

  if each(false, true) { tab.press("escape") } else { point_at(tab, :wall(1200.0, 350.0)) }
  expect trace_line(tab) == "Trace: 20 sides" and lit(tab) == []
}

test "choices that were saved before the trace are kept, and leave it off" {
  tab = open_blank_tab()
  tab.store(:local, "preferences", `{"shows_dots":false,"has_sound":true}`)
  tab.visit("/")
  expect not tab.is_checked("Dot the wrong doors") and not tab.is_checked(switch)
}
