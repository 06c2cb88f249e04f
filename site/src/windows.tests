// What fits and what shows, in windows of many sizes. A new test of that belongs here, and one that
// nothing shifts under a press belongs in room.tests.
import test_tabs { BrowserTab, css, open_tab, wait }
import ./gestures { wall }
import ./maker { with_a_staircase }
import ./player {
  chosen_card, eye_keys, homemade_link, open_with_reduced_motion, poster_mark, press_keys,
  take_hints, trace_line, with_saved_marks,
}

with test_tabs

// Every screen.

test "no screen is too wide for a phone, whichever way it's held" {
  tab = open_tab(each("/", "/puzzles", "/make"))
  for (width, height) in [(320, 640), (844, 390)] {
    tab.resize(width, height)
    expect not tab.overflows_horizontally(css("html, main"))
  }
}

// A puzzle.

test "the wall and all eight stencils fit on the screen together" {
  (width, height) = each((390, 670), (768, 1024), (1280, 650))
  tab = open_tab("/puzzles/24")
  tab.resize(width, height)
  expect tab.bounding_boxes(css("#wall, .stencil-card, .tools"))
    .all(box => box.y + box.height <= F64(height))
}

test "the wall, the trace's line and all eight stencils fit on the screen together" {
  (width, height) = each((390, 670), (768, 1024), (1280, 650))
  tab = open_tab("/puzzles/24")
  tab.click("Trace what's left")
  tab.resize(width, height)
  press_keys(tab, "up p left")
  tab.scroll_by(wall, 0.0, -1000.0)
  expect tab.bounding_boxes(css("#wall, .stencil-card, .tools, #trace-length, #notice"))
    .all(box => box.y + box.height <= F64(height))

  // Beside the wall, the second switch and the notice don't make the page scroll either.
  if width == 1280 {
    expect tab.bounding_box(css(".school")).height <= F64(height)
  }
}

test "a tablet that's held upright shows the stencils large enough to make out" {
  tab = open_tab("/puzzles/24")
  tab.resize(820, 1180)
  expect tab.bounding_box(css("{chosen_card} .swatch")).width >= 40.0
}

// The widths lie on each side of every change of layout.
test "at any size of window, each stencil is large enough to make out" {
  tab = open_tab(each("/puzzles/19", "/puzzles/24"))
  for width in [320, 600, 816, 817, 900, 992, 993, 1400] {
    for height in [360, 632, 633, 1180] {
      tab.resize(width, height)
      expect tab.bounding_boxes(css(".stencil-card .swatch")).all(box => box.width >= 40.0)
    }
  }
}

test "on a narrow phone, the tools are whole, and the cards tell waiting, laid and pinned apart" {
  tab = open_tab("/puzzles/24")
  tab.resize(320, 640)
  tab.click("Trace what's left")
  take_hints(tab, 4)
  press_keys(tab, "n up n up")
  expect not tab.overflows_horizontally(css("html, main, .tools, .tools button"))
  tools = tab.bounding_boxes(css(".tools button"))
  expect tools.size == 7
  expect tools.all(box => box.y == tools[0].y and box.x >= 0.0 and box.x + box.width <= 320.0)
  expect tab.count(css(".stencil-card.is-pinned .tack")) == 4
  expect tab.count(css(".stencil-card.is-laid:not(.is-pinned)")) == 2
    and tab.count(css(".tack")) == 4
  expect tab.count(css(".stencil-card:not(.is-laid)")) == 2
}

test "the tools keep to one row at any width, whether they offer Pin or Unpin" {
  tab = open_tab("/")
  for keys in ["up", "p"] {
    tab.press(keys)
    for width in [320, 352, 353, 640, 641, 817] {
      tab.resize(width, 700)
      tools = tab.bounding_boxes(css(".tools button"))
      expect tools.all(box => box.y == tools[0].y and box.x + box.width <= F64(width))
    }
  }
}

test "at any size of window, the mark is in view and clear of the picture" {
  tab = with_saved_marks()
  tab.visit(each("/puzzles/1", homemade_link, "{homemade_link}?title={"W".repeat(40)}"))
  for (width, height) in [(320, 568), (667, 375), (816, 1180), (817, 1180), (1920, 1080)] {
    tab.resize(width, height)
    box = tab.bounding_box(poster_mark)
    expect not box.overlaps(tab.bounding_box(css(".target")))
    expect not box.overlaps(tab.bounding_box(css("h1")))
    expect not box.overlaps(tab.bounding_box(css("header")))
    expect box.x + box.width <= F64(width)
  }
}

// How far inside its stencil's box each outline runs, in hundredths of a door.
fn insets(tab: BrowserTab) -> List<F64> {
  door = tab.bounding_box(wall).width / 10.0
  films = tab.bounding_boxes(css(".laid .film"))
  var found = List<F64>()
  for index, rim in tab.bounding_boxes(css(".laid .rim")) {
    found.push(((films[index].width - rim.width) / 2.0 * 100.0 / door).round())
  }

  found
}

test "outlines run beside the trace while it's on, on a desk and a phone" {
  (width, height) = each((1280, 800), (320, 640))
  tab = open_with_reduced_motion("/puzzles/1")
  tab.resize(width, height)
  tab.click("Trace what's left")
  press_keys(tab, "r up left left n up right down n")

  // The trace reaches 7.5 into a door, or 11 where it's lit, and these outlines are 9 wide.
  expect insets(tab) == [15.0, 15.0]
  for line in ["32 of Ada's 32", "16 of Ben's 16"] {
    tab.press("n")
    expect trace_line(tab) == "Trace: 56 sides · {line} lie on it" and insets(tab) == [15.0, 15.0]
  }

  tab.click("Trace what's left")
  expect insets(tab) == [6.0, 6.0]
}

// A win.

fn shows_whole_wall(tab: BrowserTab, height: Int) -> Bool {
  box = tab.bounding_box(wall)
  box.y.round() >= 0.0 and (box.y + box.height).round() <= F64(height)
}

test "the run is in view on a phone that's held sideways" {
  tab = open_tab("/")
  tab.resize(667, 375)
  press_keys(tab, eye_keys)
  wait(500ms)
  expect shows_whole_wall(tab, 375)
}

test "on any screen, a win and each new run bring the whole wall into view" {
  (width, height) = each((320, 568), (375, 553), (667, 375), (844, 390), (1280, 650))
  tab = open_with_reduced_motion("/puzzles/24")
  tab.resize(width, height)
  take_hints(tab, 8)
  expect shows_whole_wall(tab, height)

  tab.scroll_by(wall, 0.0, 1000.0)
  tab.click("Run in a new order")
  expect shows_whole_wall(tab, height)
}

// The workshop.

test "the buttons fit in one row on a small phone, and stay put when Clear gives way" {
  tab = with_a_staircase()
  width = each(320, 401, 1280)
  tab.resize(width, 640)
  buttons = css(".floor button")
  before = tab.bounding_boxes(buttons)
  tab.click("Clear")
  expect tab.is_focused("Bring it back") and tab.bounding_boxes(buttons) == before
  expect before.all(box => box.y == before[0].y and 0.0 <= box.x <= F64(width) - box.width)
  expect not tab.overflows_horizontally(css("html, main, .floor button"))
}
