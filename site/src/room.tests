// README.md's rule 14, in windows of many sizes. A press can't shift the wall or the cards if
// nothing but the window decides where they are. What fits in a window is in windows.tests.
import test_tabs { BoundingBox, BrowserTab, css, open_tab }
import ./gestures { Spot, click_and_slip, drag, on_screen, point_at, press_at, scroll_to_bottom }
import ./maker { cut_into, offered }
import ./player {
  is_chosen, lockers_from, notice_of, open_lockers, press_keys, standing_of, trace_line,
}

with test_tabs

// The widths lie on each side of every change of layout, and the heights are short and tall.
const windows: List<(Int, Int)> = [
  (240, 320), (280, 653), (320, 568), (352, 640), (353, 640), (400, 664), (401, 844), (640, 360),
  (641, 900), (816, 1100), (817, 360), (817, 1100), (992, 900), (993, 633), (1366, 620),
  (1920, 1080),
]

// Where the wall and the cards are on the page. The page's own size is there too, since one that
// gets shorter moves them all if it's scrolled to the bottom.
fn layout_in(tab: BrowserTab, width: Int, height: Int) -> List<BoundingBox> {
  tab.resize(width, height)
  boxes = tab.bounding_boxes(css("html, #wall, .stencil-card"))
  boxes.map(box => BoundingBox { ..box, y: box.y - boxes[0].y })
}

fn layouts(tab: BrowserTab) -> List<List<BoundingBox>> {
  windows.map(((width, height)) => layout_in(tab, width, height))
}

fn expect_layouts(tab: BrowserTab, expected: [List<BoundingBox>]) {
  for index, (width, height) in windows {
    expect (width, height, layout_in(tab, width, height)) == (width, height, expected[index])
  }
}

test "in any window, nothing that's done in the workshop moves the wall" {
  set_time_limit(120s)

  tab = open_tab("/make")
  at_first = layouts(tab)
  tab.type("Stencils", "8")
  expect_layouts(tab, at_first)
  for first in [21, 31, 41] { drag(tab, :locker(first), :locker(first + 9)) }
  tab.type("Title", "W".repeat(40))
  expect_layouts(tab, at_first)
  for count in 2..=8 {
    cut_into(tab, count)
    expect tab.count(css(".swatch")) == count
    expect_layouts(tab, at_first)
  }

  tab.click("Clear")
  expect tab.is_visible("Bring it back")
  expect_layouts(tab, at_first)
}

test "in any window, a cut's stencils and buttons fit the room that's kept for them" {
  tab = open_tab("/make")
  for first in [21, 31, 41] { drag(tab, :locker(first), :locker(first + 9)) }
  cut_into(tab, each(2, 8))
  for (width, height) in windows {
    tab.resize(width, height)
    (room, last) = (tab.bounding_box(css(".room-for-cut")), tab.bounding_box("Play it"))
    expect last.y + last.height <= room.y + room.height
    grade = tab.bounding_box(css(".difficulty"))
    expect tab.bounding_boxes(css(".swatch"))
      .all(box => min(box.width, box.height) >= 32.0 and box.y + box.height <= grade.y)
  }
}

// Ben's and Cleo's stencils cancel, so Up makes the picture with Ada's alone.
const with_spares =
  "/shared/3-00000c1070c10000000000000-00000000e1870000000000000-00000000e1870000000000000"

test "in any window, nothing that's said about a puzzle moves the wall or the cards" {
  set_time_limit(120s)

  address = each(with_spares, "/puzzles/24")
  tab = open_tab(address)
  at_first = layouts(tab)
  tab.press("up")
  if address == with_spares { expect standing_of(tab).starts_with("That's the picture") }
  expect_layouts(tab, at_first)
  tab.click("Trace what's left")
  expect trace_line(tab).ends_with("lie on it")
  expect_layouts(tab, at_first)
  for keys in ["shift+left shift+left shift+left", "p left"] {
    press_keys(tab, keys)
    expect notice_of(tab) != ""
    expect_layouts(tab, at_first)
  }

  tab.click("Hint")
  tab.click("Trace what's left")
  expect notice_of(tab).starts_with("The known solution") and trace_line(tab) == ""
  expect_layouts(tab, at_first)
}

// The press goes on to a drag and a release, and nothing moves on the screen at any stage.
fn expect_still_under(tab: BrowserTab, spot: Spot) {
  pressable = css("#wall, .stencil-card")
  before = tab.bounding_boxes(pressable)
  (start, end) = (on_screen(tab, spot), on_screen(tab, spot, right: 30.0))
  press_at(tab, start)
  expect tab.bounding_boxes(pressable) == before
  point_at(tab, end)
  expect tab.bounding_boxes(pressable) == before
  tab.pointer_up()
  expect tab.bounding_boxes(pressable) == before
}

test "on a scrolled page, the wall and the cards hold still under a press that ends a notice" {
  set_time_limit(120s)

  (width, height) = each((320, 568), (844, 390), (1280, 600))
  tab = open_tab("/puzzles/24")
  tab.resize(width, height)
  tab.click("Trace what's left")
  for is_on_card in [false, true] {
    press_keys(tab, "up " + "shift+left ".repeat(9))
    expect notice_of(tab) != ""
    scroll_to_bottom(tab)
    expect_still_under(tab, if is_on_card { :card("Hugo") } else { :locker(95) })
  }
}

fn scrolled_to_a_notice(width: Int, height: Int, keys: Str) -> BrowserTab {
  tab = open_tab("/puzzles/1")
  tab.resize(width, height)
  tab.click("Trace what's left")
  press_keys(tab, keys)
  scroll_to_bottom(tab)
  expect notice_of(tab) != ""
  tab
}

test "in a short window, a click on a card that slips only chooses its stencil" {
  (width, height) = each((1366, 620), (1280, 600))
  tab = scrolled_to_a_notice(width, height, "up n up p left")
  before = open_lockers(tab)
  click_and_slip(tab, :card("Ada"))
  expect standing_of(tab) == "1 stencil to lay · 36 doors to flip"
  expect is_chosen(tab, "Ada") and open_lockers(tab) == before
}

test "in a short window, a click on the chosen card that slips turns its stencil once" {
  tab = scrolled_to_a_notice(1366, 620, "r up shift+left")
  click_and_slip(tab, :card("Ada"))
  expect standing_of(tab) == "2 stencils to lay · 32 doors to flip"
  by_key = open_tab("/puzzles/1", browser: "by key")
  press_keys(by_key, "r up r")
  expect open_lockers(tab) == open_lockers(by_key)
}

test "the stroke after a cut flips the doors that it was drawn across" {
  (width, height) = each((390, 844), (820, 1100), (960, 900))
  tab = open_tab("/make")
  tab.resize(width, height)
  drag(tab, :locker(21), :locker(30))
  link = cut_into(tab, 3)
  if width == 390 { scroll_to_bottom(tab) }
  drag(tab, on_screen(tab, :locker(82)), :locker(88))
  expect open_lockers(tab) == lockers_from(21, 30) + lockers_from(82, 88)
  tab.click("Undo")
  expect open_lockers(tab) == lockers_from(21, 30) and offered(tab) == link
}

test "after a cut into eight, a click that slips opens one door" {
  tab = open_tab("/make")
  tab.resize(1366, 620)
  for first in [21, 31, 41] { drag(tab, :locker(first), :locker(first + 9)) }
  cut_into(tab, 8)
  click_and_slip(tab, :locker(65))
  expect open_lockers(tab) == lockers_from(21, 50) + [65]
}
