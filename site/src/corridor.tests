// A press can't shift the wall or the cards if nothing but the window decides where they are.
import test_tabs { BoundingBox, BrowserTab, css, open_tab, wait }
import ./player { draw_across }

with test_tabs

// The widths lie on each side of every change of layout, and the heights are short and tall.
const windows: List<(Int, Int)> = [
  (240, 320), (280, 653), (320, 568), (352, 640), (353, 640), (400, 664), (401, 844), (640, 360),
  (641, 900), (816, 1100), (817, 360), (817, 1100), (992, 900), (993, 633), (1366, 620),
  (1920, 1080),
]

// Where the wall and the cards are on the page. The page's own size is there too, since one that
// gets shorter moves them all if it's scrolled to the bottom.
fn layout_in(tab: BrowserTab, width: Int, height: Int) -> List<BoundingBox> {
  tab.resize(width, height)
  boxes = tab.bounding_boxes(css("html, #wall, .holder"))
  boxes.map(box => BoundingBox { ..box, y: box.y - boxes[0].y })
}

fn layouts(tab: BrowserTab) -> List<List<BoundingBox>> {
  windows.map(((width, height)) => layout_in(tab, width, height))
}

fn expect_layouts(tab: BrowserTab, expected: [List<BoundingBox>]) {
  for index, (width, height) in windows {
    expect (width, height, layout_in(tab, width, height)) == (width, height, expected[index])
  }
}

test "in any window, nothing that's done in the workshop moves the wall" {
  set_time_limit(120s)

  tab = open_tab("/make")
  at_first = layouts(tab)
  tab.type("Stencils", "8")
  expect_layouts(tab, at_first)
  for first in [21, 31, 41] { draw_across(tab, first, first + 9) }
  tab.type("Title", "W".repeat(40))
  expect_layouts(tab, at_first)
  for count in 2..=8 {
    tab.type("Stencils", "{count}")
    tab.click("Cut into stencils")
    wait(1s)
    expect tab.count(css(".swatch")) == count
    expect_layouts(tab, at_first)
  }

  tab.click("Clear")
  expect tab.is_visible("Bring it back")
  expect_layouts(tab, at_first)
}

test "in any window, a cut's stencils and buttons fit the room that's kept for them" {
  tab = open_tab("/make")
  for first in [21, 31, 41] { draw_across(tab, first, first + 9) }
  tab.type("Stencils", each("2", "8"))
  tab.click("Cut into stencils")
  wait(1s)
  for (width, height) in windows {
    tab.resize(width, height)
    (room, last) = (tab.bounding_box(css(".result-space")), tab.bounding_box("Play it"))
    expect last.y + last.height <= room.y + room.height
    grade = tab.bounding_box(css(".difficulty"))
    expect tab.bounding_boxes(css(".swatch"))
      .all(box => min(box.width, box.height) >= 32.0 and box.y + box.height <= grade.y)
  }
}
