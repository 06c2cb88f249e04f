// What the page tests see and do. Lockers go by the numbers on their doors, from 1 to 100.
import test_tabs { BrowserTab, css, open_tab }

fn numbers(tab: BrowserTab, selector: Str) -> List<Int> {
  tab.texts(css(selector)).map(text => text.to_int() else panic("a door has a number"))
}

pub fn open_lockers(tab: BrowserTab) -> List<Int> { numbers(tab, ".locker.open text") }
pub fn dotted_lockers(tab: BrowserTab) -> List<Int> { numbers(tab, ".locker.dotted text") }

// The numbers of the lockers in a drawing whose first line is row `top` of the wall.
pub fn lockers(top: Int, rows: [Str]) -> List<Int> {
  var found = List<Int>()
  for row, line in rows {
    for column, mark in line.bytes {
      if mark == '#' { found.push((top + row) * 10 + column + 1) }
    }
  }

  found
}

// The first puzzle's picture.
pub fn eye() -> List<Int> {
  lockers(2, ["...####", ".###..###", "###.##.###", "###.##.###", ".###..###", "...####"])
}

pub fn standing_of(tab: BrowserTab) -> Text { tab.texts(css("#standing")).join("") }

pub fn notice_of(tab: BrowserTab) -> Text { tab.texts(css("#notice")).join("") }

pub fn trace_line(tab: BrowserTab) -> Text { tab.texts(css("#trace-length")).join("") }

pub fn chosen_name(tab: BrowserTab) -> Text { tab.texts(css(".holder[aria-current]")).join("") }

// This also works in a small window, where the cards have no names.
pub fn is_chosen(tab: BrowserTab, name: Str) -> Bool {
  tab.attribute("{name}'s stencil", "aria-current") == "true"
}

// The line under "Solved!".
pub fn attempt_of(tab: BrowserTab) -> Text { tab.texts(css("h2 + #attempt")).join("") }

pub fn press_keys(tab: BrowserTab, keys: Str) {
  for key in keys.words() { tab.press(key) }
}

pub fn point_at_locker(tab: BrowserTab, number: Int) {
  tab.point_at(css("#wall"), F64((number - 1) % 10 * 100 + 50), F64((number - 1) / 10 * 100 + 50))
}

// The first letters of the students whose stencils are pinned.
pub fn pinned_initials(tab: BrowserTab) -> Text {
  tab.texts(css(".holder[aria-description*=pinned]")).map(name => name[..1]).join("")
}

// These keys win the first puzzle.
pub const eye_keys = "r up left left n up right down n up right right down down"

pub fn take_hints(tab: BrowserTab, count: Int) {
  for _ in 0..count { tab.click("Hint") }
}

// Clear would leave the stencils that hints have pinned.
pub fn unpin_all(tab: BrowserTab) {
  for name in tab.texts(css(".holder[aria-description*=pinned]")) {
    tab.focus("Turn")
    tab.press_in("{name}'s stencil", "p")
  }
}

// A homemade puzzle, which these keys win, and so do two hints.
pub const homemade_link = "/shared/2-00000c1070c10000000000000-00000000e1870000000000000"
pub const homemade_keys = "up n up r right right"

// What storage holds after these keys on that puzzle, in a browser of their own.
pub fn saved_after(keys: Str) -> Text? {
  elsewhere = open_tab(homemade_link, browser: "elsewhere")
  press_keys(elsewhere, keys)
  elsewhere.stored(:local, "progress")
}

// A place on the screen, in pixels. Unlike a target, it stays where it is if the page shifts.
pub data Spot { x: F64, y: F64 }

pub fn locker_spot(tab: BrowserTab, number: Int) -> Spot {
  wall = tab.bounding_box(css("#wall"))
  Spot {
    x: wall.x + (F64((number - 1) % 10) + 0.5) * wall.width / 10.0,
    y: wall.y + (F64((number - 1) / 10) + 0.5) * wall.height / 10.0,
  }
}

pub fn card_spot(tab: BrowserTab, name: Str) -> Spot {
  card = tab.bounding_box("{name}'s stencil")
  Spot { x: card.x + card.width / 2.0, y: card.y + card.height / 2.0 }
}

pub fn point_at_spot(tab: BrowserTab, spot: Spot) {
  whole = tab.bounding_box(css("html"))
  tab.point_at(css("html"), spot.x - whole.x, spot.y - whole.y)
}

pub fn drag_straight(tab: BrowserTab, from: Spot, to: Spot) {
  point_at_spot(tab, from)
  tab.pointer_down()
  point_at_spot(tab, to)
  tab.pointer_up()
}

// The mouse slips by a pixel while its button is down.
pub fn click_and_slip(tab: BrowserTab, spot: Spot) {
  drag_straight(tab, spot, Spot { ..spot, x: spot.x + 1.0 })
}

pub fn draw_across(tab: BrowserTab, from: Int, to: Int) {
  drag_straight(tab, locker_spot(tab, from), locker_spot(tab, to))
}

pub fn scroll_to_bottom(tab: BrowserTab) { tab.scroll_by(css("#wall"), 0.0, 5000.0) }

pub fn lockers_from(first: Int, last: Int) -> List<Int> {
  List.filled_by(last - first + 1, index => first + index)
}
