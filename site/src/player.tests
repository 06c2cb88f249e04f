// What the page tests see and do. Lockers go by the numbers on their doors, from 1 to 100.
import test_tabs { BrowserTab, css, open_tab }

fn numbers(tab: BrowserTab, selector: Str) -> List<Int> {
  tab.texts(css(selector)).map(text => text.to_int() else panic("a door has a number"))
}

pub fn open_lockers(tab: BrowserTab) -> List<Int> { numbers(tab, ".locker.open text") }
pub fn dotted_lockers(tab: BrowserTab) -> List<Int> { numbers(tab, ".locker.dotted text") }

// The numbers of the lockers in a drawing whose first line is row `top` of the wall.
pub fn lockers(top: Int, rows: [Str]) -> List<Int> {
  var found = List<Int>()
  for row, line in rows {
    for column, mark in line.bytes {
      if mark == '#' { found.push((top + row) * 10 + column + 1) }
    }
  }

  found
}

// The first puzzle's picture.
pub fn eye() -> List<Int> {
  lockers(2, ["...####", ".###..###", "###.##.###", "###.##.###", ".###..###", "...####"])
}

pub fn standing_of(tab: BrowserTab) -> Text { tab.texts(css("#standing")).join("") }

pub fn notice_of(tab: BrowserTab) -> Text { tab.texts(css("#notice")).join("") }

pub fn trace_line(tab: BrowserTab) -> Text { tab.texts(css("#trace-length")).join("") }

pub fn chosen_name(tab: BrowserTab) -> Text { tab.texts(css(".holder[aria-current]")).join("") }

// This also works in a small window, where the cards have no names.
pub fn is_chosen(tab: BrowserTab, name: Str) -> Bool {
  tab.attribute("{name}'s stencil", "aria-current") == "true"
}

// The line under "Solved!".
pub fn attempt_of(tab: BrowserTab) -> Text { tab.texts(css("h2 + #attempt")).join("") }

pub fn press_keys(tab: BrowserTab, keys: Str) {
  for key in keys.words() { tab.press(key) }
}

// The first letters of the students whose stencils are pinned.
pub fn pinned_initials(tab: BrowserTab) -> Text {
  tab.texts(css(".holder[aria-description*=pinned]")).map(name => name[..1]).join("")
}

// These keys win the first puzzle.
pub const eye_keys = "r up left left n up right down n up right right down down"

pub fn take_hints(tab: BrowserTab, count: Int) {
  for _ in 0..count { tab.click("Hint") }
}

// Clear would leave the stencils that hints have pinned.
pub fn unpin_all(tab: BrowserTab) {
  for name in tab.texts(css(".holder[aria-description*=pinned]")) {
    tab.focus("Turn")
    tab.press_in("{name}'s stencil", "p")
  }
}

// A homemade puzzle, which these keys win, and so do two hints.
pub const homemade_link = "/shared/2-00000c1070c10000000000000-00000000e1870000000000000"
pub const homemade_keys = "up n up r right right"

// What storage holds after these keys on that puzzle, in a browser of their own.
pub fn saved_after(keys: Str) -> Text? {
  elsewhere = open_tab(homemade_link, browser: "elsewhere")
  press_keys(elsewhere, keys)
  elsewhere.stored(:local, "progress")
}

pub fn lockers_from(first: Int, last: Int) -> List<Int> {
  List.filled_by(last - first + 1, index => first + index)
}
