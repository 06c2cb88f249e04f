// What the page tests see and do on a puzzle. Lockers go by the numbers on their doors, from 1 to
// 100. The mouse is in gestures.tests.
import test_tabs { BrowserTab, css, open_blank_tab, open_tab }

// Puzzles to play.

// The first puzzle's picture, and the keys that win it.
pub fn eye() -> List<Int> {
  lockers(2, ["...####", ".###..###", "###.##.###", "###.##.###", ".###..###", "...####"])
}

pub const eye_keys = "r up left left n up right down n up right right down down"

// A homemade puzzle, which these keys win, and so do two hints.
pub const homemade_code = "2-00000c1070c10000000000000-00000000e1870000000000000"
pub const homemade_link = "/shared/{homemade_code}"
pub const homemade_keys = "up n up r right right"

// There, Up lays Ada's stencil on these lockers, which are its known place.
pub const adas_place: List<Int> = [23, 24, 25, 33, 34, 35, 43, 44, 45]

// Another, with Ada's bar over lockers 1 to 3 and Ben's over 2 to 4.
pub const bars_code = "2-7000000000000000000000000-e000000000000000000000000"
pub const bars_link = "/shared/{bars_code}"

// Lists of lockers to expect.

// The numbers of the lockers in a drawing whose first line is row `top` of the wall.
pub fn lockers(top: Int, rows: [Str]) -> List<Int> {
  var found = List<Int>()
  for row, line in rows {
    for column, mark in line.bytes {
      if mark == '#' { found.push((top + row) * 10 + column + 1) }
    }
  }

  found
}

pub fn lockers_from(first: Int, last: Int) -> List<Int> {
  List.filled_by(last - first + 1, index => first + index)
}

// What the page shows.

fn numbers(tab: BrowserTab, selector: Str) -> List<Int> {
  tab.texts(css(selector)).map(text => text.to_int() else panic("a door has a number"))
}

pub fn open_lockers(tab: BrowserTab) -> List<Int> { numbers(tab, ".locker.open text") }
pub fn dotted_lockers(tab: BrowserTab) -> List<Int> { numbers(tab, ".locker.dotted text") }

pub fn standing_of(tab: BrowserTab) -> Text { tab.texts(css("#standing")).join("") }

pub fn notice_of(tab: BrowserTab) -> Text { tab.texts(css("#notice")).join("") }

pub fn trace_line(tab: BrowserTab) -> Text { tab.texts(css("#trace-length")).join("") }

// The line under "Solved!".
pub fn attempt_of(tab: BrowserTab) -> Text { tab.texts(css("h2 + #attempt")).join("") }

// The yearbook's count of solved puzzles.
pub fn tally_of(tab: BrowserTab) -> Text { tab.texts(css(".tally")).join("") }

pub const poster_mark = css(".poster .sticker")

pub const chosen_card = ".stencil-card[aria-current]"

pub fn chosen_name(tab: BrowserTab) -> Text { tab.texts(css(chosen_card)).join("") }

// This also works in a small window, where the cards have no names.
pub fn is_chosen(tab: BrowserTab, name: Str) -> Bool {
  tab.attribute("{name}'s stencil", "aria-current") == "true"
}

// What a student's card says of their stencil's size and place.
pub fn card_of(tab: BrowserTab, name: Str) -> Text {
  tab.attribute("{name}'s stencil", "aria-description") else panic("a card has a description")
}

pub fn cards(tab: BrowserTab) -> List<Text> {
  tab.texts(css(".stencil-card")).map(name => card_of(tab, name))
}

fn pinned_names(tab: BrowserTab) -> List<Text> {
  tab.texts(css(".stencil-card[aria-description*=pinned]"))
}

// The first letters of the students whose stencils are pinned.
pub fn pinned_initials(tab: BrowserTab) -> Text {
  pinned_names(tab).map(name => name[..1]).join("")
}

// What a player does.

pub fn open_with_reduced_motion(address: Str) -> BrowserTab {
  tab = open_blank_tab()
  tab.set_reduced_motion(true)
  tab.visit(address)
  tab
}

pub fn press_keys(tab: BrowserTab, keys: Str) {
  for key in keys.words() { tab.press(key) }
}

pub fn take_hints(tab: BrowserTab, count: Int) {
  for _ in 0..count { tab.click("Hint") }
}

// Clear would leave the stencils that hints have pinned.
pub fn unpin_all(tab: BrowserTab) {
  for name in pinned_names(tab) {
    tab.focus("Turn")
    tab.press_in("{name}'s stencil", "p")
  }
}

// What storage holds after these keys on the homemade puzzle, in a browser of their own.
pub fn saved_after(keys: Str) -> Text? {
  elsewhere = open_tab(homemade_link, browser: "elsewhere")
  press_keys(elsewhere, keys)
  elsewhere.stored(:local, "progress")
}

// A blank tab, whose browser has a check for the first puzzle and a star for the homemade one.
pub fn with_saved_marks() -> BrowserTab {
  tab = open_blank_tab()
  tab.store(
    :local,
    "progress",
    `{"records":{"Hall Monitor":{"mark":"with_hints"},"` + homemade_code + `":{"mark":"unaided"}}}`,
  )
  tab
}
