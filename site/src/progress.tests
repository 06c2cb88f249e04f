import test_tabs { css, open_blank_tab, open_tab }
import ./player {
  bars_link, card_of, eye_keys, open_lockers, press_keys, standing_of, take_hints, tally_of,
  unpin_all,
}

with test_tabs

test "a half-finished wall is still there after a reload" {
  tab = open_tab("/")
  press_keys(tab, "r n n up right")
  press_keys(tab, each("", "down ctrl+z", "ctrl+z ctrl+shift+z"))
  tab.reload()
  expect open_lockers(tab) == [24, 25, 34, 35]
  expect card_of(tab, "Ada") == "10 wide and 6 high, off the wall"
}

test "wins in two tabs are both kept, and the first screen moves on" {
  (first, second) = (open_tab("/"), open_tab("/puzzles/2"))
  take_hints(second, 1)
  press_keys(first, eye_keys)
  take_hints(second, 2)
  expect first.is_visible("Hall Monitor") and first.is_visible("Solved!")
  first.click("Puzzles")
  expect tally_of(first) == "2 of 24 solved, 1 without a hint"
  expect first.texts(css(".photo.unaided strong")) == ["Hall Monitor"]
  expect first.texts(css(".photo.with_hints strong")) == ["Lost and Found"]
  first.visit("/")
  expect first.is_visible("Math Class")
}

test "the yearbook shows each picture, and gives color and a sticker only to a solved one" {
  tab = open_tab("/puzzles/2")
  take_hints(tab, 3)
  tab.click("Puzzles")
  (first, second) = (".photo[href='/puzzles/1']", ".photo[href='/puzzles/2']")
  expect tab.count(css("{first} .lit")) == 36 and tab.count(css("{second} .lit")) == 25
  expect tab.count(css("{first} .lit[fill='#6cc9ff']")) == 0 and tab.count(css(".sticker")) == 1
  expect tab.count(css("{second} .lit[fill='#ffa23e']")) == 9
  expect tab.attribute(css("{second} .sticker"), "aria-label") == "Solved with hints"

  tab.visit("/puzzles/1")
  press_keys(tab, eye_keys)
  tab.click("Puzzles")
  expect tab.count(css("{first} .lit[fill='#6cc9ff']")) == 4
  expect tab.attribute(css("{first} .sticker"), "aria-label") == "Solved without a hint"
}

test "once every puzzle is solved, the first screen has the last" {
  records = yearbook.map(puzzle => json.encode(puzzle.title) + `:{"mark":"unaided"}`)
  tab = open_blank_tab()
  tab.store(:local, "progress", `{"records":{` + records.join(",") + `}}`)
  tab.visit("/")
  expect tab.is_visible("Puzzle 24 of 24")
  take_hints(tab, 8)
  tab.click("Open, Shut, Open")
  expect tab.is_visible("Puzzle 24 of 24") and open_lockers(tab) == []
}

test "a hint still counts after Clear and a reload, but not in a new game" {
  tab = open_tab("/")
  marks = open_tab("/puzzles")
  expect tally_of(marks) == "0 of 24 solved, 0 without a hint"
  take_hints(tab, 1)
  unpin_all(tab)
  tab.click("Clear")
  tab.reload()
  press_keys(tab, eye_keys)
  expect tally_of(marks) == "1 of 24 solved, 0 without a hint"
  tab.click("Play again")
  expect tab.is_disabled("Undo")
  press_keys(tab, eye_keys)
  tab.click("Play again")
  take_hints(tab, 3)
  expect tally_of(marks) == "1 of 24 solved, 1 without a hint"
}

test "a hint still counts after it's undone" {
  tab = open_tab("/")
  take_hints(tab, 1)
  press_keys(tab, each("ctrl+z", "ctrl+z ctrl+shift+z ctrl+z"))
  if each(false, true) { tab.reload() }
  press_keys(tab, eye_keys)
  tab.click("Puzzles")
  expect tally_of(tab) == "1 of 24 solved, 0 without a hint"
}

test "a hint still counts if it was taken while storage was full" {
  tab = open_tab("/")
  tab.set_storage_full(true)
  take_hints(tab, 1)
  tab.click("Undo")
  tab.set_storage_full(false)
  press_keys(tab, eye_keys)
  tab.reload()
  tab.click("Puzzles")
  expect tally_of(tab) == "1 of 24 solved, 0 without a hint"
}

// This has two stencils, as the bars do, so one's saved wall would fit the other.
const dots_link = "/shared/2-1000000000000000000000000-8000000000000000000000000"

test "two links with the same title each have their own wall" {
  title = each("", "?title=Hall%20Monitor")
  tab = open_tab(bars_link + title)
  tab.press("up")
  for other in [dots_link + title, "/puzzles/1"] {
    tab.visit(other)
    expect open_lockers(tab) == []
    tab.press("up")
  }

  tab.visit(bars_link + "?title=Renamed")
  expect open_lockers(tab) == [23, 33, 43]
}

test "a link can't earn a mark for the yearbook's puzzle of the same title" {
  tab = open_tab(bars_link + "?title=Hall%20Monitor")
  take_hints(tab, 2)
  tab.click("More puzzles")
  expect tally_of(tab) == "0 of 24 solved, 0 without a hint"
}

test "a saved stencil that's off the wall is pushed back onto it" {
  waiting = `{"pose":{},"is_laid":false}`
  astray = `{"pose":{"column":99,"row":-5},"is_laid":true}`
  tab = open_blank_tab()
  tab.store(
    :local,
    "progress",
    `{"records":{"Hall Monitor":{"layout":` + "[{waiting},{waiting},{astray}]" + `}}}`,
  )
  tab.visit("/")
  expect open_lockers(tab) == [9, 10, 19, 20]
}

test "a saved wall with the wrong number of stencils is ignored" {
  layout = List.filled(each(2, 4), `{"pose":{},"is_laid":true}`).join(",")
  tab = open_blank_tab()
  tab.store(:local, "progress", `{"records":{"Hall Monitor":{"layout":[` + layout + `]}}}`)
  tab.visit("/")
  expect standing_of(tab) == "3 stencils to lay · 36 doors to flip"
}

test "a saved wall that's already won can be played again" {
  tab = open_blank_tab()
  layout = [(0, 2), (3, 3), (4, 4)].map(
    ((column, row)) => `{"pose":{"column":` + "{column}" + `,"row":` + "{row}" + `},"is_laid":true}`
  )
  tab.store(
    :local,
    "progress",
    `{"records":{"Hall Monitor":{"layout":[` + layout.join(",") + `]}}}`,
  )
  tab.visit("/")
  tab.click("Play again")
  expect standing_of(tab) == "3 stencils to lay · 36 doors to flip"
}

test "the game can be played when storage is unreadable and full" {
  tab = open_blank_tab()
  tab.store(:local, "progress", "nonsense")
  tab.set_storage_full(true)
  tab.visit("/")
  expect standing_of(tab) == "3 stencils to lay · 36 doors to flip"
  press_keys(tab, eye_keys)
  expect tab.is_visible("Solved!")
  tab.click("Play again")
  expect standing_of(tab) == "3 stencils to lay · 36 doors to flip"
}
