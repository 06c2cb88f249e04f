import test_tabs { becomes_true, css, open_tab }
import ./player {
  attempt_of, bars_link, chosen_name, dotted_lockers, eye, eye_keys, homemade_link, open_lockers,
  press_keys, standing_of, take_hints,
}

with test_tabs

test "the first screen has a hundred shut lockers, and the picture to make" {
  tab = open_tab("/")
  expect tab.count(css(".locker")) == 100
  expect open_lockers(tab) == [] and dotted_lockers(tab) == eye()
  expect tab.texts(css(".goal"))
    == ["Puzzle 1 of 24 Hall Monitor Freshman 0% of the outlines cancel"]
  expect tab.count(css(".target .lit")) == eye().size
  for locker in eye() {
    expect tab.count(css(".target .lit[x='{(locker - 1) % 10}'][y='{(locker - 1) / 10}']")) == 1
  }
}

test "the yearbook lists the puzzles by grade, and opens any of them" {
  tab = open_tab("/")
  tab.click("Puzzles")
  expect tab.texts(css("h2")) == [
    "Freshman 0% to 29% cancels",
    "Sophomore 30% to 44% cancels",
    "Junior 45% to 59% cancels",
    "Senior 60% or more cancels",
  ]
  expect tab.count(css(".photo")) == 24
  expect tab.texts(css("[aria-label=Sophomore] .photo"))[1] == "Secret Admirer 2 stencils · 36%"
  tab.click(css(".photo", showing: "Secret Admirer"))
  expect tab.texts(css(".goal"))
    == ["Puzzle 8 of 24 Secret Admirer Sophomore 36% of the outlines cancel"]
  expect (tab.attribute(css(".gauge div"), "style") else "").contains("width: 36%")
}

test "a win leads to a fresh wall, whose keys work at once" {
  tab = open_tab("/puzzles/1")
  take_hints(tab, 3)
  tab.click("Next puzzle")
  expect tab.is_visible("Lost and Found") and open_lockers(tab) == [] and tab.is_disabled("Undo")
  tab.press("up")
  expect open_lockers(tab).size == 21
}

test "the last puzzle leads to the yearbook" {
  tab = open_tab("/puzzles/24")
  take_hints(tab, 8)
  tab.click("See your yearbook")
  expect tab.address() == "/puzzles"
}

test "an address with no puzzle says so" {
  tab = open_tab(each("/puzzles/0", "/puzzles/25", "/puzzles/one", "/shared/2-ff", "/gym"))
  expect tab.is_visible("This locker is empty")
}

test "a link holds a whole puzzle" {
  // Of the bars' 16 sides, 8 cancel.
  tab = open_tab("{bars_link}?title=Two%20dots")
  expect tab.texts(css(".goal")) == ["A homemade puzzle Two dots Junior 50% of the outlines cancel"]
  expect dotted_lockers(tab) == [1, 4]
  take_hints(tab, 2)
  expect tab.is_visible("Solved!")
}

test "the keys rest while the rules are open, and work again afterward" {
  tab = open_tab("/")
  tab.click("How to play")
  expect tab.texts(css("figcaption")) == ["One opens", "Two shut", "Three open"]
  tab.press("up")
  tab.click("Got it")
  expect open_lockers(tab) == []
  tab.press("up")
  expect open_lockers(tab).size == 44
}

test "the sound can be turned off without losing the keys, and stays off" {
  tab = open_tab("/")
  expect tab.attribute("Sound", "aria-pressed") == "true"
  tab.click("Sound")
  tab.press("up")
  tab.reload()
  expect tab.attribute("Sound", "aria-pressed") == "false" and open_lockers(tab).size == 44
}

test "the keys work after coming home by the header" {
  tab = open_tab("/puzzles")
  tab.click("Open, Shut, Open")
  tab.press("up")
  expect open_lockers(tab).size == 44
}

test "random use never breaks the page" {
  set_time_limit(120s)
  open_tab(each("/puzzles/4", "/make")).run_random_steps(40)
}

test "the keys work after a click on the game's name, on the first screen" {
  tab = open_tab("/")
  tab.click("Open, Shut, Open")
  tab.press("up")
  expect open_lockers(tab).size == 44
}

test "no click that stays on a puzzle takes its keys away" {
  tab = open_tab("/")
  press_keys(tab, "up n up n up up ctrl+z")
  tools: List<Text> = ["Redo", "Undo", "Turn", "Pin", "Take off", "Clear", "Hint"]
  switches: List<Text> = ["Dot the wrong doors", "Trace what's left"]
  scenery: List<Text> = [css("header"), css("#wall"), css(".poster")]
  for target in tools + switches + scenery + ["Ben's stencil", "Sound", "Open, Shut, Open"] {
    tab.click(target)
    chosen = chosen_name(tab)
    tab.press("n")
    expect chosen_name(tab) != chosen
    press_keys(tab, "n n")
  }
}

test "How to play and the seventh puzzle's tip explain pins and the trace" {
  tab = open_tab("/puzzles/7")
  tab.click("How to play")
  for place in [css(".tip"), css(".help")] {
    expect tab.has_text(place, "Pin ") and tab.has_text(place, "Trace what's left")
  }

  tab.click(css("summary"))
  expect tab.is_visible("Pin or unpin it")
}

test "after a win on the first screen, the game's name leads to the next unsolved puzzle" {
  tab = open_tab("/")
  take_hints(open_tab("/puzzles/3"), 3)
  press_keys(tab, eye_keys)
  if each(false, true) { tab.click("Play again") }
  tab.click("Open, Shut, Open")
  expect tab.is_visible("Puzzle 2 of 24")
  tab.press("up")
  expect open_lockers(tab).size == 21
  tab.visit("/")
  take_hints(tab, 3)
  tab.click("Open, Shut, Open")
  expect tab.is_visible("Puzzle 4 of 24")
}

test "the game's name leads home from any other screen, and keeps the focus on the way back" {
  tab = open_tab("/")
  take_hints(tab, 3)
  name = "Open, Shut, Open"
  expect tab.attribute(name, "href") == "/puzzles/2"
  tab.click("Puzzles")
  expect tab.attribute(name, "href") == "/"
  tab.focus(name)
  tab.back()
  expect tab.is_visible("Puzzle 2 of 24") and tab.attribute(name, "href") == "/"
  expect tab.is_focused(name)
}

test "before a win on the first screen, the game's name leaves the steps to undo" {
  tab = open_tab("/")
  tab.press("up")
  tab.click("Open, Shut, Open")
  expect tab.address() == "/" and tab.is_enabled("Undo")
}

test "each screen gives the browser's tab its name" {
  tab = open_tab("/")
  expect tab.title() == "Open, Shut, Open"
  for (address, name) in [
    ("/puzzles", "The yearbook"),
    ("/puzzles/7", "Puzzle 7"),
    ("/make", "Make a puzzle"),
    ("/gym", "Not found"),
    ("{homemade_link}?title=Bench", "Bench"),
  ] {
    tab.visit(address)
    expect tab.title() == "{name} · Open, Shut, Open"
  }
}

test "a link with a blank title is Untitled, and a long title is cut short" {
  (query, title) = each(
    ("", "Untitled"),
    ("?title=%20%20", "Untitled"),
    ("?title={"a".repeat(200)}", "a".repeat(160)),
  )
  expect open_tab(homemade_link + query).texts(css(".poster h1")) == [title]
}

test "of the first eight posters, five have a tip" {
  tab = open_tab("/puzzles/3")
  expect tab.texts(css(".poster .tip"))
    == ["Two stencils over a door cancel. A third opens it again."]
  for number in 1..=8 {
    tab.visit("/puzzles/{number}")
    expect (number, tab.count(css(".poster .tip"))) == (number, Int(number is 1 | 2 | 3 | 4 | 7))
  }
}

test "README.md's example runs as shown" {
  tab = open_tab("/puzzles/1")
  tab.set_frame_rate(10)
  for (line, keys) in [
    ("3 stencils to lay · 36 doors to flip", "r up left left"),
    ("2 stencils to lay · 8 doors to flip", "n up right down"),
    ("1 stencil to lay · 4 doors to flip", "n up right right down down"),
  ] {
    expect standing_of(tab) == line
    press_keys(tab, keys)
  }

  expect tab.is_visible("Solved!") and attempt_of(tab) == "Without a hint"
  expect tab.count(css(".poster .gold")) == 1 and tab.is_visible("Next puzzle")
  expect becomes_true(10s, () => tab.is_visible("Run in a new order"))
  expect tab.texts(css(".locker.open:has([fill='#6cc9ff']) text")) == ["45", "46", "55", "56"]
}
