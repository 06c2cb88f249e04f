// What the page tests see and do in the workshop.
import json
import test_tabs { BrowserTab, open_tab, wait }
import ./gestures { drag, wall }
import ./player { lockers, press_keys }
import ./project { Project }

pub const staircase: List<Int> = [1, 2, 12, 13, 23, 24, 34, 35]

// It's drawn by keys, a door to each step, which leaves the easel's cursor on 45.
pub fn with_a_staircase() -> BrowserTab {
  tab = open_tab("/make")
  tab.focus(wall)
  press_keys(tab, "up left " + "space right space down ".repeat(4))
  tab
}

pub fn block() -> List<Int> { lockers(3, List.filled(4, "..######")) }

// The block is drawn in four strokes, a row each, from the top.
pub fn with_the_block() -> BrowserTab {
  tab = open_tab("/make")
  for first in [33, 43, 53, 63] { drag(tab, :locker(first), :locker(first + 5)) }

  tab
}

// The stencils that are on offer, as their link has them.
pub fn offered(tab: BrowserTab) -> Text? {
  if not tab.is_visible("Play it") { return none }
  (try tab.attribute("Play it", "href")).cut('?').0
}

// Returns what's then on offer.
pub fn cut_into(tab: BrowserTab, count: Int) -> ignorable Text {
  tab.type("Stencils", "{count}")
  tab.click(if offered(tab) is none { "Cut into stencils" } else { "Cut it another way" })
  wait(1s)
  offered(tab) else panic("no cut is offered")
}

pub fn saved_project(tab: BrowserTab) -> Project {
  json.decode<Project>(tab.stored(:local, "project") else "\{}")
}
