// What the page tests do with the mouse. It points, presses, drags and lets go.
import test_tabs { BrowserTab, css }

pub const wall = css("#wall")

pub type Spot =
  // The middle of the locker with this number.
  | locker(Int)
  // Hundredths of a door from the wall's top left corner. It may be past the wall's edge.
  | wall(F64, F64)
  // The middle of this student's card.
  | card(Text)
  // Pixels from the window's top left corner. Unlike the others, it stays put if the page shifts.
  | screen(F64, F64)

fn middle_of(locker: Int) -> Spot {
  :wall(F64((locker - 1) % 10 * 100 + 50), F64((locker - 1) / 10 * 100 + 50))
}

// Where a spot is in the window just now.
pub fn pixels_of(tab: BrowserTab, spot: Spot) -> (F64, F64) {
  match spot {
    :locker(number) => pixels_of(tab, middle_of(number))
    :wall(x, y) => {
      box = tab.bounding_box(wall)
      (box.x + x * box.width / 1000.0, box.y + y * box.height / 1000.0)
    }
    :card(name) => {
      box = tab.bounding_box("{name}'s stencil")
      (box.x + box.width / 2.0, box.y + box.height / 2.0)
    }
    :screen(x, y) => (x, y)
  }
}

// The same place, or one that's some pixels from it, as a spot that won't follow the page.
pub fn on_screen(tab: BrowserTab, spot: Spot, right: F64 = 0.0, down: F64 = 0.0) -> Spot {
  (x, y) = pixels_of(tab, spot)
  :screen(x + right, y + down)
}

// Pointing at the wall or a card may scroll it into view. Pointing at the screen never scrolls.
pub fn point_at(tab: BrowserTab, spot: Spot) {
  match spot {
    :locker(number) => point_at(tab, middle_of(number))
    :wall(x, y) => tab.point_at(wall, x, y)
    :card(name) => tab.hover("{name}'s stencil")
    :screen(x, y) => {
      whole = tab.bounding_box(css("html"))
      tab.point_at(css("html"), x - whole.x, y - whole.y)
    }
  }
}

pub fn press_at(tab: BrowserTab, spot: Spot) {
  point_at(tab, spot)
  tab.pointer_down()
}

// Like a hand, it aims before it presses, so it misses if the press shifts the page.
pub fn start_drag(tab: BrowserTab, from: Spot, to: Spot) {
  point_at(tab, from)
  aim = on_screen(tab, to)
  tab.pointer_down()
  point_at(tab, aim)
}

pub fn drag(tab: BrowserTab, from: Spot, to: Spot) {
  start_drag(tab, from, to)
  tab.pointer_up()
}

// The mouse slips by a pixel while its button is down.
pub fn click_and_slip(tab: BrowserTab, spot: Spot) {
  drag(tab, on_screen(tab, spot), on_screen(tab, spot, right: 1.0))
}

pub fn scroll_to_bottom(tab: BrowserTab) { tab.scroll_by(wall, 0.0, 5000.0) }
