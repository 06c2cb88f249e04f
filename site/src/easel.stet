// A wall to draw on, by pointer or by keys.
import ./lockers { Lockers, point_of }
import ./paths { unit }
import ./picture { Door, Picture, Square, side }
import ./point { Point }

// Some doors to open, or to shut. The easel reports these, and never a whole picture, since the one
// that it shows may be behind another tab's.
pub data Dab { doors: List<Door>, opens: Bool }

pub fn Dab.over(self, picture: Picture) -> Picture {
  Picture.of(door => if @doors.has(door) { @opens } else { picture.has(door) })
}

// A stroke opens doors if it began on a shut one, and otherwise shuts them.
data Stroke { pointer: Int, opens: Bool, at: Point }

// A fast pointer skips doors between two events, so this walks the line that joins them.
fn Stroke.extend_to(edit self, to: Point) -> Dab {
  var doors = List<Door>()
  steps = 4 * side
  for step in 1..=steps {
    share = F64(step) / F64(steps)
    point = Point { x: @at.x + (to.x - @at.x) * share, y: @at.y + (to.y - @at.y) * share }
    if point.square().door() is some(door) and not doors.has(door) { doors.push(door) }
  }

  @at = to
  Dab { doors, opens: @opens }
}

// A stroke is reported as it's drawn, so none of it depends on hearing the release.
pub view Easel(picture: Picture, on.begin, on.draw: Dab, children: view()) {
  var stroke: Stroke? = none
  var cursor = Square { column: 0, row: 0 }

  fn begin(event: PointerEvent) {
    if event.button != 0 or (@stroke is some(other) and other.pointer != event.id) { return }
    at = point_of(event)
    @stroke = Stroke { pointer: event.id, opens: not picture.has_square(at.square()), at }
    on.begin()
    extend(event)
  }

  fn extend(event: PointerEvent) {
    if edit @stroke is some(stroke) and stroke.pointer == event.id {
      on.draw(stroke.extend_to(point_of(event)))
    }
  }

  fn finish(event: PointerEvent) {
    if @stroke?.pointer == event.id { @stroke = none }
  }

  fn move_cursor(across: Int, down: Int) {
    next = Square { column: @cursor.column + across, row: @cursor.row + down }
    if next.is_on_wall() { @cursor = next }
  }

  fn flip_at_cursor() {
    door = @cursor.door() else panic("the cursor stays on the wall")
    on.begin()
    on.draw(Dab { doors: [door], opens: not picture.has(door) })
  }

  <Lockers
    open={picture}
    class="easel"
    tabindex="0"
    aria-description="The arrow keys pick a door, and Space flips it."
    on.pointerdown={begin(event)}
    on.pointermove={extend(event)}
    on.pointerup={finish(event)}
    on.pointercancel={finish(event)}
    on.lostpointercapture={finish(event)}
    on.keydown.left.prevent={move_cursor(-1, 0)}
    on.keydown.right.prevent={move_cursor(1, 0)}
    on.keydown.up.prevent={move_cursor(0, -1)}
    on.keydown.down.prevent={move_cursor(0, 1)}
    on.keydown.space.prevent={flip_at_cursor()}
  >
    children()
    <rect
      class="cursor"
      x={@cursor.column * unit}
      y={@cursor.row * unit}
      width={unit}
      height={unit}
    />
  </Lockers>
}
