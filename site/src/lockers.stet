// The wall of lockers, drawn large or small.
import page
import ./paths { unit }
import ./picture { Door, Picture, door_count, side, square_of }
import ./point { Point }
import ./puzzles { Paint }

pub const wall_width = side * unit

// Where the pointer is in relation to the wall, whichever element heard it.
pub fn point_of(event: PointerEvent) -> Point {
  box = page.rect("#wall") else panic("the wall isn't drawn")
  scale = F64(side) / box.width
  Point { x: (event.client_x - box.x) * scale, y: (event.client_y - box.y) * scale }
}

// Doors in `dotted` get a dot, and the children are drawn over the lockers.
pub view Lockers(
  open: Picture,
  dotted: Picture = Picture.blank(),
  paints: [Paint?] = [],
  children: view(),
  ...svg,
) {
  <div class="cabinet">
    <svg
      id="wall"
      viewBox="0 0 {wall_width} {wall_width}"
      role="img"
      aria-label="A wall of {door_count} lockers, {open.size()} of them open"
      ...
    >
      for door in 0..door_count {
        <Locker
          door={door}
          is_open={open.has(door)}
          is_dotted={dotted.has(door)}
          paint={paint_of(paints, door)}
        />
      }
      children()
    </svg>
  </div>
}

fn paint_of(paints: [Paint?], door: Door) -> Paint {
  if paints.get(door) is some(some(paint)) { paint } else { :yellow }
}

view Locker(door: Door, is_open: Bool, is_dotted: Bool, paint: Paint) {
  live square = square_of(door)

  <g
    class="locker"
    class.open={is_open}
    class.dotted={is_dotted}
    transform="translate({@square.column * unit} {@square.row * unit})"
  >
    <rect
      class="inside"
      x="3"
      y="3"
      width="94"
      height="94"
      rx="5"
      fill={paint.color}
      style.--wave="{(@square.column + @square.row) * 35}ms"
    />
    <path class="shade" d="M3 3H97V12H27V97H3z"/>
    <g class="door">
      <rect x="3" y="3" width="94" height="94" rx="5"/>
      <path class="vents" d="M33 18H67M33 27H67"/>
      <path class="handle" d="M84 44V60"/>
      <text x="50" y="85">"{door + 1}"</text>
    </g>
    <circle class="dot" cx="50" cy="51" r="13"/>
  </g>
}

pub view Thumbnail(picture: Picture, label: Str, paints: [Paint?] = []) {
  <svg class="thumbnail" viewBox="-0.5 -0.5 {side + 1} {side + 1}" role="img" aria-label={label}>
    for door in 0..door_count {
      square = square_of(door)
      <rect
        x={square.column}
        y={square.row}
        width="1"
        height="1"
        class.lit={picture.has(door)}
        fill={if picture.has(door) { paint_of(paints, door).color } else { "#1b4555" }}
      />
    }
  </svg>
}
