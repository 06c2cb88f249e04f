// The run that follows a win: who is passing at each moment, and which doors are open by then.
import ./picture { Door, Picture, door_count, side, square_of }
import ./stencil { Stencil }
import ./wall { layers_over, open_doors }

const admiring_ms = 900
const hush_ms = 600
const column_ms = 120

// A student starts this many columns before the wall, and runs as far past it.
const run_up = 2
const run_ms = (side + 2 * run_up) * column_ms

// `place` is the student's place in line, and `ms` is the time since they reached the wall, which
// is negative during the run-up.
pub type Stage = admiring | hush | running(place: Size, ms: Int) | over

pub fn stage_at(elapsed_ms: Size, students: Size) -> Stage {
  claim if result is :running(place, _) { place < students }
  claim (result is :over) == (elapsed_ms >= admiring_ms + hush_ms + students * run_ms)

  if elapsed_ms < admiring_ms { return :admiring }
  running_ms = elapsed_ms - admiring_ms - hush_ms
  if running_ms < 0 { return :hush }
  place = running_ms / run_ms
  if place < students { :running(place, running_ms % run_ms - run_up * column_ms) } else { :over }
}

// The students run in order, and nobody's left out: each has a turn that crosses the whole wall.
pub proof fn everyone_runs_in_turn(students: u8, place: u8, ms: Int) {
  require place < students and -1 <= ms <= side * column_ms

  spec reaches_wall = admiring_ms + hush_ms + Int(place) * run_ms + run_up * column_ms
  claim stage_at(reaches_wall + ms, students) == :running(place, ms)
}

pub fn columns_run(ms: Int) -> F64 { F64(ms) / F64(column_ms) }

// A student flips each door on drawing level with it.
pub fn doors_at(stage: Stage, line: [Stencil]) -> Picture {
  require if stage is :running(place, _) { place < line.size } else { true }
  claim if stage is :hush { result.is_blank() }
  claim if stage is :running(place, ms) {
    every door in 0..door_count {
      is_flipped = line[place].covers(door) and door % side * column_ms <= ms
      result.has(door) == ((layers_over(line[..place], door) + Int(is_flipped)) % 2 == 1)
    }
  }

  claim if stage is :admiring | :over {
    every door in 0..door_count { result.has(door) == (layers_over(line, door) % 2 == 1) }
  }

  match stage {
    :admiring | :over => open_doors(line)
    :hush => Picture.blank()
    :running(place, ms) => {
      footprint = line[place].footprint()
      reached = Picture.of(door => footprint.has(door) and square_of(door).column * column_ms <= ms)
      open_doors(line[..place]).flipped_by(reached)
    }
  }
}

// Each student leaves the wall just as the next one finds it, and the last leaves the picture.
pub proof fn no_door_jumps(line: [Stencil], place: Size, door: Door) {
  require place < line.size
  claim doors_at(:running(place, side * column_ms), line).has(door)
    == doors_at(if place + 1 < line.size { :running(place + 1, -1) } else { :over }, line).has(door)
}
