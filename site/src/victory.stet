// After a win, the students run past one at a time, and the picture comes out of the noise.
import icons { Icon }
import random
import ./corridor { Corridor }
import ./cutouts { LaidStencil, Swatch, widest_span }
import ./lockers { Lockers, wall_width }
import ./parade { Stage, columns_run, doors_at, stage_at }
import ./paths { unit }
import ./puzzles { Paint }
import ./sounds
import ./stencil { Stencil }
import ./students { Figure, Portrait, Student, student_at }

data Runner { key student: Student, stencil: Stencil }

// This is where feet touch the floor, below the wall.
const floor_y = wall_width + 205

pub view Victory(
  stencils: [Stencil],
  paints: [Paint?],
  took_hint: Bool,
  goal: view(),
  children: view(),
) {
  var line = List.filled_by(stencils.size, index => Runner {
    student: student_at(index),
    stencil: stencils[index],
  })

  var stage: Stage = if Window.matches_media("(prefers-reduced-motion: reduce)") {
    :over
  } else {
    :admiring
  }

  live is_over = @stage is :over
  live open = doors_at(@stage, @line.map(runner => runner.stencil))

  // On a short screen, the button that takes the focus has scrolled the wall away.
  task show_wall { Window.scroll_into_view("wall") }

  // With reduced motion it's over from the start, so this follows the winning move.
  task chime_when_over {
    run while @is_over

    sounds.chime()
  }

  task keep_time {
    run while not @is_over

    var elapsed = 0.0, last_frame = await Window.next_frame()
    loop {
      now = await Window.next_frame()

      // A hidden tab gets no frames, and shouldn't miss the run.
      elapsed += min(now - last_frame, 100.0)
      last_frame = now
      advance_to(stage_at(elapsed.to_int_clamped(0, 1_000_000), @line.size))
    }
  }

  fn advance_to(next: Stage) {
    before = copy @open
    @stage = next
    if not @is_over and @open != before { sounds.clack(@open.size()) }
  }

  fn run_again() {
    @line = reordered(@line, Random.below(1_000_000))
    @stage = :admiring
    Window.scroll_into_view("wall")
  }

  <Corridor>
    view poster() { goal() }
    view wall() {
      <Lockers open={@open} paints={if @is_over { paints } else { [] }}>
        if @stage is :running(place, ms) {
          <Passing key={place} runner={@line[place]} columns={columns_run(ms)}/>
        }
        if @is_over { <CurtainCall line={@line}/> }
      </Lockers>
    }
    view panel() {
      <div class="paper-panel verdict">
        <h2>"Solved!"</h2>
        <p id="attempt">
          if took_hint { "With hints" } else { "Without a hint" }
        </p>
        <p id="commentary" role="status">{commentary(@stage, @line)}</p>
        <RunningOrder line={@line} stage={@stage}/>
        <div class="onward">
          <button autofocus on.click={if @is_over { run_again() } else { advance_to(:over) }}>
            if @is_over {
              <Icon name={icons.shuffle}/> "Run in a new order"
            } else {
              <Icon name={icons.fast_forward}/> "Skip the run"
            }
          </button>
          children()
        </div>
      </div>
    }
  </Corridor>
}

// The order always changes, unless there's only one student.
fn reordered(line: [Runner], seed: Int) -> List<Runner> {
  claim is_permutation(result, line)
  claim if line.size > 1 and line[0].student != line[line.size - 1].student { result != line }

  var rng = random.new(seed)
  var shuffled: List<Runner> = copy line
  rng.shuffle(edit shuffled)
  if shuffled == line { shuffled.reverse() }
  shuffled
}

fn commentary(stage: Stage, line: [Runner]) -> Text {
  match stage {
    :admiring | :hush => "Shut every door. Here they come!"
    :running(place, _) => "{line[place].student.first_name} runs past."
    :over => "Any order makes the same picture."
  }
}

view Passing(runner: Runner, columns: F64) {
  live x = columns * F64(unit)

  <LaidStencil stencil={runner.stencil} student={runner.student} is_chosen/>
  <g class="passing" class.beside={@x < 0.0 or @x > F64(wall_width)} transform="translate({@x} 0)">
    <path class="beam" d="M0 0V{wall_width}" stroke={runner.student.color}/>
    <g transform="translate(0 {floor_y}) scale(1.25)">
      <Figure student={runner.student} is_running/>
    </g>
  </g>
}

view CurtainCall(line: [Runner]) {
  for place, runner in line {
    x = wall_width / 2 + (2 * place + 1 - line.size) * 60
    <g transform="translate({x} {floor_y}) scale(1.15)">
      <Figure student={runner.student} is_cheering/>
    </g>
  }
}

view RunningOrder(line: [Runner], stage: Stage) {
  live span = widest_span(line.map(runner => runner.stencil))

  <ol class="order" aria-label="Running order">
    for place, runner in line {
      is_running = stage is :running(current, _) and current == place
      <li aria-current={if is_running { "step" }} style.--own={runner.student.color}>
        <Portrait student={runner.student}/>
        <span>{runner.student.first_name}</span>
        <Swatch stencil={runner.stencil} student={runner.student} span={@span}/>
      </li>
    }
  </ol>
}
