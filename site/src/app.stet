// The page's frame, and the screen that each address shows.
import icons { Icon }
import router
import widgets/toasts
import ./gallery { Gallery }
import ./help { tip_for }
import ./hints
import ./play { Play }
import ./preferences
import ./progress
import ./puzzles { Puzzle, yearbook }
import ./sounds { Speaker, WebAudio }
import ./workshop { Workshop }

with Speaker = WebAudio {}

// No handler on any screen works out a hint until it has put that hint on record.
claim before hints.next_hint(_) { progress.save_hint called }

// No note goes around the function that checks the Sound switch.
claim never uses Speaker.play except [sounds.strike]

view School(children: view()) {
  <div class="school">
    // A click here leaves the focus where it was, so that the game still hears its keys.
    <header on.mousedown.prevent={}>
      <GameName/>
      <nav>
        <a href="/puzzles" aria-label="Puzzles">
          <Icon name={icons.layout_grid}/><span>"Puzzles"</span>
        </a>
        <a href="/make" aria-label="Make one">
          <Icon name={icons.scissors}/><span>"Make one"</span>
        </a>
        <button
          aria-label="Sound"
          aria-pressed={preferences.has_sound}
          on.click={preferences.toggle_sound()}
        >
          <Icon name={if preferences.has_sound { icons.volume_2 } else { icons.volume_x }}/>
        </button>
      </nav>
    </header>
    children()
    <toasts.ToastList/>
  </div>
}

// This leads to "/", which opens the next puzzle. But a link to the address that's open does
// nothing, so once the puzzle there is solved, it leads to the next one by its number.
view GameName() {
  live is_home = router.segments().is_empty()

  // As in `Page`, this is the puzzle that was next on arriving at "/". Elsewhere it's none.
  var number_on_arrival: Int? = none

  // The header stays from screen to screen, so that its links keep the focus. So this var can't
  // start afresh by itself, as a screen's does.
  task follow_address {
    restart on @is_home

    @number_on_arrival = if @is_home { progress.next_number() } else { none }
  }

  live is_solved = @number_on_arrival is some(number)
    and progress.record_of(yearbook[number - 1]).mark != :unsolved

  <a class="name" href={if @is_solved { "/puzzles/{progress.next_number()}" } else { "/" }}>
    "Open, " <span>"Shut,"</span> " Open"
  </a>
}

view Page() at "/" in School {
  // This is a var so that a win doesn't whisk the puzzle away.
  var number = progress.next_number()

  <title>"Open, Shut, Open"</title>
  <Numbered number={@number}/>
}

view Puzzles() at "/puzzles" in School {
  <title>"The yearbook · Open, Shut, Open"</title>
  <Gallery/>
}

view OnePuzzle(number: Int) at "/puzzles/{number}" in School {
  <title>"Puzzle {number} · Open, Shut, Open"</title>
  if 1 <= number <= yearbook.size { <Numbered number={number}/> } else { <Missing/> }
}

view Make() at "/make" in School {
  <title>"Make a puzzle · Open, Shut, Open"</title>
  <Workshop/>
}

view Shared(code: Text, title: Text = "") at "/shared/{code}" in School {
  live name = if title.is_blank() { "Untitled" } else { title.first_bytes(160) }

  <title>"{@name} · Open, Shut, Open"</title>
  if Puzzle.shared(code, @name) is some(puzzle) {
    <Play puzzle={puzzle} caption="A homemade puzzle">
      <a class="button primary" href="/puzzles">"More puzzles"</a>
    </Play>
  } else {
    <Missing/>
  }
}

view NotFound() at else in School {
  <title>"Not found · Open, Shut, Open"</title>
  <Missing/>
}

view Numbered(number: Int) {
  <Play
    puzzle={yearbook[number - 1]}
    caption="Puzzle {number} of {yearbook.size}"
    tip={tip_for(number)}
  >
    if number < yearbook.size {
      <a class="button primary" href="/puzzles/{number + 1}">"Next puzzle"</a>
    } else {
      <a class="button primary" href="/puzzles">"See your yearbook"</a>
    }
  </Play>
}

view Missing() {
  <main class="flow narrow">
    <h1>"This locker is empty"</h1>
    <p>"There's no puzzle at this address. If it came from a friend, part of it may be missing."</p>
    <p><a class="button primary" href="/puzzles">"Choose a puzzle"</a></p>
  </main>
}
