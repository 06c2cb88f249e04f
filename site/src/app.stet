// The page's frame, and the screen that each address shows.
import icons { Icon }
import router
import widgets/toasts
import ./gallery { Gallery }
import ./help { tip_for }
import ./hints
import ./play { Play }
import ./preferences
import ./progress
import ./puzzles { Puzzle, yearbook }
import ./sounds { Speaker, WebAudio }
import ./workshop { Workshop }

with Speaker = WebAudio {}

// No handler on any screen works out a hint until it has put that hint on record.
claim before hints.next_hint(_) { progress.save_hint called }

// No note goes around the function that checks the Sound switch.
claim never uses Speaker.play except [sounds.strike]

// The puzzle that "/" is showing, or last showed.
var home_puzzle: Puzzle? = none

view School(children: view()) {
  // A link to the address that's open does nothing, so from a solved puzzle at "/" it names the
  // next.
  live is_home_solved = router.segments().is_empty()
    and @home_puzzle is some(puzzle)
    and progress.record_of(puzzle).mark != :unsolved

  <div class="school">
    // A click here leaves the focus where it was, so that the game still hears its keys.
    <header on.mousedown.prevent={}>
      <a
        class="name"
        href={if @is_home_solved { "/puzzles/{progress.next_number()}" } else { "/" }}
      >
        "Open, " <span>"Shut,"</span> " Open"
      </a>
      <nav>
        <a href="/puzzles" aria-label="Puzzles">
          <Icon name={icons.layout_grid}/><span>"Puzzles"</span>
        </a>
        <a href="/make" aria-label="Make one">
          <Icon name={icons.scissors}/><span>"Make one"</span>
        </a>
        <button
          aria-label="Sound"
          aria-pressed={preferences.has_sound}
          on.click={preferences.toggle_sound()}
        >
          <Icon name={if preferences.has_sound { icons.volume_2 } else { icons.volume_x }}/>
        </button>
      </nav>
    </header>
    children()
    <toasts.ToastList/>
  </div>
}

view Page() at "/" in School {
  // This is a var so that a win doesn't whisk the puzzle away.
  var number = progress.next_number()

  task tell_the_header { @home_puzzle = yearbook[@number - 1] }

  <title>"Open, Shut, Open"</title>
  <Numbered number={@number}/>
}

view Puzzles() at "/puzzles" in School {
  <title>"The yearbook · Open, Shut, Open"</title>
  <Gallery/>
}

view OnePuzzle(number: Int) at "/puzzles/{number}" in School {
  <title>"Puzzle {number} · Open, Shut, Open"</title>
  if 1 <= number <= yearbook.size { <Numbered number={number}/> } else { <Missing/> }
}

view Make() at "/make" in School {
  <title>"Make a puzzle · Open, Shut, Open"</title>
  <Workshop/>
}

view Shared(code: Text, title: Text = "") at "/shared/{code}" in School {
  live name = if title.is_blank() { "Untitled" } else { title.first_bytes(160) }

  <title>"{@name} · Open, Shut, Open"</title>
  if Puzzle.shared(code, @name) is some(puzzle) {
    <Play puzzle={puzzle} caption="A homemade puzzle">
      <a class="button primary" href="/puzzles">"More puzzles"</a>
    </Play>
  } else {
    <Missing/>
  }
}

view NotFound() at else in School {
  <title>"Not found · Open, Shut, Open"</title>
  <Missing/>
}

view Numbered(number: Int) {
  <Play
    puzzle={yearbook[number - 1]}
    caption="Puzzle {number} of {yearbook.size}"
    tip={tip_for(number)}
  >
    if number < yearbook.size {
      <a class="button primary" href="/puzzles/{number + 1}">"Next puzzle"</a>
    } else {
      <a class="button primary" href="/puzzles">"See your yearbook"</a>
    }
  </Play>
}

view Missing() {
  <main class="flow narrow">
    <h1>"This locker is empty"</h1>
    <p>"There's no puzzle at this address. If it came from a friend, part of it may be missing."</p>
    <p><a class="button primary" href="/puzzles">"Choose a puzzle"</a></p>
  </main>
}
