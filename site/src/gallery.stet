// The list of puzzles, by grade.
import ./difficulty { Grade }
import ./lockers { Thumbnail }
import ./progress { record_of }
import ./puzzles { Puzzle, yearbook }
import ./sticker { Sticker }
import ./wall { open_doors }

pub view Gallery() {
  live solved = yearbook.count(puzzle => record_of(puzzle).mark != :unsolved)
  live unaided = yearbook.count(puzzle => record_of(puzzle).mark == :unaided)

  <main class="gallery">
    <hgroup>
      <h1>"The yearbook"</h1>
      <p>
        "Start anywhere. The more of the stencils' outlines cancel, the less the picture gives away."
      </p>
      <p class="tally">"{@solved} of {yearbook.size} solved, {@unaided} without a hint"</p>
    </hgroup>
    for grade in Grade.all {
      <section aria-label={grade.title}>
        <h2>"{grade.title} " <small>"{share_of(grade)} cancels"</small></h2>
        <div class="photos">
          for index, puzzle in yearbook key index {
            if puzzle.outlines().grade() == grade { <Photo number={index + 1} puzzle={puzzle}/> }
          }
        </div>
      </section>
    }
  </main>
}

fn share_of(grade: Grade) -> Text {
  next = Grade.all.get(Int(grade) + 1) else return "{grade.least_percent}% or more"
  "{grade.least_percent}% to {next.least_percent - 1}%"
}

view Photo(number: Int, puzzle: Puzzle) {
  live mark = record_of(puzzle).mark

  <a class="photo {@mark.name}" href="/puzzles/{number}">
    <Thumbnail
      picture={open_doors(puzzle.solution)}
      label="Puzzle {number}"
      paints={if @mark == :unsolved { [] } else { puzzle.paints }}
    />
    <strong>{puzzle.title}</strong>
    <small>"{puzzle.solution.size} stencils · {puzzle.outlines().percent_cancelled()}%"</small>
    <Sticker mark={@mark}/>
  </a>
}
