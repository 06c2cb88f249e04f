// What the poster says about a puzzle.
import ./difficulty { Outlines }
import ./lockers { Thumbnail }
import ./progress { record_of }
import ./puzzles { Puzzle }
import ./sticker { Sticker }
import ./wall { open_doors }

pub view Goal(puzzle: Puzzle, caption: Str) {
  <div class="goal">
    <hgroup><p>{caption}</p><h1>{puzzle.title}</h1></hgroup>
    <div class="target">
      <Thumbnail picture={open_doors(puzzle.solution)} label="The picture to make"/>
    </div>
    <Difficulty outlines={puzzle.outlines()}/>
    <Sticker mark={record_of(puzzle).mark}/>
  </div>
}

pub view Difficulty(outlines: Outlines) {
  live percent = outlines.percent_cancelled()

  <div class="difficulty">
    <strong>{outlines.grade().title}</strong>
    <div class="gauge"><div style.width="{@percent}%"></div></div>
    <small>"{@percent}% of the outlines cancel"</small>
  </div>
}
