// How to play: a dialog with the rules, and a tip on some of the first posters.
import widgets/dialog
import widgets/shortcuts
import ./controls { commands }
import ./cutouts { LaidStencil }
import ./paths
import ./picture { Picture }
import ./stencil { Pose, Stencil }
import ./students { student_at }
import ./wall { open_doors }

pub table tip_for(puzzle_number: Int) -> Str {
  1    => "Drag all three stencils onto the lockers. Each one flips every door that it covers. Tap the chosen one to turn it."
  2    => "A dot marks a door that's still wrong. Lay one stencil well, and the dots show what's left for the others."
  3    => "Two stencils over a door cancel. A third opens it again."
  4    => "Where two outlines run together they vanish, so a stencil's shape can hide."
  7    => "Sure of a stencil? Pin it, and it stays put. Turn on “Trace what's left” to see the outline that the others must make."
  else => ""
}

const example: List<Stencil> = [block_at(1, 1), block_at(3, 2), block_at(2, 3)]

fn block_at(column: Int, row: Int) -> Stencil {
  block = Stencil.covering(Picture.drawn(["###", "###", "###"])) else panic("it isn't blank")
  block.posed(Pose { column, row })
}

pub view Help(on.close) {
  <dialog.Dialog aria-label="How to play" on.close={on.close()}>
    <div class="help">
      <h2 tabindex="-1" autofocus>"How to play"</h2>
      <p>
        "Each student flips every door under their stencil. Lay "
        <strong>"all"</strong>
        " of the stencils, wholly on the wall, so that the open doors match the poster."
      </p>
      <div class="layers">
        <Layers count={1} caption="One opens"/>
        <Layers count={2} caption="Two shut"/>
        <Layers count={3} caption="Three open"/>
      </div>
      <p>
        "Drag a stencil on or off the wall. Tap one to choose it, and tap the chosen one to turn it. A dot marks each door that's still wrong."
      </p>
      <p>
        <strong>"Pin"</strong>
        " a stencil that you're sure of. It still flips its doors, but nothing moves it until you unpin it. "
        <strong>"Trace what's left"</strong>
        " outlines the doors that would be wrong with only the pinned stencils laid, and lights up the chosen stencil's sides that lie on it. Neither costs the star."
      </p>
      <p>
        "A hint pins one stencil in its place, or unpins one that's out of place. Solve a puzzle without any for a gold star."
      </p>
      <details><summary>"Keys"</summary><shortcuts.Sheet commands={commands()}/></details>
      <button class="primary" on.click={on.close()}>"Got it"</button>
    </div>
  </dialog.Dialog>
}

view Layers(count: Int, caption: Str) {
  <figure>
    <svg viewBox="50 50 600 600" aria-hidden="true">
      <path class="lit" d={paths.fill(open_doors(example[..count]).squares())}/>
      for index in 0..count {
        <LaidStencil stencil={example[index]} student={student_at(index)}/>
      }
    </svg>
    <figcaption>{caption}</figcaption>
  </figure>
}
