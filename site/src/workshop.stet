// The screen for drawing a picture and having it cut into a puzzle.
import browser
import icons { Icon }
import storage
import extra/undo
import widgets/toasts
import ./corridor { Corridor }
import ./cutouts { LaidStencil, Swatch, widest_span }
import ./cutter { cut, doors_per_stencil, most_stencils }
import ./difficulty { Outlines }
import ./easel { Dab, Easel }
import ./goal { Difficulty }
import ./links
import ./picture { Picture }
import ./project { Project }
import ./stencil { Stencil }
import ./students { student_at }

pub view Workshop() {
  var history = undo.History<Picture>.new()

  live project = storage.slot("project", Project {}, on.outside_change: @history.clear())
  live picture = @project.value.drawing()
  live count = @project.value.count
  live doors_lacking = @count * doors_per_stencil - @picture.size()
  live solution = @project.value.offered_cut()

  fn show(drawn: Picture) {
    @project.change(it => it.picture = links.encode_picture(drawn))
  }

  // Takes in any save that this tab has missed, and returns whether there was one. Clear, Undo and
  // a cut then do nothing, since they'd replace work that hasn't been seen.
  fn catch_up() -> Bool {
    shown = copy @project.value
    @project.read_again()
    @project.value != shown
  }

  fn begin_stroke() {
    _ = catch_up()
    @history.record(@picture)
  }

  fn draw(dab: Dab) {
    _ = catch_up()
    show(dab.over(@picture))
  }

  fn clear() {
    if catch_up() { return }
    @history.record(@picture)
    show(Picture.blank())
  }

  fn undo_drawing() {
    if catch_up() { return }
    var earlier = copy @picture
    @history.undo(edit earlier)
    show(earlier)
  }

  action cut_picture() {
    skip if running

    // The search holds up the page, so the button gets a moment to show that it's busy.
    await sleep(50ms)
    if catch_up() { return }
    stencils = cut(@picture, @count, Random.below(1_000_000)) else return
    @project.change(it => it.last_cut = links.encode(stencils))
  }

  <Corridor>
    view poster() {
      // This isn't a form, where Enter in the title would replace the cut.
      <div class="settings">
        <h1>"Make a puzzle"</h1>
        <label>
          "Title"
          <input
            maxlength="40"
            placeholder="Untitled"
            value={@project.value.title}
            on.input={@project.change(it => it.title = copy value)}
          />
        </label>
        <label>
          "{@count} stencils"
          <input
            type="range"
            aria-label="Stencils"
            min="2"
            max={most_stencils}
            value={@count}
            on.input={@project.change(it => it.count = value)}
          />
        </label>
        <button
          class.primary={@solution is none}
          disabled={@doors_lacking > 0}
          aria-busy={cut_picture.running}
          on.click={cut_picture()}
        >
          <Icon name={icons.scissors}/>
          if @solution is none { "Cut into stencils" } else { "Cut it another way" }
        </button>
      </div>
    }
    view wall() {
      <Easel picture={@picture} on.begin={begin_stroke()} on.draw={draw(value)}>
        if @solution is some(solution) {
          for index, stencil in solution key index {
            <LaidStencil stencil={stencil} student={student_at(index)}/>
          }
        }
      </Easel>
    }
    view panel() {
      <div class="result">
        if @solution is some(solution) {
          <Finished solution={solution} title={@project.value.title}/>
        } else {
          <Steps/>
        }
      </div>
    }
    view floor() {
      <p id="standing" role="status">
        if @doors_lacking > 0 {
          "Open at least {@doors_lacking.with_noun("more door", "more doors")} for {@count} stencils."
        } else {
          "{@picture.size()} doors are open."
        }
      </p>
      <div class="row">
        <button disabled={not @history.can_undo()} on.click={undo_drawing()}>
          <Icon name={icons.undo_2}/>"Undo"
        </button>
        <button disabled={@picture.is_blank()} on.click={clear()}>
          <Icon name={icons.eraser}/>"Clear"
        </button>
      </div>
    }
  </Corridor>
}

view Steps() {
  <h2>"Stump a friend"</h2>
  <ol>
    <li>"Drag across the lockers to draw."</li>
    <li>"Cut your picture into stencils."</li>
    <li>"Send the link. The whole puzzle is in it."</li>
  </ol>
}

view Finished(solution: [Stencil], title: Str) {
  live address: Href = "/shared/{links.encode(solution)}?title={title}"

  action copy_link() {
    skip if running

    if await Clipboard.write("{window.origin}{@address}") {
      toasts.show("The link is copied.", kind: :success)
    } else {
      toasts.show(
        "This browser wouldn't copy it. Play the puzzle, and copy its address.",
        kind: :error,
      )
    }
  }

  <h2>"Your stencils"</h2>
  <div class="swatches">
    for index, stencil in solution key index {
      <Swatch stencil={stencil} student={student_at(index)} span={widest_span(solution)}/>
    }
  </div>
  <Difficulty outlines={Outlines.of(solution)}/>
  <button on.click={copy_link()}><Icon name={icons.link}/>"Copy the link"</button>
  <a class="button primary" href={@address}>"Play it"</a>
}
