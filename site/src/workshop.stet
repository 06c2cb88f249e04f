// The screen for drawing a picture and having it cut into a puzzle.
import browser
import icons { Icon }
import widgets/toasts
import ./corridor { Corridor }
import ./cutouts { LaidStencil, Swatch, widest_span }
import ./cutter { most_stencils }
import ./difficulty { Outlines }
import ./easel { Easel }
import ./goal { Difficulty }
import ./links
import ./stencil { Stencil }
import ./students { student_at }
import ./workbench { workbench }
import ./workshop_keys { workshop_keys }

pub view Workshop() {
  live bench = workbench()
  live keys = workshop_keys(on.undo: @bench.undo(), on.redo: @bench.redo())

  <Corridor on.mount={@keys.listen()}>
    view poster() { <Settings bench={@bench}/> }
    view wall() {
      <Easel picture={@bench.picture} on.begin={@bench.begin_stroke()} on.draw={@bench.draw(value)}>
        if @bench.offered_cut is some(solution) {
          for index, stencil in solution key index {
            <LaidStencil stencil={stencil} student={student_at(index)}/>
          }
        }
      </Easel>
    }
    view panel() {
      <div class="room-for-cut">
        <div class="paper-panel result">
          if @bench.offered_cut is some(solution) {
            <Finished solution={solution} title={@bench.title}/>
          } else {
            <Instructions/>
          }
        </div>
      </div>
    }
    view floor() {
      <Standing bench={@bench}/>
      <Tools bench={@bench}/>
    }
  </Corridor>
}

// This isn't a form, where Enter in the title would replace the cut.
view Settings(bench: workbench) {
  <div class="settings">
    <h1>"Make a puzzle"</h1>
    <label>
      "Title"
      <input
        id="title"
        maxlength="40"
        placeholder="Untitled"
        value={bench.title}
        on.input={bench.set_title(value)}
        on.beforeinput={guard_title(event.handle)}
      />
    </label>
    <label>
      "{bench.count} stencils"
      <input
        type="range"
        aria-label="Stencils"
        min="2"
        max={most_stencils}
        value={bench.count}
        on.input={bench.set_count(value)}
      />
    </label>
    <button
      class.primary={bench.offered_cut is none}
      disabled={bench.doors_lacking > 0}
      aria-busy={bench.is_cutting}
      on.click={bench.cut_picture()}
    >
      <Icon name={icons.scissors}/>
      if bench.offered_cut is none { "Cut into stencils" } else { "Cut it another way" }
    </button>
  </div>
}

// The browser's own Undo and Redo, as in its menus, would edit Title even after the focus has left.
fn guard_title(handle: EventHandle) {
  input = browser.event_of(handle)?.as<InputEvent>() else return
  if input.input_type.starts_with("history") and document.active_element?.id != "title" {
    input.prevent_default()
  }
}

view Standing(bench: workbench) {
  <p id="standing" class="room-for-line" role="status">
    if bench.doors_lacking > 0 {
      doors = bench.doors_lacking.with_noun("more door", "more doors")
      "Open at least {doors} for {bench.count} stencils."
    } else {
      "{bench.picture.size()} doors are open."
    }
  </p>
}

view Tools(bench: workbench) {
  <div class="row">
    <button disabled={not bench.can_undo} on.click={bench.undo()}>
      <Icon name={icons.undo_2}/>"Undo"
    </button>
    <button disabled={not bench.can_redo} on.click={bench.redo()}>
      <Icon name={icons.redo_2}/>"Redo"
    </button>
    // These two share a button, so that it keeps the focus.
    <button
      class="clearing"
      disabled={bench.picture.is_blank() and not bench.can_bring_back}
      on.click={if bench.can_bring_back { bench.bring_back() } else { bench.clear() }}
    >
      if bench.can_bring_back {
        <Icon name={icons.archive_restore}/> "Bring it back"
      } else {
        <Icon name={icons.eraser}/> "Clear"
      }
    </button>
  </div>
}

view Instructions() {
  <h2>"Stump a friend"</h2>
  <ol>
    <li>"Drag across the lockers to draw."</li>
    <li>"Cut your picture into stencils."</li>
    <li>"Send the link. The whole puzzle is in it."</li>
  </ol>
}

view Finished(solution: [Stencil], title: Str) {
  live address: Href = "/shared/{links.encode(solution)}?title={title}"

  action copy_link() {
    skip if running

    if await Clipboard.write("{window.origin}{@address}") {
      toasts.show("The link is copied.", kind: :success)
    } else {
      toasts.show(
        "This browser wouldn't copy it. Play the puzzle, and copy its address.",
        kind: :error,
      )
    }
  }

  <h2>"Your stencils"</h2>
  <div class="swatches">
    for index, stencil in solution key index {
      <Swatch stencil={stencil} student={student_at(index)} span={widest_span(solution)}/>
    }
  </div>
  <Difficulty outlines={Outlines.of(solution)}/>
  <button on.click={copy_link()}><Icon name={icons.link}/>"Copy the link"</button>
  <a class="button primary" href={@address}>"Play it"</a>
}
