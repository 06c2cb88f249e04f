// The screen for drawing a picture and having it cut into a puzzle.
import browser
import icons { Icon }
import storage
import extra/undo
import widgets/shortcuts { Command }
import widgets/toasts
import ./corridor { Corridor }
import ./cutouts { LaidStencil, Swatch, widest_span }
import ./cutter { cut, doors_per_stencil, most_stencils }
import ./difficulty { Outlines }
import ./easel { Dab, Easel }
import ./goal { Difficulty }
import ./links
import ./project { Project, Step }
import ./stencil { Stencil }
import ./students { student_at }

type Shortcut = undo | redo

const commands: List<Command<Shortcut>> = [
  Command { id: :undo, label: "Undo", keys: "mod+z" },
  Command { id: :redo, label: "Redo", keys: "mod+shift+z" },
]

fn key_event_of(key: KeyboardEvent) -> KeyEvent {
  KeyEvent {
    key: key.key,
    code: key.code,
    shift: key.shift_key,
    ctrl: key.ctrl_key,
    alt: key.alt_key,
    meta: key.meta_key,
    repeat: key.repeat,
    in_text_field: key.in_text_field,
  }
}

// The browser's own Undo and Redo, as in its menus, would edit Title even after the focus has left.
fn guard_title(handle: EventHandle) {
  input = browser.event_of(handle)?.as<InputEvent>() else return
  if input.input_type.starts_with("history") and document.active_element?.id != "title" {
    input.prevent_default()
  }
}

pub view Workshop() {
  // This takes back the latest step. The history has the steps on either side of it.
  var way_back = Step {}
  var history = undo.History<Step>.new()
  var listener = shortcuts.Listener()

  live project = storage.slot("project", Project {}, on.outside_change: @history.clear())
  live picture = @project.value.drawing()
  live count = @project.value.count
  live doors_lacking = @count * doors_per_stencil - @picture.size()
  live solution = @project.value.offered_cut()
  live can_bring_back = @project.value.step_to_bring_back() is not none

  // Takes in any save that this tab has missed, and returns whether there was one. The buttons
  // then do nothing, since they'd replace work that hasn't been seen.
  fn catch_up() -> Bool {
    shown = copy @project.value
    @project.read_again()
    @project.value != shown
  }

  fn take_step(step: Step) {
    @history.record(@way_back)
    @way_back = @project.change(it => it.apply(step))
  }

  // A stroke's step starts with the drawing as it is, and its dabs are added as they come.
  fn begin_stroke() {
    _ = catch_up()
    take_step(Step { picture: @project.value.picture })
  }

  fn draw(dab: Dab) {
    _ = catch_up()

    // If Undo was pressed in the middle of a stroke, the rest of it is a new step.
    if @history.can_redo() { begin_stroke() }
    drawn = links.encode_picture(dab.over(@picture))
    @project.change(it => it.picture = drawn)
  }

  fn clear() {
    if catch_up() { return }
    take_step(@project.value.step_to_clear())
  }

  fn bring_back() {
    if catch_up() { return }
    if @project.value.step_to_bring_back() is some(step) { take_step(step) }
  }

  fn undo_step() {
    if catch_up() or not @history.can_undo() { return }
    step = copy @way_back
    @way_back = @project.change(it => it.undo(step))
    @history.undo(edit @way_back)
  }

  fn redo_step() {
    if catch_up() or not @history.redo(edit @way_back) { return }
    step = copy @way_back
    @way_back = @project.change(it => it.apply(step))
  }

  fn hear(key: KeyboardEvent) {
    shortcut = @listener.press(key_event_of(key), commands) else return
    key.prevent_default()
    match shortcut {
      :undo => undo_step()
      :redo => redo_step()
    }
  }

  action cut_picture() {
    skip if running

    // The search holds up the page, so the button gets a moment to show that it's busy.
    await sleep(50ms)
    if catch_up() { return }
    stencils = cut(@picture, @count, Random.below(1_000_000)) else return
    code = links.encode(stencils)
    if code != @project.value.last_cut { take_step(Step { cut: code }) }
  }

  // The whole document listens, since the focus may be in the header.
  <Corridor on.mount={document.on_keydown(key => hear(key))}>
    view poster() {
      // This isn't a form, where Enter in the title would replace the cut.
      <div class="settings">
        <h1>"Make a puzzle"</h1>
        <label>
          "Title"
          <input
            id="title"
            maxlength="40"
            placeholder="Untitled"
            value={@project.value.title}
            on.input={@project.change(it => it.title = copy value)}
            on.beforeinput={guard_title(event.handle)}
          />
        </label>
        <label>
          "{@count} stencils"
          <input
            type="range"
            aria-label="Stencils"
            min="2"
            max={most_stencils}
            value={@count}
            on.input={@project.change(it => it.count = value)}
          />
        </label>
        <button
          class.primary={@solution is none}
          disabled={@doors_lacking > 0}
          aria-busy={cut_picture.running}
          on.click={cut_picture()}
        >
          <Icon name={icons.scissors}/>
          if @solution is none { "Cut into stencils" } else { "Cut it another way" }
        </button>
      </div>
    }
    view wall() {
      <Easel picture={@picture} on.begin={begin_stroke()} on.draw={draw(value)}>
        if @solution is some(solution) {
          for index, stencil in solution key index {
            <LaidStencil stencil={stencil} student={student_at(index)}/>
          }
        }
      </Easel>
    }
    view panel() {
      <div class="result-space">
        <div class="result">
          if @solution is some(solution) {
            <Finished solution={solution} title={@project.value.title}/>
          } else {
            <Steps/>
          }
        </div>
      </div>
    }
    view floor() {
      <p id="standing" role="status">
        if @doors_lacking > 0 {
          "Open at least {@doors_lacking.with_noun("more door", "more doors")} for {@count} stencils."
        } else {
          "{@picture.size()} doors are open."
        }
      </p>
      <div class="row">
        <button disabled={not @history.can_undo()} on.click={undo_step()}>
          <Icon name={icons.undo_2}/>"Undo"
        </button>
        <button disabled={not @history.can_redo()} on.click={redo_step()}>
          <Icon name={icons.redo_2}/>"Redo"
        </button>
        // These two share a button, so that it keeps the focus.
        <button
          class="clearing"
          disabled={@picture.is_blank() and not @can_bring_back}
          on.click={if @can_bring_back { bring_back() } else { clear() }}
        >
          if @can_bring_back {
            <Icon name={icons.archive_restore}/> "Bring it back"
          } else {
            <Icon name={icons.eraser}/> "Clear"
          }
        </button>
      </div>
    }
  </Corridor>
}

view Steps() {
  <h2>"Stump a friend"</h2>
  <ol>
    <li>"Drag across the lockers to draw."</li>
    <li>"Cut your picture into stencils."</li>
    <li>"Send the link. The whole puzzle is in it."</li>
  </ol>
}

view Finished(solution: [Stencil], title: Str) {
  live address: Href = "/shared/{links.encode(solution)}?title={title}"

  action copy_link() {
    skip if running

    if await Clipboard.write("{window.origin}{@address}") {
      toasts.show("The link is copied.", kind: :success)
    } else {
      toasts.show(
        "This browser wouldn't copy it. Play the puzzle, and copy its address.",
        kind: :error,
      )
    }
  }

  <h2>"Your stencils"</h2>
  <div class="swatches">
    for index, stencil in solution key index {
      <Swatch stencil={stencil} student={student_at(index)} span={widest_span(solution)}/>
    }
  </div>
  <Difficulty outlines={Outlines.of(solution)}/>
  <button on.click={copy_link()}><Icon name={icons.link}/>"Copy the link"</button>
  <a class="button primary" href={@address}>"Play it"</a>
}
