// The two fields that the lists are pasted into. The tracks follow them key by key.
import extra/code_view
import widgets/dialog
import ../rules/difference
import ../rules/example
import ../rules/survey { Side, Survey }
import ../session
import ../stages
import ./commands

pub view Lists() {
  <div class="lists">
    <p class="help">
      "One coral on each line: " <b>"tag, distance in m, width in cm"</b>
      ", then any note. Write ? for each hidden digit, or for a width that you couldn't measure. "
      "Spaces, commas and spreadsheet columns all work."
    </p>
    for side in Side.all { <ListField side={side}/> }
    <footer class="row">
      <button on.click={start_over(example.transect)}>"Load the example"</button>
      <button on.click={start_over(example.laid_backward)}>
        "Load it with the tape laid backward"
      </button>
    </footer>
  </div>
}

pub action start_over(fresh: Survey) {
  skip if running

  if not session.entered.is_blank() and not example.is_example(session.entered) {
    detail = "Your two lists and your decisions about them will be replaced."
    if not await dialog.confirm(
      "Replace this transect?",
      detail: detail,
      accept: "Replace",
      is_destructive: true,
    ) {
      return
    }
  }

  session.replace_survey(fresh)
  stages.open(:lists)
  if fresh.is_blank() { Window.focus("list-register") }
}

view ListField(side: Side) {
  live saved = Text(session.entered.list(side))
  live rows = session.laid.tracks.rows(side).map(row => row)
  live unreadable = @rows.filter(row => row.coral() is none)
  live marks =
    @unreadable.map(row => code_view.Mark { line: row.line, start: 0, end: row.id.text.size })

  // A CodeField has to edit a var, so these two keep that and the survey in step.
  var draft = @saved

  task save_draft {
    restart on @draft
    session.set_list(side, @draft)
  }

  task follow_survey {
    restart on @saved
    @draft = @saved
  }

  // This runs before `save_draft`, which can't tell where a change came from.
  fn hear_input(event: TextEvent) {
    if is_browsers_undo(event) { @draft = @saved }
    if event.input_type.starts_with("insertFrom") {
      session.set_list(side, @draft, is_reported_paste: true)
    }
  }

  fn hear_key(event: KeyEvent) {
    step = commands.step_of(event) else return
    event.prevent_default()
    before = copy @saved
    commands.run(step)

    // The caret would go to the end, and her next key would change the last row's width.
    if @saved == before { return }
    end = difference.between(before.bytes, @saved.bytes).end
    Window.place_caret("list-{side.name}", @saved.first_bytes(end))
  }

  <section data-side={side}>
    <header>
      <h2>{side.title}</h2>
      <p class="muted">{@rows.size.with_noun("row", "rows")}</p>
    </header>
    <code_view.CodeField
      id="list-{side.name}"
      aria-label={side.title}
      placeholder={if side == :register { "412, 3.4, 25, Porites" } else { "4?2, 3.5, 27" }}
      indent="\t"
      marks={@marks}
      value={edit @draft}
      on.keydown={hear_key(event)}
      on.beforeinput={if is_browsers_undo(event) { event.prevent_default() }}
      on.input={hear_input(event)}
    />
    <ul class="problems">
      for row in @unreadable key row.line {
        if row.reading is :unreadable(problem) {
          <li>"Line {row.line} is unreadable. {problem.message}"</li>
        }
      }
    </ul>
  </section>
}

// The browser's steps know nothing of the page's changes to a list, so they would garble it. They
// can't always be prevented.
fn is_browsers_undo(event: TextEvent) -> Bool { event.input_type.starts_with("history") }
