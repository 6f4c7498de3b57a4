// The bar along the top, which says whether the letter is ready and has the commands.
import icons { Icon }
import ../document
import ../rules/problem { Problem }
import ./copy_dialog { CopyDialog }
import ./ids { add_button_id, caution_id, field_id }
import ./letters { Letters }

pub view Toolbar() {
  var is_copying = false

  <header class="toolbar">
    <h1><Icon name={icons.ruler}/>"Route Authorization Letter"</h1>
    <Readiness/>
    <div class="commands">
      <button
        class="ghost icon"
        aria-label="Undo"
        data-tip="Undo"
        disabled={not document.can_undo}
        on.click={document.step_back()}
      >
        <Icon name={icons.undo_2}/>
      </button>
      <button
        class="ghost icon"
        aria-label="Redo"
        data-tip="Redo"
        disabled={not document.can_redo}
        on.click={document.step_forward()}
      >
        <Icon name={icons.redo_2}/>
      </button>
      <button class="ghost" on.click={@is_copying = true}>"Copy as…"</button>
      <button class="primary" on.click={Window.print()}><Icon name={icons.printer}/>"Print"</button>
    </div>
    <Letters/>
  </header>
  if @is_copying {
    <CopyDialog letter={document.letter} on.close={@is_copying = false}/>
  }
}

view Readiness() {
  problems = document.letter.problems

  <p class="readiness" role="status">
    if problems.first() is some(first) {
      <button class="plain" data-tip="Go to the first" on.click={go_to(first)}>
        <span class="badge danger">
          "Draft: {problems.size.with_noun("thing", "things")} to fix"
        </span>
      </button>
    } else {
      <span class="badge success">"Ready to sign"</span>
    }
    if not document.cautions.is_empty() {
      <button class="plain" data-tip="Go to the first" on.click={Window.focus(caution_id(0))}>
        <span class="badge warning">{document.cautions.size.with_noun("caution", "cautions")}</span>
      </button>
    }
  </p>
}

fn go_to(problem: Problem) {
  Window.focus(match problem.spot {
    // An empty list has no field to go to.
    :line(section, _) if document.letter.form.lines(section).is_empty() => add_button_id(section)
    else => field_id(problem.spot)
  })
}
