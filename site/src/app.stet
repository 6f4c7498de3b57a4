import widgets/dialog
import widgets/toasts
import widgets/tooltips
import ./document
import ./shelf
import ./views/editor { Editor }
import ./views/paper { Paper }
import ./views/toolbar { Toolbar }
import ./views/trial_panel { TrialPanel }
import ./views/undo_keys { undo_or_redo }

// Nothing can bring a deleted letter back.
claim before shelf.remove(_) { dialog.confirm returned true }

view Page() {
  // Until her letters have been read, there's no telling which one is open.
  if not shelf.is_loading { <Workspace/> }
}

view Workspace() {
  <main class="workspace" on.keydown={undo_or_redo(event)}>
    <Toolbar/>
    <div id="side" class="side"><Editor key={document.id}/></div>
    <div id="desk" class="desk">
      <TrialPanel/>
      <div class="blotter"><Paper letter={document.letter}/></div>
    </div>
    <div class="jumps">
      <button class="ghost" on.click={Window.scroll_to("side")}>"Edit"</button>
      <button class="ghost" on.click={Window.scroll_to("desk")}>"See the letter"</button>
    </div>
    <dialog.ConfirmDialog/>
    <toasts.ToastList/>
    <tooltips.Tooltips/>
  </main>
}
