import widgets/dialog
import widgets/tooltips
import ./document
import ./views/editor { Editor }
import ./views/paper { Paper }
import ./views/toolbar { Toolbar }
import ./views/trial_panel { TrialPanel }

view Page() {
  <main class="workspace">
    <Toolbar/>
    <div id="side" class="side"><Editor/></div>
    <div id="desk" class="desk">
      <TrialPanel/>
      <div class="blotter"><Paper letter={document.letter}/></div>
    </div>
    <div class="jumps">
      <button class="ghost" on.click={Window.scroll_to("side")}>"Edit"</button>
      <button class="ghost" on.click={Window.scroll_to("desk")}>"See the letter"</button>
    </div>
    <dialog.ConfirmDialog/>
    <tooltips.Tooltips/>
  </main>
}
