import widgets/tooltips
import ./document
import ./views/editor { Editor }
import ./views/paper { Paper }
import ./views/toolbar { Toolbar }
import ./views/trial_panel { TrialPanel }

view Page() {
  <main class="workspace">
    <Toolbar/>
    <div class="side"><Editor/></div>
    <div class="desk">
      <TrialPanel/>
      <div class="blotter"><Paper letter={document.letter}/></div>
    </div>
    <tooltips.Tooltips/>
  </main>
}
