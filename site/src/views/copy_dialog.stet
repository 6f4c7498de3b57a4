// Offers the letter in the forms that can be pasted elsewhere.
import extra/code_view
import widgets/dialog
import widgets/tabs
import ../rules/formats { Format, written }
import ../rules/letter { Letter }

pub view CopyDialog(letter: Letter, on.close) {
  var format = Format.text

  <dialog.Dialog class="copy" aria-label="Copy the letter" on.close={on.close()}>
    <header class="row">
      <h2>"Copy the letter"</h2>
      <button class="end" on.click={on.close()}>"Close"</button>
    </header>
    <tabs.Tabs
      id="formats"
      aria-label="Formats"
      items={Format.all}
      selected={@format}
      on.select={@format = value}
    >
      view label(choice) { {choice.title} }
    </tabs.Tabs>
    <tabs.Panel id="formats">
      if written(letter, @format) is some(text) {
        <code_view.Code text={text} title={@format.title} line_numbers={false} wrap/>
        if @format != :text {
          <p class="muted">
            "This filter checks prefixes and their lengths, but not the origin or the dates. "
            "Its name changes with what it permits, so the carrier has to apply it in place of any earlier one."
          </p>
        }
      } else {
        <p class="alert danger">"A draft has no router filter. Fix the letter first."</p>
      }
    </tabs.Panel>
  </dialog.Dialog>
}
