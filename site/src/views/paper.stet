// The letter as it's printed: a form of numbered boxes.
import ../probe
import ../rules/clause { Clause }
import ../rules/form { Section }
import ../rules/items { unread_lines, withheld_items }
import ../rules/letter { Letter }
import ../rules/wording { date_text, or_gap, wording }
import ./difference { Difference }
import ./ids { clause_id }
import ./item { ItemLine }
import ./rulers { Rulers }
import ./schedule { Schedule }

pub view Paper(letter: Letter) {
  <article class="paper light" aria-label="The letter">
    <Heading letter={letter}/>
    <div class="boxes">
      <ClauseBox letter={letter} clause={:holder}/>
      <ClauseBox letter={letter} clause={:carrier}/>
      <ClauseBox letter={letter} clause={:term}/>
      <ClauseBox letter={letter} clause={:authority}/>
      <ClauseBox letter={letter} clause={:held}>
        <UnreadLines letter={letter} section={:held}/>
        <Rulers letter={letter}/>
      </ClauseBox>
      <ClauseBox letter={letter} clause={:withheld}>
        <UnreadLines letter={letter} section={:withheld}/>
        for item in withheld_items(letter) { <ItemLine item={item}/> }
      </ClauseBox>
      <ClauseBox letter={letter} clause={:prefixes}><Schedule grant={letter.grant}/></ClauseBox>
      <ClauseBox letter={letter} clause={:smallest}/>
      if letter.replaced() is some(earlier) {
        <ClauseBox letter={letter} clause={:replaced}>
          <Difference letter={letter} earlier={earlier}/>
        </ClauseBox>
      }
      <ClauseBox letter={letter} clause={:signature}><Signature letter={letter}/></ClauseBox>
    </div>
    if letter.is_draft() { <div class="watermark" aria-hidden="true">"Draft"</div> }
  </article>
}

view Heading(letter: Letter) {
  <header>
    <hgroup>
      <h2>"Letter of Authorization"</h2>
      <p>"to announce Internet address space"</p>
    </hgroup>
    if letter.is_draft() { <p class="stamp"><b>"Draft"</b>" Grants no authority"</p> }
    <dl>
      <div><dt>"Date"</dt><dd>{date_text(letter.form.issued)}</dd></div>
      if not letter.form.reference.is_blank() {
        <div><dt>"Reference"</dt><dd>{letter.form.reference}</dd></div>
      }
    </dl>
  </header>
}

view ClauseBox(letter: Letter, clause: Clause, children: view()) {
  number = clause.number_in(letter)

  <section
    id={clause_id(number)}
    class="clause clause-{clause.name}"
    class.cited={probe.cites("{number}")}
  >
    <h3><span>"{number}"</span>" {clause.title}"</h3>
    <p class="wording">{wording(letter, clause)}</p>
    children()
  </section>
}

view UnreadLines(letter: Letter, section: Section) {
  for at, text in unread_lines(letter, section) key at { <p class="unread">{text}</p> }
}

view Signature(letter: Letter) {
  form = letter.form

  <dl class="signature">
    <div class="sign-here">
      <dt>"Signed"</dt>
      <dd>
        if letter.is_draft() { "Draft: do not sign" }
      </dd>
    </div>
    <div><dt>"Name"</dt><dd>{or_gap(form.signer)}</dd></div>
    if not form.signer_title.is_blank() { <div><dt>"Title"</dt><dd>{form.signer_title}</dd></div> }
    if not form.contact.is_blank() { <div><dt>"Contact"</dt><dd>{form.contact}</dd></div> }
  </dl>
}
