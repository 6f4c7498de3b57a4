// The fields that fill in the letter.
import ../document
import ../rules/amount { amount }
import ../rules/caution { Caution }
import ../rules/clause { Clause, clauses }
import ../rules/form { Field }
import ../rules/prefix { Family, everything }
import ../shelf
import ./controls { TextArea, TextInput, VanishingButton, cancel_browser_undo }
import ./ids { caution_id, clause_id, field_id }
import ./lines { Lines }

pub view Editor() {
  form = document.letter.form

  <div
    class="editor"
    on.focusout={document.end_typing()}
    on.beforeinput={cancel_browser_undo(event)}
  >
    if shelf.is_first_unreadable and document.id == shelf.first_id {
      <p class="alert warning caution">
        "Your saved letter couldn't be read, so this is a sample."
      </p>
    }
    if shelf.is_any_left_out {
      <p class="alert warning caution">"Some saved letters couldn't be read, and aren't listed."</p>
    }
    <Group title="Blocks held" fills={[:held]}><Lines section={:held}/></Group>
    <Group title="Ranges withheld" fills={[:withheld]}><Lines section={:withheld}/></Group>
    <Group title="Smallest pieces" fills={[:smallest]}>
      <div class="fields even">
        <label>
          "Smallest in IPv4"
          <select value={form.limits.ipv4} on.change={document.make(:ipv4_limit(value))}>
            <Lengths family={:ipv4}/>
          </select>
        </label>
        <label>
          "Smallest in IPv6"
          <select value={form.limits.ipv6} on.change={document.make(:ipv6_limit(value))}>
            <Lengths family={:ipv6}/>
          </select>
        </label>
      </div>
    </Group>
    <Group title="Parties" fills={[:holder, :carrier, :authority]}><Parties/></Group>
    <Group title="Dates" fills={[:term, :replaced]}><Dates/></Group>
    <Group title="Signature" fills={[:signature]}>
      <div class="fields even">
        <TextField field={:signer}/>
        <TextField field={:signer_title}/>
        <TextField field={:contact} is_wide/>
      </div>
    </Group>
  </div>
}

// The fields that fill in these clauses, and then any cautions about them.
view Group(title: Str, fills: [Clause], children: view()) {
  <section>
    <header>
      <h2>{title}</h2>
      for clause in clauses(document.letter).filter(it => fills.has(it)) {
        number = clause.number_in(document.letter)
        <button
          class="plain"
          aria-label="Show clause {number}"
          data-tip="Show clause {number}"
          on.click={Window.scroll_to(clause_id(number))}
        >
          "{number}"
        </button>
      }
    </header>
    children()
    for at, found in document.cautions key at {
      if fills.has(found.clause) { <CautionNote at={at} found={found}/> }
    }
  </section>
}

view CautionNote(at: Size, found: Caution) {
  <div id={caution_id(at)} class="alert warning caution" tabindex="-1">
    <span>{found.message}</span>
    if found.remedy is some(remedy) {
      <VanishingButton class="small" on.press={document.make(remedy.change)}>
        {remedy.label}
      </VanishingButton>
    }
  </div>
}

view Lengths(family: Family) {
  for length in 0..=family.width {
    piece = everything(family).first().widened(length)
    <option value="{length}">
      if family == :ipv4 { "/{length} · {amount([piece], family)}" } else { "/{length}" }
    </option>
  }
}

view Parties() {
  <div class="fields">
    <TextField field={:holder_name}/>
    <TextField field={:holder_asn}/>
    <TextField field={:holder_address} is_wide/>
    <TextField field={:carrier_name}/>
    <TextField field={:carrier_asn}/>
    <TextField field={:carrier_address} is_wide/>
    <label class="whole-row">
      "Routes originate from"
      <select value={document.letter.form.origin} on.change={document.make(:origin(value))}>
        <option value="holder">"The holder's AS"</option>
        <option value="carrier">"The carrier's AS"</option>
      </select>
    </label>
  </div>
}

view Dates() {
  is_open_ended = document.letter.form.is_open_ended

  <div class="fields even">
    <TextField field={:issued}/>
    <TextField field={:reference}/>
    <TextField field={:starts}/>
    if not is_open_ended { <TextField field={:ends}/> }
    <label class="whole-row">
      <input
        type="checkbox"
        checked={is_open_ended}
        on.change={document.make(:open_ended(checked))}
      />
      "In force until revoked"
    </label>
  </div>
}

view TextField(field: Field, is_wide: Bool = false) {
  text = document.letter.form.text(field)
  problem = document.letter.problem_at(:field(field))

  <div class="field" class.whole-row={is_wide}>
    <label>
      {field.label}
      if field is :holder_address | :carrier_address {
        <TextArea
          class="address"
          rows="2"
          text={text}
          on.typed={document.make(:text(field, value))}
        />
      } else {
        <TextInput
          id={field_id(:field(field))}
          class="one-line"
          type={if field is :issued | :starts | :ends { "date" } else { "text" }}
          aria-invalid={problem is not none}
          aria-describedby="about-{field.name}"
          text={text}
          on.typed={document.make(:text(field, value))}
        />
      }
    </label>
    if problem is some(found) {
      <small id="about-{field.name}" class="danger">{found.message}</small>
    }
  </div>
}
