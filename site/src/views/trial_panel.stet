// Where she types an announcement, and reads the clause that decides it.
import icons { Icon }
import ../document
import ../probe
import ../rules/trial { Verdict, examples }
import ../rules/wording { wording }
import ./complaint { Complaint }
import ./day_field { DayField }
import ./ids { clause_id }

pub view TrialPanel() {
  <section class="trial dark" aria-label="Trial">
    <div class="fields">
      <label>
        "Try an announcement"
        <input
          placeholder="Address/length"
          spellcheck="false"
          autocomplete="off"
          autocapitalize="off"
          value={probe.typed.route}
          on.input={probe.set_route(value)}
        />
      </label>
      <label>
        "From origin"
        <input
          placeholder="optional"
          value={probe.typed.origin}
          on.input={probe.set_origin(value)}
        />
      </label>
      <DayField label="On day" on.entry={probe.set_day(value)}/>
    </div>
    <div class="answer" role="status">
      match probe.answer {
        :idle => <Examples/>
        :unclear(message, fixes) => <Complaint
          message={message}
          fixes={fixes}
          on.fix={probe.set_route(value)}
        />
        :verdict(verdict) => <Decision verdict={verdict}/>
      }
    </div>
  </section>
}

view Examples() {
  routes = examples(document.letter.grant)

  <p class="examples">
    if routes.is_empty() {
      "List a block, and then try a route against it."
    } else {
      "Type a prefix, click a ruler, or try"
    }
    for route in routes {
      <button class="small" on.click={probe.set_route(route)}>{route}</button>
    }
  </p>
}

view Decision(verdict: Verdict) {
  outcome = if verdict.is_permitted() { "Permitted" } else { "Excluded" }

  <div class="decision" class.is-permitted={verdict.is_permitted()}>
    <Icon name={if verdict.is_permitted() { icons.circle_check } else { icons.ban }}/>
    <div>
      <p>
        <strong>
          "{outcome} by "
          <button class="link" on.click={Window.scroll_to(clause_id(verdict.clause.number()))}>
            "clause {verdict.citation()}"
          </button>
        </strong>
        " {verdict.reason}"
        if probe.contrast is some(sentence) { " " <b>{sentence}</b> }
      </p>
      <blockquote>"“{wording(document.letter, verdict.clause)}”"</blockquote>
      if document.letter.is_draft() {
        <p class="warning">
          "The letter is still a draft, so it grants nothing yet, and this answer may change."
        </p>
      }
    </div>
  </div>
}
