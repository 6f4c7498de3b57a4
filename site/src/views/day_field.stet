// A date field whose entry is only blank if the field is. The browser's own value is also blank for
// half a date or an impossible one, and there's no input event while it stays so.
import browser

pub view DayField(label: Str, on.entry: Text) {
  fn report(happening: Event?) {
    field = happening?.target?.as<HTMLInputElement>() else panic("the event is the field's")
    on.entry(if field.validity.bad_input { "not a date" } else { field.value })
  }

  <label>
    {label}
    <input
      type="date"
      on.input={report(browser.event_of(event.handle))}
      on.keyup={report(browser.event_of(event.handle))}
      on.blur={report(browser.event_of(event.handle))}
    />
  </label>
}
