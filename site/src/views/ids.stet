// The ids of the elements that one view draws, and another focuses or scrolls to.
import ../rules/form { Section }
import ../rules/problem { Spot }

// The field in which she fixes a problem at this spot.
pub fn field_id(spot: Spot) -> HtmlName {
  match spot {
    :field(field) => "field-{field.name}"
    :line(section, at) => "line-{section.name}-{at}"
    :note(section, at) => "note-{section.name}-{at}"
  }
}

pub fn add_button_id(section: Section) -> HtmlName { "add-{section.name}" }

pub fn caution_id(at: Size) -> HtmlName { "caution-{at}" }

pub fn clause_id(number: Int) -> HtmlName { "clause-{number}" }
