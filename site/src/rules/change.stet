// Every way in which a form can be changed.
import ./form { Field, Form, Line, Origin, Section }
import ./grant { Ipv4Length, Ipv6Length }

pub type Change =
  | text(Field, Text)
  | origin(Origin)
  | open_ended(Bool)
  | ipv4_limit(Ipv4Length)
  | ipv6_limit(Ipv6Length)

pub fn apply(edit form: Form, change: Change) {
  match change {
    :text(field, text) => form.text(field) = text
    :origin(origin) => form.origin = origin
    :open_ended(is_open_ended) => form.is_open_ended = is_open_ended
    :ipv4_limit(length) => form.limits.ipv4 = length
    :ipv6_limit(length) => form.limits.ipv6 = length
  }
}
