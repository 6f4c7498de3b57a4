import ./form { Form }
import ./helpers { form_in_force }

test "an origin has changed just if its number has" {
  earlier = Letter(form_in_force())
  var form = form_in_force()
  form.holder.asn = "64500"
  expect changed_terms(earlier, Letter(form)) == []
  form.holder.asn = "64501"
  expect changed_terms(earlier, Letter(form)) == ["The origin changes from AS64500 to AS64501."]
  form.carrier.asn = "64500"
  expect changed_terms(earlier, Letter(Form { ..form, origin: :carrier })) == []
}
