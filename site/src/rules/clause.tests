import ./helpers { form_in_force }

test "the clauses are numbered without a gap, and only a replacement has ten" {
  first = Letter(form_in_force())
  expect clauses(first).map(it => it.number_in(first)) == [1, 2, 3, 4, 5, 6, 7, 8, 9]
  replacement = Letter(form_in_force(), earlier: form_in_force())
  expect clauses(replacement).map(it => it.number_in(replacement))
    == [1, 2, 3, 4, 5, 6, 7, 8, 9, 10]
  expect Clause.replaced.number() == 9 and Clause.signature.number_in(replacement) == 10
}
