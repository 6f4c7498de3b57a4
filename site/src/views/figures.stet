// Text with addresses or long numbers in it, drawn a group at a time. Each group has an element of
// its own, so that a test can see whether it was split across lines.
pub view Figures(text: Str) {
  <span class="figures">
    for at, group in groups(text) key at { <span class="group">{group}</span> }
  </span>
}

// A group ends after a space, a colon or a comma, though never between the colons of "::".
fn groups(text: Str) -> List<Str> {
  var found = List<Str>(), start = 0
  for at in 1..text.size {
    if text[at - 1] is ' ' | ':' | ',' and text[at] != ':' {
      found.push(text[start..at])
      start = at
    }
  }

  found.push(text[start..])
  found
}
