// Text with addresses or long numbers in it, which may be broken between groups of digits. A <wbr>
// marks each place, since a zero-width space would be copied along with a prefix. Each group has an
// element of its own, so that a test can see whether it was split across lines.
pub view Figures(text: Str) {
  <span class="figures">
    for at, group in groups(text) key at {
      if at > 0 { <wbr/> }
      <span class="group">{group}</span>
    }
  </span>
}

// A group ends after a space, a colon or a comma. But "::" stays together, and so does "× /48",
// since a line that ended in × would seem to run on into the next column.
fn groups(text: Str) -> List<Str> {
  var found = List<Str>(), start = 0
  for at in 1..text.size {
    if text[at - 1] is ' ' | ':' | ',' and text[at] is not ':' | '/' {
      found.push(text[start..at])
      start = at
    }
  }

  found.push(text[start..])
  found
}
