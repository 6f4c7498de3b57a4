// What clause 9 says of the difference that a replacement makes.
import ./difference { difference }
import ./grant { Grant }
import ./letter { Letter }
import ./notation { prefix_text, spells_prefix }
import ./prefix { Family, Prefix }
import ./wording { origin_text }

// One of clause 9's lists. `demand` says what the carrier has to do about it.
pub data Listing { key title: Text, prefixes: List<Text>, demand: Text? = none }

pub spec fn is_listing_of(prefixes: [Prefix], title: Str, listing: Listing) -> Bool {
  listing.title == title
    and listing.prefixes.size == prefixes.size
    and every at, text in listing.prefixes { spells_prefix(text, prefixes[at]) }
}

pub fn listings(before: Grant, after: Grant) -> List<Listing> {
  spec expected = difference(before, after)
  claim result.size == 3
  claim is_listing_of(expected.withdrawn, "Withdrawn", result[0])
  claim is_listing_of(expected.added, "Added", result[1])
  claim is_listing_of(expected.no_longer_whole, "No longer whole", result[2])

  found = difference(before, after)
  must_stop = "The Carrier must stop announcing each aggregate listed here."
  [
    Listing { title: "Withdrawn", prefixes: found.withdrawn.map(prefix_text) },
    Listing { title: "Added", prefixes: found.added.map(prefix_text) },
    Listing {
      title: "No longer whole",
      prefixes: found.no_longer_whole.map(prefix_text),
      demand: if found.no_longer_whole.is_empty() { none } else { must_stop },
    },
  ]
}

pub fn changed_terms(earlier: Letter, letter: Letter) -> List<Text> {
  var sentences = List<Text>()
  if earlier.origin() != letter.origin() {
    sentences.push("The origin changes from {origin_text(earlier)} to {origin_text(letter)}.")
  }

  for family in Family.all {
    (before, after) = (earlier.form.limits.longest(family), letter.form.limits.longest(family))
    if before == after { continue }
    sentences.push("The smallest piece in {family.label} changes from /{before} to /{after}.")
  }

  sentences
}
