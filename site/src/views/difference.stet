// The difference that a replacement makes, which is the rest of its clause 9.
import ../rules/difference_wording { changed_terms, listings }
import ../rules/letter { Letter }
import ./figures { Figures }

pub view Difference(letter: Letter, earlier: Letter) {
  <dl>
    for listing in listings(earlier.grant, letter.grant) {
      <div class="listing">
        <dt>{listing.title}</dt>
        <dd>
          if listing.prefixes.is_empty() { "None" }
          if listing.demand is some(demand) { <p>{demand}</p> }
          for prefix in listing.prefixes {
            <span class="listed"><Figures text={prefix}/></span>
            " "
          }
        </dd>
      </div>
    }
  </dl>
  for sentence in changed_terms(earlier, letter) { <p class="changed-term">{sentence}</p> }
}
