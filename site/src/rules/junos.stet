// The letter as a Junos policy, with a term for each family that has something to announce.
import ./grant { Grant }
import ./notation { prefix_text }
import ./prefix { Family, Prefix, covers }
import ./remainder { are_apart }

// `longest` is the number after "upto", and none stands for "exact".
pub data RouteFilter { prefix: Prefix, longest: Int? }

// A term accepts the routes that it matches, and the policy rejects the rest.
pub data Term { family: Family, filters: List<RouteFilter> }

pub spec fn RouteFilter.fits(self, length: Int) -> Bool {
  if @longest is some(longest) { length <= longest } else { length == @prefix.length() }
}

// Junos picks the longest prefix that has the route, and checks that filter's lengths alone. A term
// with no filters matches every route.
pub spec fn Term.matches(self, route: Prefix) -> Bool {
  @filters.is_empty() or any picked in @filters {
    picked.prefix.contains(route) and picked.fits(route.length()) and every other in @filters {
      if other.prefix.contains(route) {
        other == picked or other.prefix.length() < picked.prefix.length()
      }
    }
  }
}

pub spec fn passes(terms: [Term], route: Prefix) -> Bool {
  any term in terms { term.matches(route) }
}

pub fn terms_for(grant: Grant) -> List<Term> {
  claim every route: Prefix { passes(result, route) == grant.allows(route) }

  // Junos would refuse a term that mixed the families.
  claim every term in result {
    every filter in term.filters { filter.prefix.family == term.family }
  }

  [term_for(grant, :ipv4), term_for(grant, :ipv6)].filter(term => not term.filters.is_empty())
}

fn term_for(grant: Grant, family: Family) -> Term {
  claim result.family == family
    and every filter in result.filters { filter.prefix.family == family }
  claim every route: Prefix {
    (not result.filters.is_empty() and result.matches(route))
      == (route.family == family and grant.allows(route))
  }

  entries = grant.usable().filter(entry => entry.family == family)
  prove are_apart(entries)
  filters = entries.map(entry => RouteFilter { prefix: entry, longest: grant.longest_piece(entry) })

  prove every route: Prefix {
    every filter in filters {
      if filter.prefix.contains(route) {
        filter.fits(route.length()) == (route.length() <= grant.limits.longest(family))
          and every other in filters { other == filter or not other.prefix.contains(route) }
      }
    }
  }

  prove every route: Prefix {
    covers(entries, route) == any filter in filters { filter.prefix.contains(route) }
  }

  Term { family, filters }
}

pub fn text(terms: [Term], name: Str) -> Text {
  var settings = terms.flat_map(term_settings)
  settings.push("then reject")
  "# Apply {name} to the session, in place of any earlier letter's policy.\n"
    + settings.map(setting => "set policy-options policy-statement {name} {setting}").join("\n")
}

fn term_settings(term: Term) -> List<Text> {
  var settings = term.filters.map(filter => {
    lengths = if filter.longest is some(length) { "upto /{length}" } else { "exact" }
    "term {term.family.name} from route-filter {prefix_text(filter.prefix)} {lengths}"
  })

  settings.push("term {term.family.name} then accept")
  settings
}
