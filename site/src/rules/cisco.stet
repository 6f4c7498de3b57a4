// The letter as Cisco IOS prefix lists, one for each family.
import ./grant { Grant }
import ./notation { prefix_text }
import ./prefix { Family, Prefix, everything }

pub type Action = permit | deny

// One line of the list for its prefix's family. `longest` is the number after "le".
pub data Rule { action: Action, prefix: Prefix, longest: Int? }

// Without "le", a rule matches only the prefix itself.
pub spec fn Rule.matches(self, route: Prefix) -> Bool {
  if @longest is some(length) {
    @prefix.contains(route) and route.length() <= length
  } else {
    route == @prefix
  }
}

// The first rule that matches decides. If none does, the route is denied, unless its family's list
// is empty, which lets everything through.
pub spec fn passes(rules: [Rule], route: Prefix) -> Bool {
  is_permitted = any at, rule in rules {
    rule.action == :permit
      and rule.matches(route)
      and every earlier in 0..at { not rules[earlier].matches(route) }
  }

  is_permitted or every rule in rules { rule.prefix.family != route.family }
}

pub fn rules_for(grant: Grant) -> List<Rule> {
  claim every route: Prefix { passes(result, route) == grant.allows(route) }

  // IOS would refuse any other length.
  claim every rule in result {
    if rule.longest is some(length) { rule.prefix.length() < length <= rule.prefix.family.width }
  }

  list_for(grant, :ipv4) + list_for(grant, :ipv6)
}

fn list_for(grant: Grant, family: Family) -> List<Rule> {
  claim result.size > 0 and every rule in result { rule.prefix.family == family }
  claim every route: Prefix {
    if route.family == family { passes(result, route) == grant.allows(route) }
  }

  permits = grant.usable()
    .filter(entry => entry.family == family)
    .map(entry => Rule { action: :permit, prefix: entry, longest: grant.longest_piece(entry) })

  prove every route: Prefix {
    every rule in permits {
      rule.matches(route)
        == (rule.prefix.contains(route) and route.length() <= grant.limits.longest(family))
    }
  }

  // The last rule is spelled out so that the list is never empty.
  last = Rule { action: :deny, prefix: everything(family), longest: family.width }
  prove every route: Prefix {
    if route.family == family {
      passes(permits + [last], route) == any rule in permits { rule.matches(route) }
    }
  } by {
    any_permit_will_do(permits, last, route)
  }

  permits + [last]
}

proof fn any_permit_will_do(permits: [Rule], last: Rule, route: Prefix) {
  require every rule in permits { rule.action == :permit }
  require last.action == :deny, last.prefix.family == route.family
  claim passes(permits + [last], route) == any rule in permits { rule.matches(route) }
}

pub fn text(rules: [Rule], name: Str) -> Text {
  "! Apply {name} to the session, in place of any earlier letter's lists.\n"
    + rules.map(rule => line(rule, name)).join("\n")
}

fn line(rule: Rule, name: Str) -> Text {
  command = if rule.prefix.family == :ipv4 { "ip" } else { "ipv6" }
  lengths = if rule.longest is some(length) { " le {length}" } else { "" }
  "{command} prefix-list {name} {rule.action.name} {prefix_text(rule.prefix)}{lengths}"
}
