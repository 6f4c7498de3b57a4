// The proofs stop short of a filter's text. These routers read that text as it would be pasted, and
// panic at any line that a real one should refuse. Lines that have the same name add up to one
// filter, and the one that's applied is the last that was named.
import addr { Net }
import ./form { Form }
import ./formats { Format, written }
import ./grant { Limits }
import ./helpers { form_of }
import ./letter { Letter }
import ./model { Model, Sketch, extremes, width_of }
import ./trial { Trial, answer }

// The nets inside `net` whose length is `longest` at most.
data Pattern { net: Net, longest: Int }

fn Pattern.matches(self, route: Net) -> Bool {
  @net.contains_net(route) and route.prefix_length <= @longest
}

fn net_of(text: Str) -> Net { addr.parse_net(text) else panic("{text} isn't a prefix") }

fn pattern(prefix: Str, bound: Str?) -> Pattern {
  net = net_of(prefix)
  digits = bound else return Pattern { net, longest: net.prefix_length }
  longest = digits.parse_digits(10) else panic("{digits} isn't a length")
  if not (net.prefix_length < longest <= width_of(net.first)) {
    panic("{net} can't go to /{longest}")
  }

  Pattern { net, longest }
}

data ListEntry { name: Text, is_ipv4: Bool, is_permit: Bool, pattern: Pattern }

fn read_cisco(text: Str) -> List<ListEntry> {
  entries = text.lines().filter(line => not line.starts_with("!")).map(line => {
    words = line.words().list()
    ["ip" | "ipv6", "prefix-list", name, "permit" | "deny", prefix, ..] =
      words else panic("can't read {line}")
    found = match words[5..] {
      [] => pattern(prefix, none)
      ["le", digits] => pattern(prefix, digits)
      else => panic("can't read {line}")
    }

    is_ipv4 = words[0] == "ip"
    if is_ipv4 != (found.net.first is :v4(_)) { panic("{line} is in the wrong list") }
    ListEntry { name, is_ipv4, is_permit: words[3] == "permit", pattern: found }
  })

  entries.filter(entry => entry.name == entries[entries.size - 1].name)
}

fn cisco_passes(entries: [ListEntry], route: Net) -> Bool {
  list = entries.filter(entry => entry.is_ipv4 == (route.first is :v4(_)))
  list.first_where(entry => entry.pattern.matches(route))?.is_permit else list.is_empty()
}

data Term { patterns: List<Pattern> = [], accepts: Bool = false }
data Policy { terms: Map<Text, Term> = Map(), rejects_the_rest: Bool = false }

fn read_junos(text: Str) -> Policy {
  var policies = Map<Text, Policy>(), latest = ""
  for line in text.lines().filter(it => not it.starts_with("#")) {
    words = line.words().list()
    ["set", "policy-options", "policy-statement", named, ..] = words else panic("can't read {line}")
    latest = named
    edit policy = policies.get_or_insert(named, Policy {})
    match words[4..] {
      ["term", name, "from", "route-filter", prefix, "exact"] =>
        policy.add(name, pattern(prefix, none))
      ["term", name, "from", "route-filter", prefix, "upto", length] if length.starts_with("/") =>
        policy.add(name, pattern(prefix, length[1..]))
      ["term", name, "then", "accept"] => policy.terms.get_or_insert(name, Term {}).accepts = true
      ["then", "reject"] => policy.rejects_the_rest = true
      else => panic("can't read {line}")
    }
  }

  policies.get(latest) else Policy {}
}

fn Policy.add(edit self, name: Str, added: Pattern) {
  edit term = @terms.get_or_insert(name, Term {})
  if term.patterns.any(it => width_of(it.net.first) != width_of(added.net.first)) {
    panic("term {name} mixes the families")
  }

  term.patterns.push(added)
}

// BGP's own default is to accept a route that the policy doesn't decide.
fn Policy.passes(self, route: Net) -> Bool {
  for _, term in @terms {
    nearest =
      term.patterns.filter(it => it.net.contains_net(route)).max_by(it => it.net.prefix_length)
    is_match = term.patterns.is_empty() or (nearest is some(found) and found.matches(route))
    if is_match and term.accepts { return true }
  }

  not @rejects_the_rest
}

test "the routers have the traps that real ones do" {
  route = net_of("192.0.2.0/25")
  expect cisco_passes(read_cisco("ipv6 prefix-list LOA deny ::/0 le 128"), route)

  start = "set policy-options policy-statement LOA"
  bare = "{start} term a then accept\n{start} then reject"
  wide = "{bare}\n{start} term a from route-filter 192.0.0.0/16 upto /32"
  shadowed = "{wide}\n{start} term a from route-filter 192.0.2.0/24 exact"
  expect read_junos("").passes(route) and read_junos(bare).passes(route)
  expect read_junos(wide).passes(route) and not read_junos(shadowed).passes(route)
}

fn pasted_in_turn(forms: [Form], format: Format) -> Text {
  forms.map(form => written(Letter(form), format) else panic("the letter isn't a draft")).join("\n")
}

fn expect_filters(model: Model, earlier: [Model] = []) {
  (letter, all) = (Letter(model.form()), earlier + [model])
  forms = all.map(it => it.finished().form())
  cisco = read_cisco(pasted_in_turn(forms, :cisco))
  junos = read_junos(pasted_in_turn(forms, :junos))
  var routes = model.routes()
  for entry in all.flat_map(it => it.schedule()) { routes.add(entry) }
  for route in routes {
    is_permitted = model.permits(route)
    expect cisco_passes(cisco, route) == is_permitted
    expect junos.passes(route) == is_permitted
    expect answer(letter, Trial { route: "{route}" }) is :verdict(verdict)
      and verdict.is_permitted() == is_permitted
  }
}

test "a filter's text passes just the routes that a trial permits" (sketch: Sketch) {
  expect_filters(sketch.model())
}

test "so do the filters of the extreme letters" {
  for model in extremes() { expect_filters(model) }
}

test "a newly withheld range doesn't pass on a router that has the older filter" {
  forms = [form_of(["198.18.0.0/20"], []), form_of(["198.18.0.0/20"], ["198.18.5.0/24"])]
  route = net_of("198.18.5.0/24")
  expect not cisco_passes(read_cisco(pasted_in_turn(forms, :cisco)), route)
  expect not read_junos(pasted_in_turn(forms, :junos)).passes(route)
}

test "a filter passes the same routes, whichever were pasted before it" (
  sketch: Sketch,
  stranger: Sketch,
) {
  model = sketch.model()
  expect_filters(model, earlier: [
    Model { ..model, withheld: [] },
    Model { ..model, held: model.held[..1] },
    Model { ..model, limits: Limits { ..model.limits, ipv4: 32 } },
    Model { ..model, limits: Limits { ..model.limits, ipv6: 128 } },
    stranger.model(),
    model,
  ])
}
