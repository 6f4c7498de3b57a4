// Follows letters of any size, in both families, from typed text to printed text, and compares them
// with the model.
import addr { Net }
import big { Nat }
import ./formats { Format, written }
import ./grant { Limits }
import ./items { held_items, withheld_items }
import ./letter { Letter }
import ./model { Gap, Model, Scatter, Sketch, extremes, is_legible, net_around, width_of }
import ./notation { prefix_text }
import ./prefix { Prefix }
import ./ruler { place, stretches, supplement }
import ./schedule { entries, totals }
import ./trial { Trial, answer }

test "the lists and the totals are the model's" (sketch: Sketch) { expect_lists(sketch.model()) }

test "a trial cites what the model does" (sketch: Sketch) { expect_trials(sketch.model()) }

test "a letter is the same if its blocks are typed by their ends" (sketch: Sketch) {
  expect_same_either_way(sketch.model())
}

test "every ruler is hatched where the model permits nothing" (sketch: Sketch) {
  expect_rulers(sketch.model())
}

// A sketch seldom leaves a sliver, so this gives or withholds single /24s of a /16.
test "so is the ruler of a finely cut block" (thirds: List<u8>, are_withheld: Bool) {
  block = net_around(:v4(0), 16)
  picked = thirds.map(third => net_around(:v4(u32(third) * 256), 24))
  model = less(block, picked)
  expect_rulers(if are_withheld { model } else { less(block, model.schedule()) })
}

test "so is the ruler of a block with scattered slivers" (scatter: Scatter) {
  expect_rulers(scatter.model())
}

fn less(block: Net, nets: [Net]) -> Model {
  withheld = nets.map(net => Gap { first: net.first, last: net.last() })
  Model { held: [block], withheld, limits: Limits {} }
}

test "the extreme letters agree with the model" {
  set_time_limit(120s)
  for model in extremes() {
    expect_lists(model)
    expect_trials(model)
    expect_rulers(model)
    expect_same_either_way(model)
  }
}

fn expect_same_either_way(model: Model) {
  (by_prefix, by_ends) = (Letter(model.form()), Letter(model.registry_form()))
  expect by_ends.grant == by_prefix.grant and by_ends.problems == by_prefix.problems
  for format in Format.all {
    expect written(by_ends, format) == written(by_prefix, format)
  }
}

fn expect_lists(model: Model) {
  (letter, schedule) = (Letter(model.form()), model.schedule())
  expect letter.is_draft() == model.withheld.any(gap => model.is_outside(gap))
  expect held_items(letter).map(item => item.text) == model.held.map(net => "{net}")
  expect withheld_items(letter).map(item => item.text) == model.withheld.map(gap => gap.text())
  expect entries(letter.grant).map(row => "{row.prefix}, {row.span}, {row.terms}")
    == schedule.map(net => "{net}, {net.first} – {net.last()}, {terms(model, net)}")

  all_held = Model { ..model, withheld: [] }.schedule()
  var sums = List<List<Nat>>()
  for width in [32, 128] {
    (held, left) = (size_of(all_held, width), size_of(schedule, width))
    withheld = held.checked_sub(left) else panic("all that's left is held")
    if not held.is_zero() { sums.push([held, withheld, left]) }
  }

  expect totals(letter.grant).map(total => amounts_in(total)) == sums
}

fn terms(model: Model, net: Net) -> Text {
  (length, limit) = (net.prefix_length, model.limit(net.first))
  if length > limit { return "no, too small" }
  if length < limit { "/{length} to /{limit}" } else { "/{length} only" }
}

fn size_of(nets: [Net], width: Int) -> Nat {
  var size = Nat.zero()
  for net in nets.filter(it => width_of(it.first) == width) {
    size = size.add(Nat.from_u64(1).shl(width - net.prefix_length))
  }

  size
}

// Reads each "1,024 addresses" or "16 × /48" as a number of addresses.
fn amounts_in(total: Str) -> List<Nat> {
  plain = total.replace(",", "").replace(".", "").replace(" × ", "")
  plain.words().list().filter_map(word => {
    (count, unit) = word.cut('/')
    (try Nat.parse_decimal(count)).shl(128 - (unit?.to_int() else 128))
  })
}

fn expect_trials(model: Model) {
  (letter, schedule) = (Letter(model.form()), model.schedule())
  for route in model.routes() {
    expect answer(letter, Trial { route: "{route}" }) is :verdict(verdict)
      and verdict.is_permitted() == model.permits(route)
      and verdict.citation() == model.citation(schedule, route)
      and verdict.reason == "{route} {reason(model, schedule, route)}."
  }
}

fn reason(model: Model, schedule: [Net], route: Net) -> Text {
  if model.withheld.first_where(it => it.meets(route)) is some(gap) {
    sticks_out = route.first.is_before(gap.first) or gap.last.is_before(route.last())
    return "{if sticks_out { "overlaps" } else { "lies within" }} the withheld range {gap.text()}"
  }

  if not model.held.any(block => block.overlaps(route)) { return "lies outside the blocks held" }
  entry =
    schedule.first_where(it => it.contains_net(route)) else return "reaches beyond the blocks held"
  if not model.permits(route) { return "is more specific than /{model.limit(route.first)}" }
  if entry == route { "is listed as it stands" } else { "is a piece of {entry}" }
}

fn expect_rulers(model: Model) {
  letter = Letter(model.form())
  for block in letter.grant.held {
    expect_ruler(model, letter, block)
    for detail in supplement(letter.grant, block).details {
      expect net_of(block).contains_net(net_of(detail))
      expect_ruler(model, letter, detail)
    }

    expect_enlargements(model, letter, block)
  }
}

fn expect_enlargements(model: Model, letter: Letter, block: Prefix) {
  below = supplement(letter.grant, block)
  (whole, enlarged) = (net_of(block), below.details.map(net_of))
  thin = stretches(letter.grant, block).filter(it => not is_legible(net_of(it.part), whole))

  // Each enlargement shows something that the block's ruler can't.
  expect enlarged.size <= 4
  for ruler in enlarged { expect thin.any(it => is_legible(net_of(it.part), ruler)) }
  for stretch in thin.filter(it => it.is_hatched()) {
    expect enlarged.size == 4 or enlarged.any(ruler => ruler.contains_net(net_of(stretch.part)))
  }

  // Each unbroken run of permission can be read somewhere, or else four of the thin ones can.
  slivers = model.runs(whole).filter(run => not run.any(net => is_legible(net, whole)))
  shown = slivers.count(run => run.any(net => enlarged.any(ruler => is_legible(net, ruler))))
  expect shown >= min(slivers.size, 4)

  // The others are named.
  expect below.too_thin.map(entry => "7.{entry + 1}") == model.unshown(whole, enlarged)
}

// The stretches run from one end of the area to the other, each drawn to scale.
fn expect_ruler(model: Model, letter: Letter, area: Prefix) {
  whole = net_of(area)
  var next = some(whole.first), start = 0.0
  for stretch in stretches(letter.grant, area) {
    net = net_of(stretch.part)
    expect next == net.first
    for end in [net.first, net.last()] {
      expect stretch.is_hatched() != model.permits(net_around(end, model.limit(end)))
    }

    spot = place(stretch.part, area)
    expect spot.width == 100.0 / 2.0.pow(F64(net.prefix_length - whole.prefix_length))

    // A float has only 53 bits, so a sum of widths may be rounded.
    expect (spot.start - start).abs() < 1e-9
    next = net.last().next()
    start += spot.width
  }

  expect next == whole.last().next()
}

fn net_of(prefix: Prefix) -> Net {
  addr.parse_net(prefix_text(prefix)) else panic("a printed prefix can be read")
}
