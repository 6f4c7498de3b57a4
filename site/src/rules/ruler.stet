// Divides a block into the stretches that its ruler shows, and places them along it.
import ./grant { Grant, Ruling }
import ./prefix { Address, Prefix, covers }
import ./remainder { remainder }

// `part` is what's drawn, and `ruling` is the answer for `route`. They're the same prefix, unless
// the letter's entry is wider than the ruler, as when two small blocks are announced as one.
pub data Stretch { part: Prefix, route: Prefix, ruling: Ruling }

pub fn Stretch.is_hatched(self) -> Bool { @ruling is not :permitted(_) }

// An address is left plain just if some permitted route has it, and is drawn as withheld just if it
// is.
spec fn is_truthful(grant: Grant, stretch: Stretch) -> Bool {
  every address: Address {
    if stretch.part.contains(address) {
      stretch.is_hatched()
          != (any route: Prefix { route.contains(address) and grant.allows(route) })
        and (stretch.ruling is :withheld(_)) == any range in grant.withheld { range.has(address) }
    }
  }
}

// The entry or the range that a stretch is labeled with has all of it. Clicking the stretch tries
// its route, which is ruled on by that same item.
spec fn is_well_labeled(grant: Grant, stretch: Stretch) -> Bool {
  stretch.route.contains(stretch.part)
    and stretch.ruling == grant.rule(stretch.route)
    and match stretch.ruling {
      :permitted(entry) | :too_small(entry) => grant.prefixes.get(entry) == stretch.route
      :withheld(range) => range < grant.withheld.size and every address: Address {
        if stretch.part.contains(address) { grant.withheld[range].has(address) }
      }
      :not_held => false
    }
}

pub fn stretches(grant: Grant, area: Prefix) -> List<Stretch> {
  require covers(grant.held, area)
  claim every stretch in result { area.contains(stretch.part) and is_truthful(grant, stretch) }
  claim every stretch in result { is_well_labeled(grant, stretch) }
  claim every address: Address {
    if area.contains(address) {
      any stretch in result { stretch.part.contains(address) }
    }
  }

  decreases area.family.width - area.bits.size

  if as_one_stretch(grant, area) is some(stretch) { return [stretch] }
  (lower, upper) = (area.half(false), area.half(true))

  stretches(grant, lower) + stretches(grant, upper)
}

// Returns none unless one line of the letter settles the whole area.
fn as_one_stretch(grant: Grant, area: Prefix) -> Stretch? {
  claim if result is some(stretch) { stretch.part == area and is_truthful(grant, stretch) }
  claim if result is some(stretch) { is_well_labeled(grant, stretch) }

  match grant.rule(area) {
    :permitted(entry) | :too_small(entry) => {
      route = grant.prefixes[entry]
      proof entry_is_widest(grant, entry)
      Stretch { part: area, route, ruling: grant.rule(route) }
    }
    :withheld(range) if covers(grant.withheld_pieces[range], area) => Stretch {
      part: area,
      route: area,
      ruling: :withheld(range),
    }
    else => none
  }
}

proof fn entry_is_widest(grant: Grant, entry: Size) {
  require entry < grant.prefixes.size
  claim every route: Prefix {
    if grant.allows(route) and route.overlaps(grant.prefixes[entry]) {
      grant.prefixes[entry].contains(route)
    }
  }
}

// Where something lies along a ruler, in hundredths of its length.
pub data Place { start: F64, width: F64 }

// A part that's wider than the ruler fills it.
pub fn place(part: Prefix, ruler: Prefix) -> Place {
  var start = 0.0, width = 100.0
  for at in ruler.length()..part.length() {
    width /= 2.0
    if part.bits[at] { start += width }
  }

  Place { start, width }
}

// Divides the area into equal parts, by halving it this many times or until they're addresses.
pub fn divisions(area: Prefix, halvings: Size) -> List<Prefix> {
  if halvings == 0 or area.is_address() { return [area] }
  divisions(area.half(false), halvings - 1) + divisions(area.half(true), halvings - 1)
}

// A stretch that's more halvings than this below its ruler is too thin to read.
const readable_halvings = 5

pub fn is_readable(part: Prefix, ruler: Prefix) -> Bool {
  ruler.contains(part) and part.length() <= ruler.length() + readable_halvings
}

// More would bury the letter. Thin hatching still shows on the block's own ruler, as a line.
const max_details = 4

// What goes below a block's own ruler: the parts to enlarge, and then the entries of each run of
// permission that no ruler shows, as positions in the grant's `prefixes`.
pub data Supplement { details: List<Prefix>, too_thin: List<Size> }

pub fn supplement(grant: Grant, block: Prefix) -> Supplement {
  require covers(grant.held, block)

  // The harm to rule out is a letter that calls something permitted when it isn't.
  claim every entry in result.too_thin {
    grant.prefixes.get(entry) is some(listed) and listed.overlaps(block) and grant.allows(listed)
  }

  all = stretches(grant, block)
  enlarged = details(all, block)
  rulers = enlarged + [block]
  unshown = plain_runs(all).filter(run => not is_shown(run, rulers)).flat_map(run => run)
  prove every stretch in unshown { all.has(stretch) }
  Supplement { details: enlarged, too_thin: unshown.map(entry_of) }
}

fn is_shown(run: [Stretch], rulers: [Prefix]) -> Bool {
  run.any(stretch => rulers.any(ruler => is_readable(stretch.part, ruler)))
}

fn entry_of(stretch: Stretch) -> Size {
  :permitted(entry) = stretch.ruling else panic("a plain stretch is permitted")
  entry
}

// The parts of a block to draw again on rulers of their own, since they're too finely divided.
fn details(all: [Stretch], block: Prefix) -> List<Prefix> {
  thin = all.filter(it => it.is_hatched() and not is_readable(it.part, block)).map(it => it.part)
  around_hatching = remainder(thin.map(surroundings), []).flat_map(area => cut_to_show(area, thin))

  // Permission comes first, since hatching may hide it altogether.
  var chosen = List<Prefix>()
  for run in plain_runs(all) {
    part = run.min_by(stretch => stretch.part.length())?.part else panic("a run has a stretch")
    if is_readable(part, block) or chosen.any(area => is_readable(part, area)) { continue }
    chosen.push(
      around_hatching.first_where(area => is_readable(part, area)) else surroundings(part)
    )
  }

  chosen.append(around_hatching.filter(area => not chosen.has(area)))
  chosen.truncate(max_details)
  chosen.sorted_by(area => area.bits)
}

fn surroundings(thin: Prefix) -> Prefix { thin.widened(thin.length() - 3) }

// Halves an area that's made of the parts' surroundings, until one can be read in each piece.
fn cut_to_show(area: Prefix, parts: [Prefix]) -> List<Prefix> {
  if parts.any(part => is_readable(part, area)) { return [area] }
  cut_to_show(area.half(false), parts) + cut_to_show(area.half(true), parts)
}

fn plain_runs(all: [Stretch]) -> List<List<Stretch>> {
  claim every run in result {
    every stretch in run { all.has(stretch) }
  }

  var runs = List<List<Stretch>>()
  for at, stretch in all {
    if stretch.is_hatched() { continue }
    if at == 0 or all[at - 1].is_hatched() { runs.push([]) }
    runs[runs.size - 1].push(stretch)
  }

  runs
}
