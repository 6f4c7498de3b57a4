// A plain model of a letter in both families, at full size. It compares whole addresses with Stet's
// address library, and shares no code with the rules, which work on bits.
import addr { Addr, Net }
import ./form { Form, Line }
import ./grant { Limits }
import ./helpers { form_of }

pub data Gap { first: Addr, last: Addr }
pub data Model { held: List<Net>, withheld: List<Gap>, limits: Limits }

pub fn width_of(address: Addr) -> Int { address.bytes().size * 8 }

pub fn net_around(address: Addr, length: Int) -> Net {
  Net.new(address, length) else panic("the length fits the family")
}

pub fn Gap.meets(self, net: Net) -> Bool {
  not (net.last().is_before(@first) or @last.is_before(net.first))
}

pub fn Gap.has_all(self, net: Net) -> Bool {
  not (net.first.is_before(@first) or @last.is_before(net.last()))
}

// From the first address, takes the widest nets that fit, one after another.
pub fn Gap.nets(self) -> List<Net> {
  var nets = List<Net>(), next = @first
  while not @last.is_before(next) {
    var length = 0
    while not @has_all(net_around(next, length)) { length += 1 }
    nets.push(net_around(next, length))
    next = net_around(next, length).last().next() else break
  }

  nets
}

// A gap that's exactly one net is typed as a prefix.
pub fn Gap.text(self) -> Text {
  for length in 0..=width_of(@first) {
    net = net_around(@first, length)
    if net.first == @first and net.last() == @last { return "{net}" }
  }

  "{@first} – {@last}"
}

pub fn Model.form(self) -> Form {
  Form {
    ..form_of([], []),
    held: @held.map(net => Line { text: "{net}" }),
    withheld: @withheld.map(gap => Line { text: gap.text() }),
    limits: @limits,
  }
}

// The same letter, with each block typed as its first and last address.
pub fn Model.registry_form(self) -> Form {
  Form { ..@form(), held: @held.map(net => Line { text: "{net.first} - {net.last()}" }) }
}

pub fn Model.limit(self, address: Addr) -> Int {
  if address is :v4(_) { @limits.ipv4 } else { @limits.ipv6 }
}

pub fn Model.is_outside(self, gap: Gap) -> Bool { not @held.any(block => gap.meets(block)) }

// The same letter, less the gaps that would make it a draft. It permits the same routes.
pub fn Model.finished(self) -> Model {
  Model { ..self, withheld: @withheld.filter(gap => not @is_outside(gap)) }
}

// Whether the gap has addresses in her blocks, and others too.
pub fn Model.is_partly_outside(self, gap: Gap) -> Bool {
  inside = @edges().filter(edge => gap.meets(net_around(edge, width_of(edge))))
  not @is_outside(gap) and inside.any(edge => not @held.any(block => block.contains_exact(edge)))
}

// Walks through the net from the end of one block to the end of the next.
fn Model.is_held(self, net: Net) -> Bool {
  var next = net.first
  while net.contains_exact(next) {
    block = @held.first_where(it => it.contains_exact(next)) else return false
    next = block.last().next() else break
  }

  true
}

fn Model.is_whole(self, net: Net) -> Bool {
  @is_held(net) and not @withheld.any(gap => gap.meets(net))
}

pub fn Model.permits(self, net: Net) -> Bool {
  @is_whole(net) and net.prefix_length <= @limit(net.first)
}

// The addresses at and just beyond each end of a block or a gap, in order.
fn Model.edges(self) -> List<Addr> {
  var edges = List<Addr>()
  for span in @withheld + @held.map(net => Gap { first: net.first, last: net.last() }) {
    for edge in [span.first.previous(), some(span.first), some(span.last), span.last.next()] {
      if edge is some(address) and not edges.has(address) { edges.push(address) }
    }
  }

  edges.sort_with((a, b) => a.is_before(b))
  edges
}

fn Model.widest_around(self, address: Addr) -> Net? {
  for length in 0..=width_of(address) {
    if @is_whole(net_around(address, length)) { return net_around(address, length) }
  }

  none
}

// From each edge, takes the widest nets that are left whole, one after another.
pub fn Model.schedule(self) -> List<Net> {
  var nets = List<Net>()
  for edge in @edges() {
    var next = edge
    while @widest_around(next) is some(net) and not nets.has(net) {
      nets.push(net)
      next = net.last().next() else break
    }
  }

  nets
}

// The smallest piece that has this address.
fn Model.piece(self, address: Addr) -> Net { net_around(address, @limit(address)) }

fn Model.is_usable(self, address: Addr) -> Bool { @permits(@piece(address)) }

// The unbroken runs of addresses that are usable under this letter and not under the other.
pub fn Model.usable_less(self, other: Model) -> List<Gap> {
  // Whether an address is usable can only change at an end of a piece that has an edge in it.
  var starts: List<Addr> = [:v4(0), :v6(0, 0)]
  for model in [self, other] {
    for piece in model.edges().map(edge => model.piece(edge)) {
      starts.push(piece.first)
      if piece.last().next() is some(next) { starts.push(next) }
    }
  }

  starts = Set.of(starts).keys()
  starts.sort_with((a, b) => a.is_before(b))
  var runs = List<Gap>(), is_in_run = false
  for start in starts {
    is_lost = @is_usable(start) and not other.is_usable(start)
    if is_in_run and start.previous() is some(last) and not is_lost {
      runs[runs.size - 1].last = last
    }

    if is_lost and (not is_in_run or start.previous() is none) {
      runs.push(Gap { first: start, last: net_around(start, 0).last() })
    }

    is_in_run = is_lost
  }

  runs
}

// The number of the clause or the item that decides a route.
pub fn Model.citation(self, schedule: [Net], route: Net) -> Text {
  if @withheld.find_where(gap => gap.meets(route)) is some(at) { return "6.{at + 1}" }
  if not @is_held(route) { return "5" }
  if route.prefix_length > @limit(route.first) { return "8" }
  entry = schedule.find_where(net => net.contains_net(route)) else panic("what's left is listed")
  "7.{entry + 1}"
}

// The entries of each unbroken run of permitted addresses in the block.
pub fn Model.runs(self, block: Net) -> List<List<Net>> {
  var runs = List<List<Net>>(), next: Addr? = none
  for net in @schedule().filter(it => it.overlaps(block) and @permits(it)) {
    if next == net.first { runs[runs.size - 1].push(net) } else { runs.push([net]) }
    next = net.last().next()
  }

  runs
}

// Whether the net takes up at least a thirty-second of the ruler.
pub fn is_legible(net: Net, ruler: Net) -> Bool {
  ruler.overlaps(net) and net.prefix_length <= ruler.prefix_length + 5
}

// The numbers of the entries in each run that neither the block's ruler nor an enlargement shows.
pub fn Model.unshown(self, block: Net, enlarged: [Net]) -> List<Text> {
  (schedule, rulers) = (@schedule(), enlarged + [block])
  @runs(block)
    .filter(run => not run.any(net => rulers.any(ruler => is_legible(net, ruler))))
    .flat_map(run => run.map(net => @citation(schedule, net)))
}

// Routes at every edge, of the lengths at which an answer may change.
pub fn Model.routes(self) -> Set<Net> {
  var routes = Set.of([net_around(:v4(0), 0), net_around(:v6(0, 0), 0)])
  for edge in @edges() {
    widest = @widest_around(edge).map(net => Int(net.prefix_length)) else 0
    for length in [widest - 1, widest, widest + 1, @limit(edge), @limit(edge) + 1, width_of(edge)] {
      if Net.new(edge, length) is some(net) { routes.add(net) }
    }
  }

  routes
}

// Random blocks would hardly ever meet. So in each family a sketch draws on one net, of any size
// and in any place, which is cut into 32 cells. Both nets start with the stem's bits, in case the
// rules confuse the families.
pub data Sketch {
  stem: (u64, u64),
  ipv4_depth: Ipv4Depth,
  ipv6_depth: Ipv6Depth,
  blocks: Blocks,
  cuts: Cuts,
  ipv4_slack: Slack?,
  ipv6_slack: Slack?,
}

const cell_bits = 5

pub type Ipv4Depth = Int where 0 <= it <= 27
pub type Ipv6Depth = Int where 0 <= it <= 123
pub type Cell = Int where 0 <= it < 32
pub type Halvings = Int where 0 <= it <= 5

// How much longer than the net a route may be. With none, it may be a single address.
pub type Slack = Int where -1 <= it <= 6

// A gap may start or end anywhere in a cell, which can leave a hundred entries beside it.
pub type Within = start | inside | end
pub data Point { cell: Cell, within: Within }
pub data Block { is_ipv6: Bool, cell: Cell, halvings: Halvings }
pub data Cut { is_ipv6: Bool, one_end: Point, other_end: Point }
pub type Blocks = List<Block> where 1 <= it.size <= 6
pub type Cuts = List<Cut> where it.size <= 4

fn Sketch.depth(self, is_ipv6: Bool) -> Int {
  if is_ipv6 { @ipv6_depth } else { @ipv4_depth }
}

fn Sketch.address(self, is_ipv6: Bool, point: Point) -> Addr {
  var bytes = Addr.v6(@stem.0, @stem.1).bytes()
  bytes.truncate(if is_ipv6 { 16 } else { 4 })
  for bit in 0..cell_bits {
    at = @depth(is_ipv6) + bit
    mask: u8 = 0x80 >> (at % 8)
    if ((point.cell << bit) & 16) == 0 { bytes[at / 8] &= ~mask } else { bytes[at / 8] |= mask }
  }

  inside = addr.from_bytes(bytes) else panic("an address has 4 or 16 bytes")
  cell = net_around(inside, @depth(is_ipv6) + cell_bits)
  match point.within {
    :start => cell.first
    :inside => inside
    :end => cell.last()
  }
}

pub fn Sketch.model(self) -> Model {
  held = @blocks.map(
    block => net_around(
      @address(block.is_ipv6, Point { cell: block.cell, within: :start }),
      @depth(block.is_ipv6) + block.halvings,
    )
  )

  withheld = @cuts.map(cut => {
    (a, b) = (@address(cut.is_ipv6, cut.one_end), @address(cut.is_ipv6, cut.other_end))
    if b.is_before(a) { Gap { first: b, last: a } } else { Gap { first: a, last: b } }
  })

  limits = Limits {
    ipv4: (@ipv4_depth + (@ipv4_slack else 32)).clamp(0, 32),
    ipv6: (@ipv6_depth + (@ipv6_slack else 128)).clamp(0, 128),
  }

  Model { held, withheld, limits }
}

// A sketch seldom has more slivers of permission than can be enlarged. This grants one in each of
// most eighths of a block, and also holds the block's upper half as a block of its own.
pub data Scatter { is_ipv6: Bool, slivers: Slivers }

// These count in /25s or /49s, so a sliver's ends may be too small to announce.
pub data Sliver { offset: Offset, size: SliverSize }
pub type Offset = Int where 1 <= it <= 8000
pub type SliverSize = Int where 1 <= it <= 12
pub type Slivers = List<Sliver> where 5 <= it.size <= 8

const units_in_block = 1 << 17

fn Scatter.unit(self, at: Int) -> Net {
  if @is_ipv6 {
    net_around(:v6(0x20010db8_00000000 + u64(at << 15), 0), 49)
  } else {
    net_around(:v4(0x0a000000 + u32(at << 7)), 25)
  }
}

pub fn Scatter.model(self) -> Model {
  var withheld = List<Gap>(), next = 0
  for at, sliver in @slivers {
    start = at * units_in_block / 8 + sliver.offset
    withheld.push(Gap { first: @unit(next).first, last: @unit(start - 1).last() })
    next = start + sliver.size
  }

  block = net_around(@unit(0).first, if @is_ipv6 { 32 } else { 8 })
  withheld.push(Gap { first: @unit(next).first, last: block.last() })
  Model {
    held: [block, net_around(block.last(), block.prefix_length + 1)],
    withheld,
    limits: Limits {},
  }
}

fn model_of(held: Str, withheld: Str, limits: Limits = Limits {}) -> Model {
  gaps = withheld.words().list().map(word => {
    ends = word.split('-').list().map(end => addr.parse(end) else panic("{end} is an address"))
    Gap { first: ends[0], last: ends[1] }
  })

  Model { held: addr.parse_nets(held), withheld: gaps, limits }
}

// Letters that a sketch would seldom or never come to.
pub fn extremes() -> List<Model> {
  top = "ffff{":ffff".repeat(7)}"
  (loosest, strictest) = (Limits { ipv4: 32, ipv6: 128 }, Limits { ipv4: 0, ipv6: 0 })
  [
    model_of("0.0.0.0/0 ::/0", "", limits: strictest),
    model_of("0.0.0.0/0 ::/0", "", limits: loosest),
    model_of("0.0.0.0/0 ::/0", "0.0.0.0-255.255.255.255 ::-{top}"),
    model_of("0.0.0.0/0 ::/0", "0.0.0.1-255.255.255.254 ::-:: {top}-{top}", limits: loosest),
    model_of("2001:db8::/32 198.18.0.0/15 203.0.113.0/24", "198.19.255.0-203.0.113.0"),
    // A mapped address is IPv6, and withholds nothing in IPv4.
    model_of("192.0.2.0/24 ::ffff:0:0/96", "::ffff:192.0.2.9-::ffff:192.0.2.77", limits: loosest),
  ]
}
