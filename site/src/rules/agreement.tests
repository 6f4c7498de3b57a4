// Follows typed text all the way to printed text, and compares it with a model that knows nothing
// of prefixes but their sizes. The model goes one by one through the addresses in 192.0.2.0/27.
import ./grant { Limits }
import ./helpers { form_of }
import ./letter { Letter }
import ./ruler { place, stretches }
import ./schedule { entries }
import ./trial { Trial, answer }

type Host = Int where 0 <= it < 32
type HostBits = Int where 0 <= it <= 5
data Net { host: Host, host_bits: HostBits }

fn Net.size(self) -> Int { 1 << @host_bits }
fn Net.start(self) -> Int { @host - @host % @size() }
fn Net.text(self) -> Text { "192.0.2.{@start()}/{32 - @host_bits}" }

fn every_net() -> List<Net> {
  var nets = List<Net>()
  for host in 0..32 {
    for host_bits in 0..=5 {
      if host % (1 << host_bits) == 0 { nets.push(Net { host, host_bits }) }
    }
  }

  nets
}

type Extra = Int where 0 <= it <= 4
data Gap { first: Host, extra: Extra }
type Gaps = List<Gap> where it.size <= 3
data Model { held: List<Net>, withheld: Gaps, least_bits: HostBits }

fn Model.is_left(self, host: Int) -> Bool {
  @held.any(net => net.start() <= host < net.start() + net.size())
    and not @withheld.any(gap => gap.first <= host <= gap.first + gap.extra)
}

fn Model.is_whole(self, net: Net) -> Bool {
  List.filled_by(net.size(), at => net.start() + at).all(host => @is_left(host))
}

fn Model.is_widest(self, net: Net) -> Bool {
  @is_whole(net)
    and (net.host_bits == 5 or not @is_whole(Net { ..net, host_bits: net.host_bits + 1 }))
}

fn Model.letter(self) -> Letter {
  held = @held.map(net => net.text())
  withheld = @withheld.map(gap => "192.0.2.{gap.first}-192.0.2.{gap.first + gap.extra}")
  var form = form_of(held, withheld)
  form.limits = Limits { ipv4: 32 - @least_bits }
  Letter(form)
}

test "the schedule prints the widest nets that are left whole" (model: Model) {
  expect entries(model.letter().grant).map(entry => entry.prefix)
    == every_net().filter(net => model.is_widest(net)).map(net => net.text())
}

test "a trial permits the nets that are whole and large enough" (model: Model) {
  letter = model.letter()
  for net in every_net() {
    expect answer(letter, Trial { route: net.text() }) is :verdict(verdict)
      and verdict.is_permitted() == (model.is_whole(net) and net.host_bits >= model.least_bits)
  }
}

test "a ruler is hatched over each address that no permitted net has" (model: Model) {
  grant = model.letter().grant
  for at, net in model.held {
    var hatching = List<Bool>()
    for stretch in stretches(grant, grant.held[at]) {
      expect place(stretch.part, grant.held[at]).start
        == 100.0 * F64(hatching.size) / F64(net.size())
      hatching.grow_by(1 << (32 - stretch.part.length()), stretch.is_hatched())
    }

    expect hatching == List.filled_by(net.size(), offset => not model.is_whole(Net {
      host: net.start() + offset,
      host_bits: model.least_bits,
    }))
  }
}
