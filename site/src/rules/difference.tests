// Compares what a replacement changes with the model, on pairs of letters of any size.
import ./letter { Letter }
import ./model { Blocks, Cuts, Gap, Model, Sketch, Slack, extremes }
import ./notation { prefix_text }

fn texts(prefixes: [Prefix]) -> List<Text> { prefixes.map(prefix_text) }

fn fewest_nets(runs: [Gap]) -> List<Text> { runs.flat_map(run => run.nets()).map(net => "{net}") }

fn expect_difference(before: Model, after: Model) {
  found = difference(Letter(before.form()).grant, Letter(after.form()).grant)
  withdrawn = before.usable_less(after)
  expect texts(found.withdrawn) == fewest_nets(withdrawn)
  expect texts(found.added) == fewest_nets(after.usable_less(before))
  expect texts(found.no_longer_whole)
    == before.schedule()
      .filter(entry => withdrawn.any(run => run.meets(entry) and not run.has_all(entry)))
      .map(entry => "{entry}")
}

// The second letter is drawn on the first one's nets, or they would hardly ever meet.
test "the three lists are the model's" (
  sketch: Sketch,
  blocks: Blocks?,
  cuts: Cuts?,
  slack: (Slack?, Slack?)?,
) {
  (ipv4_slack, ipv6_slack) = slack else (sketch.ipv4_slack, sketch.ipv6_slack)
  changed = Sketch {
    ..sketch,
    blocks: blocks else sketch.blocks,
    cuts: cuts else sketch.cuts,
    ipv4_slack,
    ipv6_slack,
  }

  expect_difference(sketch.model(), changed.model())
}

test "so are those between any two extreme letters" {
  set_time_limit(120s)
  before = each(extremes())
  for after in extremes() { expect_difference(before, after) }
}
