// What the searches share: stacks in a form that's quick to read, and a budget of steps.
import ../core/voyage { Span, Voyage }

// The searches see a stack as three piles: the twenties at each end, and the forties above them.
// A pile is named by its span, and this is where it's kept in an array.
pub fn pile_of(span: Span) -> Int { Int(span) }

// `plugs[tier][pile]` says whether that pile has power there. It stops at the highest plug.
pub data Frame { height: Size, max_weight: Int, plugs: List<[Bool; 3]> }

pub fn frames_of(voyage: Voyage) -> List<Frame> {
  voyage.stacks.map(stack => {
    // No pile can be higher than there are containers.
    height = min(stack.height, voyage.containers.size)
    var plugs = List<[Bool; 3]>()
    for plug in stack.plugs {
      if plug.tier >= height { continue }
      plugs.grow_to(max(plugs.size, plug.tier + 1), [false; 3])
      for span in Span.all {
        if plug.span.overlaps(span) { plugs[plug.tier][pile_of(span)] = true }
      }
    }

    Frame { height, max_weight: stack.max_weight, plugs }
  })
}

pub fn Frame.has_plug(self, tier: Int, span: Span) -> Bool {
  tier < @plugs.size and @plugs[tier][pile_of(span)]
}

// Says whether the two ends have plugs at the same tiers.
pub fn Frame.has_even_plugs(self) -> Bool {
  @plugs.all(tier => tier[pile_of(:fore)] == tier[pile_of(:aft)])
}

// Counts the plugs that a pile has from tier `low` up to, but not including, tier `high`.
pub fn Frame.plugs_between(self, low: Int, high: Int, span: Span) -> Int {
  var count = 0
  for tier in low..min(high, @plugs.size) { count += Int(@plugs[tier][pile_of(span)]) }
  count
}

// Work is measured in steps and not in time, so that the same input always gives the same plan.
pub data Budget { steps: Int }

// Returns false once the steps have run out.
pub fn Budget.spend(edit self, steps: Int) -> Bool {
  @steps -= steps
  @steps >= 0
}
