// A stack's limits and plugs, in a form that's quick for the searches to read.
import ../core/rules
import ../core/voyage { Plug, Span, Stack, Voyage }

// The searches see a stack as three piles: the twenties at each end, and the forties above them.
// A pile is named by its span, and this is where it's kept in an array.
pub fn pile_of(span: Span) -> Int { Int(span) }

// `plugs[tier][pile]` says whether that pile has power there. It stops at the highest plug.
pub data Frame { height: Size, max_weight: Int, plugs: List<[Bool; 3]> }

pub spec fn Frame.is_powered(self, tier: Int, span: Span) -> Bool {
  0 <= tier < @plugs.size and @plugs[tier][pile_of(span)]
}

// A forty has power just where one of the ends does.
pub spec fn Frame.is_valid(self) -> Bool {
  @max_weight >= 0 and every tier in 0..@plugs.size {
    @is_powered(tier, :both) == (@is_powered(tier, :fore) or @is_powered(tier, :aft))
  }
}

// The frame has the stack's limits and plugs, as far up as this many containers could reach.
pub spec fn Frame.is_for(self, stack: Stack, container_count: Int) -> Bool {
  @height == min(stack.height, container_count)
    and @max_weight == stack.max_weight
    and shows_plugs(@plugs, @height, stack.plugs)
}

spec fn shows_plugs(powered: [[Bool; 3]], height: Int, plugs: [Plug]) -> Bool {
  powered.size <= height and every tier in 0..height {
    every span: Span {
      (tier < powered.size and powered[tier][pile_of(span)])
        == any plug in plugs { plug.tier == tier and rules.share_an_end(plug.span, span) }
    }
  }
}

pub fn frames_of(voyage: Voyage) -> List<Frame> {
  claim result.size == voyage.stacks.size
  claim every s, frame in result {
    frame.is_valid() and frame.is_for(voyage.stacks[s], voyage.containers.size)
  }

  voyage.stacks.map(stack => frame_of(stack, voyage.containers.size))
}

fn frame_of(stack: Stack, container_count: Size) -> Frame {
  claim result.is_valid() and result.is_for(stack, container_count)

  // No pile can be higher than there are containers.
  height = min(stack.height, container_count)
  var plugs = List<[Bool; 3]>()
  for plug in stack.plugs {
    if plug.tier >= height { continue }
    plugs.grow_to(max(plugs.size, plug.tier + 1), [false; 3])
    for span in Span.all {
      if plug.span.overlaps(span) { plugs[plug.tier][pile_of(span)] = true }
    }
  }

  Frame { height, max_weight: stack.max_weight, plugs }
}

pub fn Frame.has_plug(self, tier: Int, span: Span) -> Bool {
  tier < @plugs.size and @plugs[tier][pile_of(span)]
}

pub spec fn Frame.is_even(self) -> Bool {
  every tier in 0..@plugs.size { @is_powered(tier, :fore) == @is_powered(tier, :aft) }
}

// Says whether the two ends have plugs at the same tiers.
pub fn Frame.has_even_plugs(self) -> Bool {
  claim result == @is_even()

  @plugs.all(tier => tier[pile_of(:fore)] == tier[pile_of(:aft)])
}

pub spec fn Frame.powered_between(self, low: Int, high: Int, span: Span) -> Int {
  range_list(low, min(high, @plugs.size)).count(tier => @is_powered(tier, span))
}

// Counts the plugs that a pile has from tier `low` up to, but not including, tier `high`.
pub fn Frame.plugs_between(self, low: Int, high: Int, span: Span) -> Int {
  claim result == @powered_between(low, high, span)

  var count = 0
  for tier in low..min(high, @plugs.size) { count += Int(@plugs[tier][pile_of(span)]) }

  count
}
