// Stows a leg by rule, with no search and no thought for restows. It proves nothing.
//
// If no stack can reach its weight limit, it never misses a stowage for a leg that has no reefers,
// or for one that has only forties in stacks that are all alike.
import ../core/rules { Stowage }
import ../core/voyage { Arrival, Slot, Span, Voyage }
import ./crane { Draft }
import ./frame { Frame }

// Legs that have the same cargo get the same stowage.
pub fn draft(voyage: Voyage, arrival: Arrival) -> Draft? {
  var legs: Draft = []
  for leg in arrival.port..voyage.leg_count() { legs.push(try stow(voyage, leg)) }

  legs
}

pub fn stow(voyage: Voyage, leg: Size) -> Stowage? {
  var loading = Loading {
    stowage: List.filled(voyage.containers.size, none),
    levels_used: List.filled(voyage.stacks.size, 0),
  }

  for i, container in reverse voyage.containers {
    if not container.is_aboard(leg) { continue }
    match (container.length, container.is_reefer) {
      (:twenty, false) => loading.twenties.push(i)
      (:twenty, true) => return none
      (:forty, false) => loading.forties.push(i)
      (:forty, true) => loading.reefers.push(i)
    }
  }

  frames = frame.frames_of(voyage)
  if not loading.reefers.is_empty() {
    if not loading.twenties.is_empty() { return none }
    heights = try heights_to_reach(frames, loading.reefers.size)
    if heights.sum() > loading.reefers.size + loading.forties.size { return none }
    loading.plug_in(frames, heights)
  }

  if loading.twenties.size % 2 == 1 { loading.set_aside_a_stack(frames) }
  loading.fill_up(frames)
  is_done = loading.twenties.is_empty() and loading.forties.is_empty()
  if is_done and can_bear(voyage, loading.stowage) { take loading.stowage } else { none }
}

// A stowage so far, and the containers that are still on the quay, from last to first.
data Loading {
  stowage: Stowage,
  levels_used: List<Size>,  // in each stack
  twenties: List<Size> = [],
  forties: List<Size> = [],  // the dry ones
  reefers: List<Size> = [],  // all forties
}

// Fills empty stacks to these heights, with a reefer at each plug and a dry forty elsewhere.
fn Loading.plug_in(edit self, frames: [Frame], heights: [Size]) {
  for s, frame in frames {
    for tier in 0..heights[s] {
      edit quay = if frame.has_plug(tier, :both) { @reefers } else { @forties }
      i = quay.pop() else panic("the heights suit the cargo")
      @stowage[i] = Slot { stack: s, tier, span: :both }
    }
  }

  @levels_used = heights
}

// A way to reach some plugs in the first few stacks: the levels that it fills in all of them, and
// how high it fills the last one, and for how many plugs.
data Way { levels: Int, height: Size, plugs: Int }

// Says how high to fill each stack, to reach just this many plugged levels with the fewest forties.
//
// Stacks that are alike can be taken in any order, and in some order the plugs reached so far
// always stay within one stack's worth of an even share. So only those counts are tried.
fn heights_to_reach(frames: [Frame], wanted: Size) -> List<Size>? {
  choices = frames.map(heights_of_plugs)
  leeway = try choices.map(heights => heights.size).max()

  // `ways[s]` has the best way for each count of plugs in the first s stacks.
  var ways: List<Map<Int, Way>> = [Map.of_pairs([(0, Way { levels: 0, height: 0, plugs: 0 })])]
  for s, heights in choices {
    even_share = wanted * (s + 1) / frames.size
    var next = Map<Int, Way>()
    for reached, before in ways[s] {
      for plugs, height in heights {
        count = reached + plugs
        if (count - even_share).abs() > leeway { continue }
        levels = before.levels + height
        if next.get(count) is some(known) and known.levels <= levels { continue }
        next[count] = Way { levels, height, plugs }
      }
    }

    ways.push(next)
  }

  var heights = List<Size>(), left: Int = wanted
  for best in reverse ways[1..] {
    way = try best.get(left)
    heights.push(way.height)
    left -= way.plugs
  }

  heights.reversed()
}

// Item n is how high the stack has to be filled to reach n plugged levels.
fn heights_of_plugs(frame: Frame) -> List<Size> {
  var heights: List<Size> = [0]
  for tier in 0..frame.plugs.size {
    if frame.has_plug(tier, :both) { heights.push(tier + 1) }
  }

  heights
}

// An odd number of twenties leaves some stack uneven, and no forty can go in that one. The least
// room is lost if it's the shortest, and takes as many of them as it can.
fn Loading.set_aside_a_stack(edit self, frames: [Frame]) {
  s = frames.find_min_by(frame => (frame.height == 0, frame.height)) else return
  for cell in 0..2 * frames[s].height - 1 {
    span = if cell % 2 == 0 { Span.fore } else { Span.aft }
    @stowage[@twenties.pop() else break] = Slot { stack: s, tier: cell / 2, span }
  }

  @levels_used[s] = frames[s].height
}

// Fills each stack in turn, with pairs of twenties while they last, and then with forties.
fn Loading.fill_up(edit self, frames: [Frame]) {
  for s, frame in frames {
    for tier in @levels_used[s]..frame.height {
      if @twenties.is_empty() {
        @stowage[@forties.pop() else return] = Slot { stack: s, tier, span: :both }
        continue
      }

      for span in [Span.fore, :aft] {
        i = @twenties.pop() else panic("the twenties that are left make pairs")
        @stowage[i] = Slot { stack: s, tier, span }
      }
    }
  }
}

fn can_bear(voyage: Voyage, stowage: [Slot?]) -> Bool {
  var spare = voyage.stacks.map(stack => i128(stack.max_weight))
  for i, container in voyage.containers {
    if stowage[i] is some(slot) { spare[slot.stack] -= container.weight }
  }

  spare.all(weight => weight >= 0)
}
