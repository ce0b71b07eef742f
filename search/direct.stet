// Stows a leg by rule, with no search and no thought for restows. It proves nothing.
//
// It never misses a stowage for a leg that has no reefers, if no stack can reach its weight limit.
import ../core/rules { Stowage }
import ../core/voyage { Arrival, Slot, Span, Voyage }
import ./crane { Draft }
import ./frame { Frame }

// Legs that have the same cargo get the same stowage.
pub fn draft(voyage: Voyage, start: Arrival) -> Draft? {
  var legs: Draft = []
  for leg in start.port..voyage.leg_count() { legs.push(try stow(voyage, leg)) }

  legs
}

pub fn stow(voyage: Voyage, leg: Size) -> Stowage? {
  var loading = Loading {
    stowage: List.filled(voyage.containers.size, none),
    levels_used: List.filled(voyage.stacks.size, 0),
  }

  for i, container in reverse voyage.containers {
    if not container.is_aboard(leg) { continue }
    if container.is_reefer { return none }
    if container.length == :forty { loading.forties.push(i) } else { loading.twenties.push(i) }
  }

  frames = frame.frames_of(voyage)
  if loading.twenties.size % 2 == 1 { loading.set_aside_a_stack(frames) }
  loading.fill_up(frames)
  is_done = loading.twenties.is_empty() and loading.forties.is_empty()
  if is_done and can_bear(voyage, loading.stowage) { take loading.stowage } else { none }
}

// A stowage so far, and the containers that are still on the quay, from last to first.
data Loading {
  stowage: Stowage,
  levels_used: List<Size>,  // in each stack
  twenties: List<Size> = [],
  forties: List<Size> = [],
}

// An odd number of twenties leaves some stack uneven, and no forty can go in that one. The least
// room is lost if it's the shortest, and takes as many of them as it can.
fn Loading.set_aside_a_stack(edit self, frames: [Frame]) {
  s = frames.find_min_by(frame => (frame.height == 0, frame.height)) else return
  for cell in 0..2 * frames[s].height - 1 {
    span = if cell % 2 == 0 { Span.fore } else { Span.aft }
    @stowage[@twenties.pop() else break] = Slot { stack: s, tier: cell / 2, span }
  }

  @levels_used[s] = frames[s].height
}

// Fills each stack in turn, with pairs of twenties while they last, and then with forties.
fn Loading.fill_up(edit self, frames: [Frame]) {
  for s, frame in frames {
    for tier in @levels_used[s]..frame.height {
      if @twenties.is_empty() {
        @stowage[@forties.pop() else return] = Slot { stack: s, tier, span: :both }
        continue
      }

      for span in [Span.fore, :aft] {
        i = @twenties.pop() else panic("the twenties that are left make pairs")
        @stowage[i] = Slot { stack: s, tier, span }
      }
    }
  }
}

fn can_bear(voyage: Voyage, stowage: [Slot?]) -> Bool {
  var spare = voyage.stacks.map(stack => i128(stack.max_weight))
  for i, container in voyage.containers {
    if stowage[i] is some(slot) { spare[slot.stack] -= container.weight }
  }

  spare.all(weight => weight >= 0)
}
