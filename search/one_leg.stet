// Finds a stowage for a single leg, with no thought for the legs before and after it.
import ../core/routes
import ../core/rules { Stowage }
import ../core/voyage { Arrival, Container, Slot, Voyage }
import ./anneal { Annealer, RoughLeg }
import ./budget { Budget }
import ./direct
import ./exact { Verdict }
import ./excerpt { Strictness }

// Rearranges the defective stacks, along with as few others as it can. All of their cargo may be
// lifted at both ends of the leg, but the rest of the bay is left alone.
pub fn repair(voyage: Voyage, rough: RoughLeg, steps: Int) -> Stowage? {
  if rough.defective_stacks.is_empty() { return rough.stowage }
  stacks = List
    .filled_by(voyage.stacks.size, s => Size(s))
    .sorted_by(s => not rough.defective_stacks.has(s))

  // Each try takes in twice as many stacks, and has half of the steps that are left. So the repair
  // that would cost the fewest restows gets the most.
  var count = 2 * rough.defective_stacks.size, share = steps / 2
  while count < stacks.size {
    if rearrange(voyage, rough.stowage, stacks[..count], share) is some(stowage) { return stowage }
    count *= 2
    share /= 2
  }

  none
}

// Looks for a way to share out what's in these stacks among them, as if they were a bay.
fn rearrange(voyage: Voyage, stowage: Stowage, stacks: [Size], steps: Int) -> Stowage? {
  var picks = List<Size>()
  for i, entry in stowage {
    if entry is some(slot) and stacks.has(slot.stack) { picks.push(i) }
  }

  part = Voyage {
    ports: voyage.ports[..2],
    stacks: stacks.map(s => voyage.stacks[s]),
    containers: picks.map(i => Container { ..voyage.containers[i], origin: 0, destination: 1 }),
  }

  :found(draft) = solve(part, steps) else return none
  var whole = copy stowage
  for at, i in picks {
    whole[i] = draft[0][at].map(slot => Slot { ..slot, stack: stacks[slot.stack] })
  }

  whole
}

// Stows a voyage of one leg from scratch, or proves that it has no stowage.
pub fn solve(leg: Voyage, steps: Int) -> Verdict {
  require leg.leg_count() == 1
  claim if result is :refuted { rules.is_stuck(leg, 0) }

  if direct.stow(leg, 0) is some(stowage) { return :found([stowage]) }

  // The annealer is likelier to find a stowage, but only the exact search can rule one out. So each
  // gets half of the steps, and the exact search divides its half among its three tries.
  half = steps / 2
  empty = Arrival.empty(leg)
  var annealer = Annealer.new(leg, empty)
  annealer.run(half, 0)
  if annealer.best_draft() is some(draft) { return :found(draft) }

  for strictness in Strictness.all {
    easier = excerpt.relax(leg, strictness)
    proof if routes.needs(easier, empty, 1) { routes.one_leg_needs_no_restow(easier, empty) }

    var search = exact.Search.new(easier, empty)
    var budget = Budget { steps: half / Strictness.all.size }
    verdict = search.decide(0, edit budget)
    if verdict == :refuted or strictness == :all_rules { return verdict }
  }

  panic("the search under all the rules gives the verdict")
}
