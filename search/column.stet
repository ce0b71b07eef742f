// One stack as the exact search holds it. The claims tie it to the piles that the proofs are about.
import ../core/bay { Bay }
import ../core/voyage { Slot, Span }
import ./frame { Frame, pile_of }
import ./problem { Problem }
import ./theory/keys
import ./theory/lifting
import ./theory/piles { Piles, blockers_in, soonest_in }
import ./theory/schedule { Bin }
import ./theory/stowages
import ./theory/tidying

// A container that's aboard. `soonest` is the first port at which it, or anything beneath it, is
// discharged. `since` is the port where it was placed, or 0 if it was aboard on arrival.
pub data Entry { kind: Size, soonest: Size, since: Size }

// `shape` is the index of the stack's frame. `spare_weight` is negative if it arrived overweight.
pub data Column { shape: Size, piles: [List<Entry>; 3], spare_weight: i128 }

spec fn kinds_in(pile: [Entry]) -> [Int] { pile.map(entry => Int(entry.kind)) }

pub spec fn Column.contents(self) -> Piles {
  Piles { fore: kinds_in(@piles[0]), aft: kinds_in(@piles[1]), forties: kinds_in(@piles[2]) }
}

pub spec fn Column.bin(self) -> Bin { Bin { shape: @shape, piles: @contents() } }

// Each entry's `soonest` is right, for a pile that stands on something bound for port `beneath`.
spec fn is_marked(problem: Problem, pile: [Entry], beneath: Int) -> Bool {
  top = pile.last() else return true
  top.soonest == min(beneath, soonest_in(problem, kinds_in(pile)))
    and is_marked(problem, pile[..pile.size - 1], beneath)
}

// What the column keeps to save time agrees with its contents.
pub spec fn Column.is_valid(self, problem: Problem) -> Bool {
  opaque

  stack = @contents()
  @shape < problem.frames.size
    and @spare_weight == problem.frames[@shape].max_weight - stack.weight(problem)
    and is_marked(problem, @piles[0], Int.max_value())
    and is_marked(problem, @piles[1], Int.max_value())
    and is_marked(
      problem,
      @piles[2],
      min(soonest_in(problem, stack.fore), soonest_in(problem, stack.aft)),
    )
}

pub spec fn Column.is_lawful(self, problem: Problem) -> Bool {
  opaque

  @contents().is_lawful(problem, schedule.frame_of(problem, @shape))
}

// Everything in the column was placed before this port.
pub spec fn Column.predates(self, port: Int) -> Bool {
  every span: Span {
    every entry in @piles[pile_of(span)] { entry.since < port }
  }
}

// Only what's above the base can have been placed at this port, and nothing was placed later.
pub spec fn Column.has_grown_from(self, port: Int, base: Piles) -> Bool {
  every span: Span {
    floor = base.at(span).size
    floor <= @piles[pile_of(span)].size and every at, entry in @piles[pile_of(span)] {
      entry.since < port or (entry.since == port and at >= floor)
    }
  }
}

// This column is the other, with one more entry on that pile.
pub spec fn Column.is_one_above(
  self,
  problem: Problem,
  other: Column,
  span: Span,
  entry: Entry,
) -> Bool {
  @shape == other.shape
    and @spare_weight == other.spare_weight - problem.weight(entry.kind)
    and @piles[0] == (if span == :fore { other.piles[0] + [entry] } else { other.piles[0] })
    and @piles[1] == (if span == :aft { other.piles[1] + [entry] } else { other.piles[1] })
    and @piles[2] == (if span == :both { other.piles[2] + [entry] } else { other.piles[2] })
}

pub proof fn one_more_entry(
  problem: Problem,
  less: Column,
  more: Column,
  span: Span,
  entry: Entry,
) {
  require more.is_one_above(problem, less, span, entry), span == :both or less.piles[2].size == 0
  claim more.contents() == less.contents().pushed(span, entry.kind)
  claim more.is_valid(problem)
    == (less.is_valid(problem)
      and entry.soonest
        == min(less.contents().soonest(problem, span), problem.destination(entry.kind)))

  prove more.contents() == less.contents().pushed(span, entry.kind)
  prove more.piles[pile_of(span)][..less.piles[pile_of(span)].size] == less.piles[pile_of(span)]
}

pub proof fn a_top_is_marked(problem: Problem, column: Column, span: Span) {
  spec stack = column.contents()

  require column.is_valid(problem), lifting.can_lift(stack, span)

  claim column.piles[pile_of(span)].last() is some(top)
    and lifting.top_blocks(problem, stack, span) == (top.soonest != problem.destination(top.kind))
}

// Stack s of the bay, which has this height.
pub fn Column.of(problem: Problem, bay: Bay, s: Size, height: Size) -> Column {
  claim result.is_valid(problem) and result.predates(1)
  claim s < problem.shapes.size and result.shape == problem.shapes[s]
  claim result.contents() == stowages.piles_below(problem, bay.stowage, s, height)

  shape = problem.shapes[s]
  var column = Column { shape, piles: [[], [], []], spare_weight: problem.frames[shape].max_weight }
  for tier in 0..height {
    invariant column.is_valid(problem) and column.predates(1) and column.shape == shape
    invariant column.contents() == stowages.piles_below(problem, bay.stowage, s, tier)

    proof stowages.piles_have_no_gaps(problem, bay.stowage, s, tier + 1)
    has_fore = column.add_occupant(problem, bay, Slot { stack: s, tier, span: :fore })
    has_aft = column.add_occupant(problem, bay, Slot { stack: s, tier, span: :aft })
    has_forty = column.add_occupant(problem, bay, Slot { stack: s, tier, span: :both })
    if not (has_fore or has_aft or has_forty) {
      proof stowages.nothing_is_above_a_gap(problem, bay.stowage, s, tier, height)
      break
    }
  }

  column
}

// Puts the slot's container on top of its pile. Returns false if the slot is empty.
fn Column.add_occupant(edit self, problem: Problem, bay: Bay, slot: Slot) -> Bool {
  spec holder = stowages.holder(bay.stowage, slot.stack, slot.tier, slot.span)

  proved require @is_valid(problem), @predates(1)
  proved require holder < 0 or slot.span == :both or @contents().forties.size == 0

  claim result == (holder >= 0) and @is_valid(problem) and @predates(1) and @shape == old @shape
  claim @contents()
    == if result {
      (old self).contents().pushed(slot.span, stowages.kind_at(problem, holder))
    } else {
      (old self).contents()
    }

  kind = problem.kind_of[bay.occupant(slot) else return false]
  soonest = min(problem.kinds[kind].destination, @soonest(slot.span))
  entry = Entry { kind, soonest, since: 0 }
  @piles[pile_of(slot.span)].push(entry)
  @spare_weight -= problem.kinds[kind].weight
  proof one_more_entry(problem, old self, self, slot.span, entry)
  true
}

pub fn Column.blockers(self, problem: Problem) -> Int {
  proved require @is_valid(problem)
  claim result == @contents().blockers(problem)

  [fore, aft, forties] = @piles
  count_blockers(problem, fore) + count_blockers(problem, aft) + count_blockers(problem, forties)
}

fn count_blockers(problem: Problem, pile: [Entry]) -> Size {
  claim every beneath: Int {
    if is_marked(problem, pile, beneath) { result == blockers_in(problem, kinds_in(pile), beneath) }
  }

  var count: Size = 0
  for at, entry in pile {
    invariant every beneath: Int {
      if is_marked(problem, pile[..at], beneath) {
        count == blockers_in(problem, kinds_in(pile[..at]), beneath)
      }
    }

    if entry.soonest < problem.kinds[entry.kind].destination { count += 1 }
  }

  count
}

// Says whether what's in the stack would support another container on this pile.
pub fn Column.can_take(self, span: Span) -> Bool {
  claim result == @contents().can_take(span)

  [fore, aft, forties] = @piles
  if span == :both { fore.size == aft.size } else { forties.is_empty() }
}

// Says whether every reefer in the stack has a plug.
pub fn Column.is_powered(self, problem: Problem) -> Bool {
  frame = problem.frames[@shape]
  [fore, aft, forties] = @piles
  has_power(problem, frame, fore, 0, :fore)
    and has_power(problem, frame, aft, 0, :aft)
    and has_power(problem, frame, forties, fore.size, :both)
}

fn has_power(problem: Problem, frame: Frame, pile: [Entry], floor: Size, span: Span) -> Bool {
  claim result == every at, kind in kinds_in(pile) {
    not problem.is_reefer(kind) or frame.is_powered(floor + at, span)
  }

  for at, entry in pile {
    if problem.kinds[entry.kind].is_reefer and not frame.has_plug(floor + at, span) { return false }
  }

  true
}

// The number of levels in use at this end. With `both` it's the fore end's, and no forty could go
// lower.
pub fn Column.level(self, span: Span) -> Int {
  claim result == @contents().level(span)

  end = if span == :both { Span.fore } else { span }
  @piles[pile_of(end)].size + @piles[pile_of(:both)].size
}

// The first port at which anything beneath a new container on this span would be discharged.
pub fn Column.soonest(self, span: Span) -> Int {
  claim every problem: Problem {
    if @is_valid(problem) { result == @contents().soonest(problem, span) }
  }

  var soonest = Int.max_value()
  for other in Span.all {
    if span.overlaps(other) and @piles[pile_of(other)].last() is some(top) {
      soonest = min(soonest, top.soonest)
    }
  }

  soonest
}

// Finds a pile whose top container is bound for this port, or is above one that is.
pub fn Column.pile_to_discharge(self, port: Size) -> Span? {
  claim every problem: Problem {
    stack = @contents()
    if @is_valid(problem) and stack.is_beyond(problem, port - 1) {
      if result is some(span) {
        lifting.can_lift(stack, span) and stack.soonest(problem, span) == port
      } else {
        stack.is_beyond(problem, port)
      }
    }
  }

  for span in [Span.both, :fore, :aft] {
    if @piles[pile_of(span)].last()?.soonest == port { return span }
  }

  none
}

pub fn Column.compare_ends(self) -> Int {
  claim result == tidying.compare(@contents().fore, @contents().aft)

  compare(@piles[pile_of(:fore)], @piles[pile_of(:aft)])
}

pub fn Column.is_at_least(self, other: Column) -> Bool {
  claim result == tidying.is_at_least(@contents(), other.contents())

  for pile in 0..3 {
    order = compare(@piles[pile], other.piles[pile])
    if order != 0 { return order > 0 }
  }

  true
}

// Compares two piles by their kinds from the bottom up, and returns a number with the sign of a -
// b.
fn compare(a: [Entry], b: [Entry]) -> Int {
  claim result == tidying.compare(kinds_in(a), kinds_in(b))

  for at in 0..min(a.size, b.size) {
    if a[at].kind != b[at].kind { return a[at].kind - b[at].kind }
  }

  a.size - b.size
}

// Describes the stack's shape and contents, or those of its mirror image.
pub fn Column.describe(self, is_flipped: Bool) -> List<u32> {
  spec shown = if is_flipped { Bin { ..@bin(), piles: @contents().flipped() } } else { @bin() }
  claim keys.numbers(result) == keys.of_bin(shown) and keys.bin_of(result) == shown

  var words: List<u32> = [u32(@shape)]
  describe_pile(edit words, @piles[pile_of(if is_flipped { :aft } else { :fore })])
  describe_pile(edit words, @piles[pile_of(if is_flipped { :fore } else { :aft })])
  describe_pile(edit words, @piles[pile_of(:both)])
  proof keys.words_have_one_bin(words, shown)
  words
}

fn describe_pile(edit words: List<u32>, pile: [Entry]) {
  claim keys.numbers(words) == keys.numbers(old words) + keys.of_pile(kinds_in(pile))

  words.push(u32(pile.size))
  for entry in pile { words.push(u32(entry.kind)) }
}
