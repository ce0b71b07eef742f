// Puts the theory's lemmas in terms of the berth and the round, for each step of the search.
part of exact

// No schedule works that lifts only from this pile on.
spec fn no_lift_helps(
  problem: Problem,
  berth: Berth,
  port: Int,
  s: Int,
  span: Span,
  allowed: Int,
) -> Bool {
  lifting.is_dead_from(problem, berth.state(:lifting, port), s, span, allowed)
}

// No tidy schedule works that adds only from this pile on.
spec fn no_fill_helps(
  problem: Problem,
  berth: Berth,
  round: Round,
  s: Int,
  span: Span,
  allowed: Int,
) -> Bool {
  filling.is_dead_from(problem, round.state(berth), round.bases, s, span, allowed)
}

// No tidy schedule works that has one of these kinds next on the pile.
spec fn no_kind_helps(
  problem: Problem,
  berth: Berth,
  round: Round,
  s: Int,
  span: Span,
  kinds: [Size],
  allowed: Int,
) -> Bool {
  every kind in kinds {
    filling.is_ruled_out(problem, round.state(berth), round.bases, s, span, kind, allowed)
  }
}

// The pile is below the stack's limit, and what's in the stack would support another container.
spec fn has_room(problem: Problem, berth: Berth, s: Int, span: Span) -> Bool {
  0 <= s < berth.columns.size
    and berth.columns[s].contents().can_take(span)
    and berth.columns[s].contents().level(span)
      < schedule.frame_of(problem, berth.columns[s].shape).height
}

// The kinds before `blocking` are just those that would block on this pile.
spec fn is_split(problem: Problem, stack: Piles, span: Span, kinds: [Size], blocking: Int) -> Bool {
  0 <= blocking <= kinds.size and every at, kind in kinds {
    filling.would_block(problem, stack, span, kind) == (at < blocking)
  }
}

proof fn every_kind_was_tried(
  problem: Problem,
  berth: Berth,
  round: Round,
  s: Int,
  span: Span,
  blocking: Int,
  allowed: Int,
) {
  spec state = round.state(berth)

  require round.has_reached(problem, berth, s + 1), s >= 0
  require is_split(problem, state.piles(s), span, round.kinds, blocking)
  require filling.is_dead_after(problem, state, round.bases, s, span, allowed)
  require if has_room(problem, berth, s, span) {
    no_kind_helps(problem, berth, round, s, span, round.kinds[blocking..], allowed)
      and (allowed <= 0
        or no_kind_helps(problem, berth, round, s, span, round.kinds[..blocking], allowed - 1))
  }

  claim no_fill_helps(problem, berth, round, s, span, allowed)

  prove every kind in 0..problem.kinds.size {
    left = allowed - Int(filling.would_block(problem, state.piles(s), span, kind))
    filling.is_ruled_out(problem, state, round.bases, s, span, kind, left)
  }

  filling.a_pile_ends_or_grows(problem, state, round.bases, s, span, allowed)
}
