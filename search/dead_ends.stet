// Remembers the states that the exact search has ruled out.
import ./problem { Problem }
import ./theory/keys

// `too_few` has the most restows that were too few, for each state's key.
pub type DeadEnds { too_few: Map<List<u32>, Size> = Map(), words: Int = 0 }

// Past this size, about 100 MB, the dead ends are forgotten. That costs only time.
const max_words = 16_000_000

pub spec fn DeadEnds.are_true(self, problem: Problem) -> Bool {
  opaque

  every key, restows in @too_few { keys.state_of(problem, key).is_dead(problem, restows) }
}

pub fn DeadEnds.new() -> DeadEnds {
  claim every problem: Problem { result.are_true(problem) }

  DeadEnds {}
}

pub fn DeadEnds.remember(edit self, take key: List<u32>, restows: Size) {
  claim every problem: Problem {
    if (old self).are_true(problem) and keys.state_of(problem, old key).is_dead(problem, restows) {
      @are_true(problem)
    }
  }

  if @words > max_words {
    @too_few.clear()
    @words = 0
  }

  @words += key.size + 16
  @too_few[key] = restows
}

pub fn DeadEnds.rule_out(self, key: [u32], allowed: Size) -> Bool {
  claim every problem: Problem {
    if result and @are_true(problem) { keys.state_of(problem, key).is_dead(problem, allowed) }
  }

  @too_few.get(key) is some(restows) and allowed <= restows
}
