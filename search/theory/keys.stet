// Describes the keys that dead ends are remembered by, and proves that two states with the same key
// are dead or not together.
import ../problem { Problem }
import ./piles { Piles }
import ./schedule { Bin, State }
import ./symmetry

pub spec fn numbers(words: [u32]) -> [Int] { words.map(word => Int(word)) }

pub spec fn of_pile(pile: [Int]) -> [Int] { [pile.size] + pile }

pub spec fn of_bin(bin: Bin) -> [Int] {
  [bin.shape] + of_pile(bin.piles.fore) + of_pile(bin.piles.aft) + of_pile(bin.piles.forties)
}

pub spec fn of_bins(bins: [Bin]) -> [Int] {
  bin = bins.last() else return []
  of_bins(bins[..bins.size - 1]) + of_bin(bin)
}

// Each kind that's on the quay, and its count.
pub spec fn of_quay(quay: [Int]) -> [Int] {
  count = quay.last() else return []
  earlier = of_quay(quay[..quay.size - 1])
  if count > 0 { earlier + [quay.size - 1, count] } else { earlier }
}

pub spec fn header(state: State) -> [Int] {
  [Int(state.stage == :filling), state.port, state.bins.size]
}

spec fn of_state(state: State) -> [Int] {
  header(state) + of_bins(state.bins) + of_quay(state.quay)
}

// Each reader gives what's at the front of a key, and the rest of it.
spec fn read_pile(key: [Int]) -> (List<Int>, List<Int>) {
  if key.size > 0 and 0 <= key[0] < key.size {
    (key[1..key[0] + 1], key[key[0] + 1..])
  } else {
    ([], [])
  }
}

spec fn read_bin(key: [Int]) -> (Bin, List<Int>) {
  opaque

  if key.size == 0 { return (Bin { shape: 0, piles: Piles {} }, []) }
  (fore, after_fore) = read_pile(key[1..])
  (aft, after_aft) = read_pile(after_fore)
  (forties, rest) = read_pile(after_aft)
  (Bin { shape: key[0], piles: Piles { fore, aft, forties } }, rest)
}

spec fn read_bins(key: [Int], count: Int) -> (List<Bin>, List<Int>) {
  decreases count

  if count <= 0 { return ([], key) }
  (earlier, after_earlier) = read_bins(key, count - 1)
  (bin, rest) = read_bin(after_earlier)
  (earlier + [bin], rest)
}

spec fn read_count(pairs: [Int], kind: Int) -> Int {
  if pairs.size < 2 { return 0 }
  if pairs[pairs.size - 2] == kind {
    pairs[pairs.size - 1]
  } else {
    read_count(pairs[..pairs.size - 2], kind)
  }
}

// The bin that these words describe.
pub spec fn bin_of(words: [u32]) -> Bin {
  opaque

  read_bin(numbers(words)).0
}

pub spec fn describes_a_bin(words: [u32]) -> Bool { numbers(words) == of_bin(bin_of(words)) }
pub spec fn bins_of(stacks: [List<u32>]) -> [Bin] { stacks.map(words => bin_of(words)) }

// The state that this key describes.
pub spec fn state_of(problem: Problem, words: [u32]) -> State {
  opaque

  key = numbers(words)
  if key.size < 3 { return schedule.on_reaching(problem, 0, []) }
  (bins, pairs) = read_bins(key[3..], key[2])
  quay = range_list(0, problem.kinds.size).map(kind => read_count(pairs, kind))
  State { stage: if key[0] == 1 { :filling } else { :lifting }, port: key[1], bins, quay }
}

pub proof fn words_have_one_bin(words: [u32], bin: Bin) {
  require numbers(words) == of_bin(bin)
  claim bin_of(words) == bin
}

proof fn bins_read_back(bins: [Bin], rest: [Int]) {
  claim read_bins(of_bins(bins) + rest, bins.size) == (bins, rest)

  if bins.last() is some(bin) {
    earlier = bins[..bins.size - 1]
    prove of_bins(bins) + rest == of_bins(earlier) + (of_bin(bin) + rest)
    bins_read_back(earlier, of_bin(bin) + rest)
  }
}

proof fn a_count_reads_back(quay: [Int], kind: Int) {
  claim read_count(of_quay(quay), kind)
    == if 0 <= kind < quay.size { max(quay[kind], 0) } else { 0 }

  if quay.size > 0 { a_count_reads_back(quay[..quay.size - 1], kind) }
}

proof fn a_state_reads_back(problem: Problem, words: [u32], state: State) {
  require numbers(words) == of_state(state)
  require state.quay.size == problem.kinds.size, every count in state.quay { count >= 0 }
  claim state_of(problem, words) == state

  bins_read_back(state.bins, of_quay(state.quay))
  prove every kind, count in state.quay { read_count(of_quay(state.quay), kind) == count } by {
    a_count_reads_back(state.quay, kind)
  }
}

// The state that the key describes is dead just when this one is.
pub spec fn stands_for(problem: Problem, words: [u32], state: State) -> Bool {
  state.leads_to(problem, state_of(problem, words))
    and state_of(problem, words).leads_to(problem, state)
}

// A key may list the stacks in any order, and show any of them by its mirror image.
pub proof fn a_key_stands_for_its_state(
  problem: Problem,
  words: [u32],
  state: State,
  images: [Bin],
  listed: [Bin],
) {
  require state.port < problem.loads.size
  require state.quay.size == problem.kinds.size, every count in state.quay { count >= 0 }
  require images.size == state.bins.size, is_permutation(listed, images)
  require every s, image in images { symmetry.is_image_of(problem, image, state.bins[s]) }
  require numbers(words) == header(state) + of_bins(listed) + of_quay(state.quay)
  claim stands_for(problem, words, state)

  mirrored = State { ..state, bins: images }
  described = State { ..state, bins: listed }
  a_state_reads_back(problem, words, described)
  symmetry.ends_can_trade_places(problem, state, images)
  symmetry.stacks_can_trade_places(problem, mirrored, listed)
  symmetry.stacks_can_trade_places(problem, described, images)
  symmetry.ends_can_trade_places(problem, mirrored, state.bins)
}
