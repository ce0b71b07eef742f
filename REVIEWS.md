# Reviews

Both bugs below have since been fixed. So have the gaps about a reefer that no plugged stack can
bear, plugs that are high up, and a repeated cap. The owner has accepted the other gaps.

## 2027-01-07, at bd06a1a

One more bug: an easy voyage gets no plan. I found no panic, broken plan, wrong count, or false
"optimal" or "impossible". The bug in the review below is still open.

### Bug: an odd number of twenties in a nearly full bay can get no plan at all

The input has one leg, 20 stacks of height 10, 181 forties and 21 twenties. That's 96% full, with no
reefers, and no stack can reach its weight limit.

    python3 - > tmp/odd.json <<'END'
    import json
    lengths = [40] * 181 + [20] * 21
    print(json.dumps({
        "ports": ["A", "B"],
        "stacks": [{"height": 10, "max_weight": 10000000}] * 20,
        "containers": [
            {"id": f"C{i}", "length": length, "weight": 10000 + i, "origin": "A", "destination": "B"}
            for i, length in enumerate(lengths)]}))
    END

- **The right answer** is an optimal plan with 0 restows. Put 19 twenties in stack 1, and two on the
  floor of stack 2. That leaves 189 slots for the 181 forties. The program accepts that stowage as an
  arrival, and finds such a plan itself in 0.2 seconds if all the weights are equal.
- **What it did:** after 10 seconds it gave exit 3, and `Undecided: no stowage was found for leaving
  A`. It's still undecided at `--effort 3000`, after 40 seconds. Efforts of 10000 and 20000 solve it,
  in 7 and 54 seconds. Adding a 22nd twenty gets a plan at once.

The same happens with 171 forties and 41 twenties, with 161 and 61, and, with random weights, in a
12x8 bay with 85 and 17 and on a voyage of four ports. It isn't rare. Of 60 random loads for one leg
of a 20x10 bay, 97% full with about 15% twenties and 5% reefers, 5 were undecided. Each of those had
an odd number of twenties, and I built a lawful stowage for each.

README.md allows "undecided", and NOTES.md accepts it where weight limits and plugs together rule a
voyage out. I count this one since it's ordinary cargo, neither weight nor plugs matter, and a
planner could stow it by hand.

### Known gaps, for the owner to decide

- **"Impossible" can name a later port than the first one that's stuck.** Take one stack of height 2,
  a twenty and a forty from A to B, and three forties from B to C. It names only B. Once one of those
  three is turned away, it says that the ship can't leave A. README.md allows this.
- **Nothing keeps heavy cargo low or spreads it,** as NOTES.md says. Take three stacks of height 4,
  three forties of weight 2,000 from A to C, and one of 30,000 from A to B. The optimal plan puts the
  heavy one on top of the three light ones, and leaves two stacks empty.

### What I tried

- 12,000 random voyages of up to 10x9 and 12 ports, not built around a plan, with uneven heights,
  tight weights and one-ended plugs. Three quarters had a random arrival, which could be overweight,
  unplugged or out of order. Each was run again mirrored and shuffled, at a low effort. Every plan
  replayed, and no bound or "impossible" contradicted the other run.
- Full-size bays with unpaired twenties, blocks of cargo that cross, late reefers, and heavy cargo
  after light. Full bays of up to 24x20 built around a plan with no restows got 0 to 8.
- 16 replans of full 20x10 bays with an overweight stack or a lost plug. All were proved optimal.
- Voyages of up to 1,000 ports or 8,582 containers. No run at the default effort took over 22 seconds.
- The library called from two tasks at once, on bays of up to 200x20. It printed what the command does.
- Nulls, fractions, exponents, escaped field names, a byte order mark, other encodings, deep nesting
  and control characters in the file.
- The weight between a port's moves, which isn't checked. In 1,125 plans, no placing went over a limit.

## 2027-01-07, at 6c182da

One bug, in how good a plan is. I found no panic, broken plan, wrong count, plan over its cap, or
false "optimal" or "impossible".

### Bug: in a large, full bay, the default plan restows nearly everything at nearly every port

The input is a full bay of 24 stacks, 20 tiers and 20 ports, with 2,322 containers. Every stack has
plugs at tiers 1 and 2. In test/:

    python3 -B - > ../tmp/full.json <<'END'
    import json, full_size
    voyage = full_size.make_voyage(2, 24, 20, 20, 1.0)
    for stack in voyage["stacks"]:
        stack["plugs"] = [{"tier": 1}, {"tier": 2}]
    print(json.dumps(voyage))
    END

- **The right answer** is a plan with about 1,600 restows or fewer. SPEC.md's aim is the fewest, and
  the program itself finds 1,584 at `--effort 500`, in half the time.
- **What it did:** at the default effort it gave 9,332 restows, with exit 0. At P1 it lifts off 614
  of the 615 containers that stay aboard, and it does much the same at 16 of the 18 middle ports.
  With `--max-restows 2000` it's undecided and suggests a higher effort, though half the effort
  meets the cap.

| `--effort` | 250   | 500   | 900   | 1000  | 1200  | 2000  | 4000  |
|-|-|-|-|-|-|-|-|
| restows    | 9,976 | 1,584 | 1,845 | 9,332 | 9,206 | 1,470 | 2,410 |

Seed 4 gives 8,318 at the default effort, and seeds 5 to 10 give 2,377 to 3,919, where seeds 1 and 3
give about 1,150. It can happen in a 20x10 bay too: `make_voyage(1, 20, 10, 10, 1.0)`, with the same
plugs and a `max_weight` of 200000, has over 230 restows at each of P1 and P2 at `--effort 500`,
against 21 and 29 at the default.

The plan is lawful and isn't called optimal, and NOTES.md allows more effort to give a worse plan. I
count it anyway, since it's close to the worst plan there is, at a size that README.md describes.

### Known gaps, for the owner to decide

- **A cap seldom gets "impossible" in a full-size bay** (the open question in NOTES.md). Take 20
  stacks of height 10, 95 forties from A to C and 105 from B to D. The bay leaves B full, so some
  stack has to mix the two, and the best plan found has 5 restows. Even `--max-restows 0` gives exit
  3, so a script that waits for exit 1 to turn cargo away never gets it.
- **A plainly impossible voyage can be undecided.** Take 20 stacks of height 10, whose only plug is
  in a stack that bears 25. Load one reefer of weight 30, and 100 dry forties of weights 1 to 20. It
  searches for 14 seconds, gives exit 3 and suggests a higher effort.
- **So can an easy one, if the plugs are high up.** Take 20 stacks of height 10 with plugs only at
  tier 7, and 10 reefers and 60 dry forties from A to C, with ample weight limits. Ten stacks of
  seven need no restow. With one draw of weights from 1 to 99 it was undecided after 17 seconds, and
  `--effort 3000` solved it. With equal weights it's solved, but in about 15 seconds.
- **If `--max-restows` is given twice, the last one wins,** with no warning. The feeder example with
  `--max-restows 0 --max-restows 5` prints its plan with 1 restow.

### What I tried

- 12,000 small voyages built around a plan with no restows, with tight weights, one-ended plugs,
  ties and weights up to 2^59. Over half had an arrival, and over half were then disturbed. Each plan
  was replayed outside the program, and about a third were run again with a cap.
- 350 more such voyages of up to 20x10, some with the arrival's stacks shuffled. All got a plan.
- Bays of up to 100 stacks, 200 ports or 3,262 containers, identical containers, and one voyage at
  several efforts. No run at the default effort took over 21 seconds.
- No ports, stacks or cargo, the largest heights and weights, odd names, odd efforts and caps,
  repeated fields, a file cut short or doubled, the output piped back in, and a full disk.
- The library from another project: `plan` with a cap, `plan_from`, and `check` on a bad move.
