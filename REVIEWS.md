# Reviews

## 2027-01-07, at 6c182da

One bug, in how good a plan is. I found no panic, broken plan, wrong count, plan over its cap, or
false "optimal" or "impossible".

### Bug: in a large, full bay, the default plan restows nearly everything at nearly every port

The input is a full bay of 24 stacks, 20 tiers and 20 ports, with 2,322 containers. Every stack has
plugs at tiers 1 and 2. In test/:

    python3 -B - > ../tmp/full.json <<'END'
    import json, full_size
    voyage = full_size.make_voyage(2, 24, 20, 20, 1.0)
    for stack in voyage["stacks"]:
        stack["plugs"] = [{"tier": 1}, {"tier": 2}]
    print(json.dumps(voyage))
    END

- **The right answer** is a plan with about 1,600 restows or fewer. SPEC.md's aim is the fewest, and
  the program itself finds 1,584 at `--effort 500`, in half the time.
- **What it did:** at the default effort it gave 9,332 restows, with exit 0. At P1 it lifts off 614
  of the 615 containers that stay aboard, and it does much the same at 16 of the 18 middle ports.
  With `--max-restows 2000` it's undecided and suggests a higher effort, though half the effort
  meets the cap.

| `--effort` | 250   | 500   | 900   | 1000  | 1200  | 2000  | 4000  |
|-|-|-|-|-|-|-|-|
| restows    | 9,976 | 1,584 | 1,845 | 9,332 | 9,206 | 1,470 | 2,410 |

Seed 4 gives 8,318 at the default effort, and seeds 5 to 10 give 2,377 to 3,919, where seeds 1 and 3
give about 1,150. It can happen in a 20x10 bay too: `make_voyage(1, 20, 10, 10, 1.0)`, with the same
plugs and a `max_weight` of 200000, has over 230 restows at each of P1 and P2 at `--effort 500`,
against 21 and 29 at the default.

The plan is lawful and isn't called optimal, and NOTES.md allows more effort to give a worse plan. I
count it anyway, since it's close to the worst plan there is, at a size that README.md describes.

### Known gaps, for the owner to decide

- **A cap seldom gets "impossible" in a full-size bay** (the open question in NOTES.md). Take 20
  stacks of height 10, 95 forties from A to C and 105 from B to D. The bay leaves B full, so some
  stack has to mix the two, and the best plan found has 5 restows. Even `--max-restows 0` gives exit
  3, so a script that waits for exit 1 to turn cargo away never gets it.
- **A plainly impossible voyage can be undecided.** Take 20 stacks of height 10, whose only plug is
  in a stack that bears 25. Load one reefer of weight 30, and 100 dry forties of weights 1 to 20. It
  searches for 14 seconds, gives exit 3 and suggests a higher effort.
- **So can an easy one, if the plugs are high up.** Take 20 stacks of height 10 with plugs only at
  tier 7, and 10 reefers and 60 dry forties from A to C, with ample weight limits. Ten stacks of
  seven need no restow. With one draw of weights from 1 to 99 it was undecided after 17 seconds, and
  `--effort 3000` solved it. With equal weights it's solved, but in about 15 seconds.
- **If `--max-restows` is given twice, the last one wins,** with no warning. The feeder example with
  `--max-restows 0 --max-restows 5` prints its plan with 1 restow.

### What I tried

- 12,000 small voyages built around a plan with no restows, with tight weights, one-ended plugs,
  ties and weights up to 2^59. Over half had an arrival, and over half were then disturbed. Each plan
  was replayed outside the program, and about a third were run again with a cap.
- 350 more such voyages of up to 20x10, some with the arrival's stacks shuffled. All got a plan.
- Bays of up to 100 stacks, 200 ports or 3,262 containers, identical containers, and one voyage at
  several efforts. No run at the default effort took over 21 seconds.
- No ports, stacks or cargo, the largest heights and weights, odd names, odd efforts and caps,
  repeated fields, a file cut short or doubled, the output piped back in, and a full disk.
- The library from another project: `plan` with a cap, `plan_from`, and `check` on a bad move.
