# restow

A library, and a small command, that plans where containers go in one bay of a ship over a voyage.
It looks for the fewest restows, while keeping to stack heights, weight limits, plugs and support.

The answer is one of these:
- **A plan,** with the crane's moves and the slots at each departure. It comes with a lower bound
  on the restows, and is called optimal only if it meets that bound.
- **Impossible,** with a port that the ship can't leave, and why.
- **Undecided,** if the search ran out of effort before it found either. That can happen even in a
  small bay, if it's impossible only because of how weight limits and plugs combine.

An *easy* voyage always gets a plan if it has one, at any effort. It's easy if no stack can reach its
weight limit, and either nothing is refrigerated, or the stacks are all alike and the cargo is all
forties with the same origin and destination.

With a cap on the restows, a plan that's over it becomes impossible or undecided, with no port.

## The command

    stet build -o tmp/restow
    tmp/restow examples/feeder.json
    tmp/restow examples/feeder.json --json --effort 6000
    tmp/restow examples/feeder.json --max-restows 2

The first run prints [examples/feeder.txt](examples/feeder.txt), which has this for one port:

    Aarhus: 1 restow
      discharge  PAPER  stack 1  tier 2
      lift off   STEEL  stack 2  tier 2
      discharge  TOYS   stack 2  tier 1
      put back   STEEL  stack 2  tier 1

      tier 1  FISH/TILES  STEEL
      stack   1           2
      weight  40000       31000

A voyage is a JSON file, or `-` for standard input:

```json
{
  "ports": ["Rotterdam", "Oslo"],
  "stacks": [{"height": 3, "max_weight": 70000, "plugs": [{"tier": 1}, {"tier": 2, "end": "aft"}]}],
  "containers": [
    {"id": "FISH", "length": 20, "weight": 18000, "origin": "Rotterdam", "destination": "Oslo", "reefer": true}
  ]
}
```

Stacks and tiers count from 1, and tier 1 is the bottom. A plug with no `end` means one at both the
`fore` and `aft` ends of its tier. Weights are whole numbers in any one unit. `plugs` and `reefer`
may be left out.

To plan from cargo that's already aboard, add an `arrival`, as
[examples/replan.json](examples/replan.json) does:

```json
"arrival": {"port": "Oslo", "stowage": [{"container": "FISH", "stack": 1, "tier": 1, "end": "fore"}]}
```

The stowage says where each container stands on reaching that port, before any move there, so the
port before's `departure` from `--json` can be pasted in. It lists just the containers from earlier
ports that are bound for this one or a later one. A twenty has an `end`, and a forty has none. The
plan covers that port and the later ones. A stack may arrive overweight, and a refrigerated container
without a plug: the plan lists those first, and puts them right before the ship leaves.

`--effort` limits the search. The default of 1000 takes about 10 to 20 seconds, unless a proof ends
it sooner. The same input and effort always give the same plan. More effort usually gives a better
one, but can give a worse one.

`--max-restows N` caps the plan's total, which after an arrival covers that port and the later ones.
The search is the same, and so is the answer, unless that's a plan with more than N restows. Then no
plan is printed. If the lower bound is over N too, it's impossible:

    Impossible: the voyage needs more than 2 restows.

Otherwise a plan within the cap may exist, so it's undecided. That's the usual case in a full-size
bay, where the lower bound is weak:

    Undecided: no plan with at most 2 restows was found, and none was ruled out. A higher --effort may settle it.

In JSON, both have a `status` and a `reason`, and no `port`.

`--max-restows` and `--effort` may each be given only once.

The exit code is 0 for a plan, 1 for an impossible voyage, 2 for bad input, 3 if it's undecided and
4 if the output couldn't be written. A closed pipe ends it quietly with 141.

## The library

Add it to a project with `stet add PATH ship/restow`, and write `import ship/restow`.
[examples/demo.stet](examples/demo.stet) is a whole program to start from, and
[restow.stet](restow.stet) is the interface. There, everything counts from 0.

- `restow.plan(voyage, effort)` returns `:planned`, `:impossible` or `:undecided`.
- `restow.check(voyage, moves)` replays moves of your own, and returns their plan and restow count,
  or fails with the first rule that they break.
- `restow.plan_from(voyage, arrival, effort)` and `restow.check_from(voyage, arrival, moves)` do the
  same from an `Arrival { port, stowage }`. Its stowage has a slot or none for each container, as a
  call's `departure` does. Both fail with `BadArrival` if it's wrong. Moves and `plan.calls` begin
  at that port, which is `plan.first_port`, and a reported port keeps its number in the whole voyage.
- `plan` and `plan_from` take a cap, as in `restow.plan(voyage, max_restows: 2)`. In place of a plan
  that's over it, they return `:needs_more_than(2)` if that's proved, or else `:undecided_within(2)`.

Building a voyage panics if a weight is negative, or a destination isn't a port after the origin, so
check outside data first. A negative cap panics too.

## How it searches

Quick checks rule out a leg that lacks levels, weight or plugs, or that has a refrigerated container
that no plugged stack can bear. An easy voyage is stowed by rule, which gives a first plan to beat.
Simulated annealing then finds better ones, or the first for any other voyage. If it's left with
broken rules, a copy of it mends them at a cost in restows. Failing that, a few of that leg's stacks
are stowed again, and at worst all of them. It takes turns with an exhaustive search, which proves
lower bounds on runs of ports and on the whole voyage.

core/ has the rules and the replay, search/ the searches, and src/ the command. search/theory/ has
the argument that the exhaustive search misses nothing, and none of it runs. It starts in
schedule.stet, which says what it takes to finish a voyage from a state of that search.

On generated voyages, the default effort usually proves the optimum for a full bay of 3 stacks, 3
tiers and 5 ports. A bay of 20 stacks, 10 tiers and 10 ports (600 to 800 containers) gets about 0
restows when it's 85% full of random cargo, and 60 to 100 when it's completely full. At that size
the lower bound is nearly always 0, so only a plan with no restows is called optimal.

A completely full bay of 24 stacks, 20 tiers and 20 ports (about 2,300 containers), with plugs in
its lowest two tiers, gets 900 to 1,700 restows, and no port lifts off half of what stays aboard.
A port may still lift off nearly everything if the reefers need nearly all of the plugs, or with a
small fraction of the default effort.

Replanning the 20x10 bays from their own departures gave 766 restows in all over 84 replans, where
the rest of the old plans had 887. But the search doesn't know the old plan. Four of them, all from
the second or third port, got 3 to 14 more restows, and no other got over 2 more. Six took longer
than the whole plan had, since that had stopped early at 0 restows. In bays of 24 stacks, 20 tiers
and 20 ports, all 30 replans were quicker than the whole plan, and had fewer restows than the rest
of it.

## What's proved, and what isn't

The proofs are about the library, for every voyage, arrival, effort and cap. The command's own work
is only tested. The claims are in [restow.stet](restow.stet), and a plan is *lawful* if it keeps the
rules as [core/rules.stet](core/rules.stet) states them.

What's said here of `plan` and `check` also holds of `plan_from` and `check_from`, once they've
accepted the arrival. It's then about the ports from there on, and plans that start from its slots.

**Checked on every call,** by a replay that's proved to let no broken plan through. In every plan
that `plan` or `check` returns:
- At each departure, exactly the right containers are aboard, each in a slot of its own.
- At each departure, no stack is over its height or weight, and every refrigerated container has a
  plug. Weight and plugs aren't checked between a port's moves.
- Nothing hangs unsupported, no forty rests on a single twenty, and no twenty rests on a forty.
- Each move can be made in its turn, in a slot that the bay has and that's as long as the container.
- The moves lead to the slots that are shown, and the restow count is the number of lifts at ports
  other than the container's destination.

If a search ever proposed a broken plan, `plan` would panic and not return it.

**Proved** of `plan`:
- No lawful plan has fewer restows than the lower bound, or than a plan that's called optimal.
- A voyage is called impossible at a port only if it has no plan, and no stowage could leave that
  port. It may not be the first such port.
- If the reason is a shortage, such as of levels or plugs, its two numbers are what the cargo needs
  and the most that the bay could offer, and the first is larger. Making up the difference may not be
  enough. search/shortage.stet defines each count.
- A voyage is always called impossible if a container that has still to sail is refrigerated, and
  heavier than the limit of every stack with a plug. Which port and reason it gets is only tested.

**Proved** of a cap:
- `plan` never returns a plan with more restows than the cap.
- It says that the voyage needs more only if no lawful plan is within the cap.
- A cap changes no answer but a plan that's over it. That becomes `:needs_more_than` if the lower
  bound is over the cap too, and otherwise `:undecided_within`. Neither comes without a cap.

**Proved** of `check`:
- It accepts every lawful list of moves and no other, and returns those same moves.
- If it refuses, it names the first port where a rule is broken, and a fault that's true there. But
  if there isn't one list of moves for each port, it reports that instead.

**Proved** of an arrival:
- `plan_from` and `check_from` refuse it just when its port is unknown, the wrong containers are
  aboard, or one of them isn't supported in a slot of its own that the bay has and that fits it.
  The complaint is true of the container that it names.
- The lower bound is at least the number of containers that arrive above one with an earlier
  destination.
- An impossible answer never names an earlier port.

**Only tested:**
- That core/rules.stet says what the spec does. core/harms.stet proves some of its consequences in
  other words, and a slow model that was written from the spec checks `plan` and `check` on small
  voyages.
- That `plan` finds a plan when there is one, how good it is, and how high the lower bound gets. The
  proofs would allow "undecided" for any voyage that has a plan, and a plan that isn't called optimal
  may be far from the best. Easy voyages are tested by drawing them around stowages that are known to
  be lawful. test/crowded.py limits the restows at each port of crowded bays, and
  slow/crowded_seeds.py, which is run by hand, tries ten at the default effort.
- That a call ends, and doesn't panic.
- Which port an undecided answer names.
- Reading the voyage and the cap, printing the answer and the exit codes. That includes handing the
  cap to the library, refusing a repeated option or an arrival's unknown or repeated names, and
  listing what arrives overweight or unplugged. Separate scripts replay the JSON for full-size bays,
  and compare the printed report with it.
