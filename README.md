# restow

This is a library, with a small command, that plans where containers go in one bay of a ship. A bay
is a cross section of the ship, made of vertical stacks.

A crane can only reach the top of a stack. When a container is in the way of one beneath it, it has
to be lifted off and put back, and that extra work is called a *restow*. Moving a container to free a
power plug or to spread weight is a restow too.

You give the planner a voyage: the ports in order, the stacks and the cargo. It gives you the crane's
moves at each port, with as few restows as it can find. The plan keeps each stack within its height
and weight limits, gives each refrigerated container (a *reefer*) a plug, and leaves nothing
unsupported. A level of a stack holds one forty-foot container or two twenty-foot ones. A forty can
rest on two twenties but never on just one, and a twenty can't rest on a forty.

## Planning a voyage

Build the command, and give it a voyage as a JSON file, or as `-` for standard input:

```sh
stet build -o tmp/restow
tmp/restow - <<'END'
{
  "ports": ["Rotterdam", "Hamburg", "Aarhus", "Oslo"],
  "stacks": [{"height": 2, "max_weight": 70000, "plugs": [{"tier": 1}]}],
  "containers": [
    {"id": "FISH", "length": 40, "weight": 18000, "origin": "Rotterdam", "destination": "Aarhus", "reefer": true},
    {"id": "STEEL", "length": 40, "weight": 31000, "origin": "Hamburg", "destination": "Oslo"}
  ]
}
END
```

FISH needs the plug at the bottom, so STEEL has to stand on it, and is in its way at Aarhus. The
command prints each port's moves, and draws the bay as the ship leaves:

```text
Optimal plan: 1 restow.

Rotterdam: 0 restows
  load  FISH  stack 1  tier 1

  tier 1  FISH
  stack   1
  weight  18000

Hamburg: 0 restows
  load  STEEL  stack 1  tier 2

  tier 2  STEEL
  tier 1  FISH
  stack   1
  weight  49000

Aarhus: 1 restow
  lift off   STEEL  stack 1  tier 2
  discharge  FISH   stack 1  tier 1
  put back   STEEL  stack 1  tier 1

  tier 1  STEEL
  stack   1
  weight  31000

Oslo: 0 restows
  discharge  STEEL  stack 1  tier 1
```

[examples/feeder.json](examples/feeder.json) is a larger voyage, and `tmp/restow examples/feeder.json`
prints [examples/feeder.txt](examples/feeder.txt).

In the file, stacks and tiers count from 1, and tier 1 is the bottom level. A `length` is 20 or 40,
and weights are whole numbers in any one unit. A plug may have an `end`, which is `fore` or `aft`, as
in `{"tier": 2, "end": "aft"}`. Without one, both ends of that tier have a plug. You may leave out
`plugs` and `reefer`.

### The answer

There are three kinds of answer:
- **A plan** comes with a *lower bound*, which is a number of restows that no plan can beat. It's
  called optimal only if it meets that bound.
- **Impossible** means that there's no plan. It names a port that the ship can't leave, and says why.
- **Undecided** means that the search ran out of effort before it found either.

The exit code is 0 for a plan, 1 for an impossible voyage, 2 for bad input, 3 if it's undecided and
4 if the output couldn't be written. A closed pipe ends the command quietly with 141.

With `--json`, the answer is one object, whose `status` is `planned`, `impossible` or `undecided`.
An impossible answer has a `port` and a `reason`, and an undecided one has a `port` that no stowage
was found for. A plan has these fields:

| Field | What it holds |
|-|-|
| `restows` | The number of restows in the whole plan |
| `lower_bound` | The number that no plan can beat |
| `optimal` | Whether those two are equal |
| `ports` | For each port in order, its `name`, `restows`, `moves` and `departure` |

A `departure` lists what's aboard as the ship leaves. Each entry has a `container`, a `stack` and a
`tier`, and a twenty's also has an `end`. The `moves` are in the crane's order. Each has those same
fields and an `action`, which is `load`, `discharge`, `lift_off` or `put_back`.

### Starting from cargo that's aboard

To replan partway through a voyage, add an `arrival` to the file, as
[examples/replan.json](examples/replan.json) does. For the voyage above, it could be this:

```json
"arrival": {"port": "Hamburg", "stowage": [{"container": "FISH", "stack": 1, "tier": 1}]}
```

The `stowage` says where each container stands on reaching that port, before any move there, so you
can paste in the `departure` of the port before. It lists just the containers from earlier ports that
are bound for this one or a later one. The plan covers that port and the later ones.

A stack may arrive overweight, and a reefer without a plug. The plan lists those first, and puts them
right before the ship leaves. In JSON, it has an `arrival` with the `port`, the numbers of the
`overweight` stacks and the ids of the `unplugged` reefers.

### Options

`--effort N` limits the search. The default of 1000 takes about 10 to 20 seconds, unless a proof ends
it sooner. The same input and effort always give the same plan.

`--max-restows N` caps the plan's total. The search is the same, and so is the answer, unless that's a
plan with more than N restows. Then no plan is printed. If the lower bound is over N too, the voyage
is impossible:

    Impossible: the voyage needs more than 2 restows.

Otherwise a plan within the cap may exist, so it's undecided:

    Undecided: no plan with at most 2 restows was found, and none was ruled out. A higher --effort may settle it.

In JSON, both of those have a `status` and a `reason`, and no `port`.

Each of these two options may be given only once, even with the same value.

## What to expect

These are for random cargo, at the default effort:
- A full bay of 3 stacks, 3 tiers and 5 ports usually gets a plan that's proved optimal.
- A bay of 20 stacks, 10 tiers and 10 ports gets about 0 restows when it's 85% full, and 60 to 100
  when it's completely full.
- A completely full bay of 24 stacks, 20 tiers and 20 ports, with plugs in its lowest two tiers, gets
  900 to 1,700 restows.

An *easy* voyage always gets a plan if it has one, at any effort. It's easy if no stack can reach its
weight limit, and either nothing is refrigerated, or the stacks are all alike and the cargo is all
forties with the same origin and destination.

### Known limits

- A voyage that isn't easy may be undecided. That can happen even in a small bay, if it's impossible
  only because of how weight limits and plugs combine.
- In a full-size bay the lower bound is nearly always 0. So only a plan with no restows is called
  optimal there, and a plan that's over a cap is usually undecided.
- More effort usually gives a better plan, but can give a worse one.
- A port may lift off nearly everything if the reefers need nearly all of the plugs, or with a small
  fraction of the default effort.
- A replan doesn't know the old plan, and can be worse than the rest of it, though it's usually about
  as good. In completely full bays of 24 stacks and 20 tiers, expect 35% to 85% more restows from the
  second or third port, and about as few or fewer from the ninth on. A replan can also take longer
  than a whole plan that stopped early at 0 restows.
- An impossible answer may name a later port than the first one that the ship can't leave.
- Nothing keeps heavy cargo below light, or balances the ship.

## The library

Add it to a project with `stet add PATH ship/restow`, and write `import ship/restow`.
[examples/demo.stet](examples/demo.stet) is a whole program to start from, and
[restow.stet](restow.stet) is the interface. There, everything counts from 0.

- `restow.plan(voyage, effort)` returns `:planned`, `:impossible` or `:undecided`.
- `restow.check(voyage, moves)` replays moves of your own, and returns their plan and restow count,
  or fails with the first rule that they break.
- `restow.plan_from(voyage, arrival, effort)` and `restow.check_from(voyage, arrival, moves)` do the
  same from an `Arrival { port, stowage }`. Its stowage has a slot or none for each container, as a
  call's `departure` does. Both fail with `BadArrival` if it's wrong. Moves and `plan.calls` begin
  at that port, which is `plan.first_port`, and a reported port keeps its number in the whole voyage.
- `plan` and `plan_from` take a cap, as in `restow.plan(voyage, max_restows: 2)`. In place of a plan
  that's over it, they return `:needs_more_than(2)` if that's proved, or else `:undecided_within(2)`.

Building a voyage panics if a weight is negative, or a destination isn't a port after the origin, so
check outside data first. A negative cap panics too.

## How it searches

Quick checks rule out a voyage that lacks levels, weight or plugs on some leg, which is the passage
between two ports. They also rule out a reefer that no plugged stack can bear. An easy voyage is stowed
by rule, which gives a first plan to beat. Simulated annealing then finds better ones, or the first for
any other voyage. It takes turns with an exhaustive search, which proves the lower bound.
[AGENTS.md](AGENTS.md) says where each part is.

## What's proved, and what isn't

The proofs are about the library, for every voyage, arrival, effort and cap. The command's own work
is only tested. The claims are in [restow.stet](restow.stet), and a plan is *lawful* if it keeps the
rules as [core/rules.stet](core/rules.stet) states them.

What's said here of `plan` and `check` also holds of `plan_from` and `check_from`, once they've
accepted the arrival. It's then about the ports from there on, and plans that start from its slots.

**These rules are checked on every call,** by a replay that's proved to let no broken plan through.
So they hold in every plan that `plan` or `check` returns:
- At each departure, exactly the right containers are aboard, each in a slot of its own.
- At each departure, no stack is over its height or weight, and every refrigerated container has a
  plug. Weight and plugs aren't checked between a port's moves.
- Nothing hangs unsupported, no forty rests on a single twenty, and no twenty rests on a forty.
- Each move can be made in its turn, in a slot that the bay has and that's as long as the container.
- The moves lead to the slots that are shown, and the restow count is the number of lifts at ports
  other than the container's destination.

If a search ever proposed a broken plan, `plan` would panic and not return it.

**These are proved of `plan`:**
- No lawful plan has fewer restows than the lower bound, or than a plan that's called optimal.
- A voyage is called impossible at a port only if it has no plan, and no stowage could leave that
  port. It may not be the first such port.
- If the reason is a shortage, such as of levels or plugs, its two numbers are what the cargo needs
  and the most that the bay could offer, and the first is larger. Making up the difference may not be
  enough. search/shortage.stet defines each count.
- A voyage is always called impossible if a container that has still to sail is refrigerated, and
  heavier than the limit of every stack with a plug. Which port and reason it gets is only tested.

**These are proved of a cap:**
- `plan` never returns a plan with more restows than the cap.
- It says that the voyage needs more only if no lawful plan is within the cap.
- A cap changes no answer but a plan that's over it. That becomes `:needs_more_than` if the lower
  bound is over the cap too, and otherwise `:undecided_within`. Neither comes without a cap.

**These are proved of `check`:**
- It accepts every lawful list of moves and no other, and returns those same moves.
- If it refuses, it names the first port where a rule is broken, and a fault that's true there. But
  if there isn't one list of moves for each port, it reports that instead.

**These are proved of an arrival:**
- `plan_from` and `check_from` refuse it just when its port is unknown, the wrong containers are
  aboard, or one of them isn't supported in a slot of its own that the bay has and that fits it.
  The complaint is true of the container that it names.
- The lower bound is at least the number of containers that arrive above one with an earlier
  destination.
- An impossible answer never names an earlier port.

**These are only tested:**
- The rules in core/rules.stet say what the spec does. core/harms.stet proves some of their
  consequences in other words, and a slow model that was written from the spec checks `plan` and
  `check` on small voyages.
- `plan` finds good plans and useful lower bounds. The proofs would allow "undecided" for any voyage
  that has a plan, and a plan that isn't called optimal may be far from the best. Easy voyages are
  tested by drawing them around stowages that are known to be lawful. test/crowded.py limits the
  restows at each port of crowded bays, and slow/crowded_seeds.py, which is run by hand, tries ten at
  the default effort.
- A call ends, and doesn't panic.
- An undecided answer names the right port.
- The command reads the voyage and the cap, prints the answer and sets the exit code correctly. That
  includes handing the cap to the library, refusing a repeated option or an arrival's unknown or
  repeated names, and listing what arrives overweight or unplugged. Separate scripts replay the JSON
  for full-size bays, and compare the printed report with it.
