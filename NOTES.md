# Notes

## Open questions about the spec
- **Is a container that's moved only to make room a restow?** The spec speaks of lifting one "to
  reach one beneath it". Some voyages also need a container moved to free a plug, to spread weight
  or to get twenties under a forty. We allow those moves, and count each as a restow, since it
  costs the same lifts. Forbidding them would make some of those voyages impossible.
- **May a level hold a single twenty?** We take it that it may, since "a forty can rest on two
  twenties, never on just one" implies so. The fore and aft ends of a stack can then rise to
  different heights, as long as each twenty has one beneath it.
- **Which plug does a refrigerated forty need?** We let it use a plug at either end of its level. A
  twenty needs one at its own end.
- **May a crane put a container down above a stack's height, if it lifts it again before the ship
  leaves?** The spec only sets limits "at every departure". We take it that the bay has no such slot,
  so `check` refuses the move. Weight and plugs are only looked at on departure. No best plan depends
  on this, since such a move only adds a restow.
- **Is "undecided" good enough where weight limits and plugs only rule a voyage out together?** The
  spec allows it, so we've left it, but a planner may see at once what the search can't. Take nine
  stacks of height 8 that bear 200,000, and a tenth that bears 25,000 and has the only plug, at tier
  1. The cargo is a refrigerated forty of 30,000, and 20 dry forties of 5,000, 5,500 and so on.
  That's undecided at the default effort, though it's called impossible at once if the tenth stack
  is listed first. A count of what the stacks with plugs can bear would settle this one. It would
  add a case to `Shortage`, and wouldn't settle all: refrigerated forties can also take the floors
  of some stacks, and leave the twenties too heavy for the rest.
- **Should more effort never give a worse plan?** Each effort has its own cooling schedule, so one
  full bay got 165 restows at an effort of 50, 217 at 100 and 97 at 1000. One schedule for all
  efforts would rule that out, but most runs would then stop partway through their longest cooling.

## Rules that must always hold
1. Every container is aboard at each departure from its origin until its destination, and at no
   other, in a slot that it shares with nothing.
2. No stack leaves a port higher or heavier than its limit.
3. No refrigerated container sails without a plug.
4. Nothing hangs unsupported: a twenty stands on the floor or a twenty, and a forty on the floor, a
   forty or two twenties.
5. A crane can make the moves in the order given, they lead to the slots that the plan shows, and
   the restow count is what they add up to. Each move uses a slot that the bay has, and that's as
   long as the container. A container is only put aboard at a port that it's due to sail from.
6. A plan is called optimal only if no plan has fewer restows, and none has fewer than its lower
   bound.
7. A voyage is called impossible only if it has no plan, and no stowage could leave the port that's
   named.
8. `check` accepts every list of moves that keeps rules 1 to 5. For any other, it names the first
   port where one is broken, and a fault that's true there.

## Other rules that a user would notice
- The bay is empty before the first port and after the last.
- A container that's lifted off is put back at the same port, in any stack, and that's one restow.
  The quay has room for any number meanwhile.
- A stack's weight limit covers both of its ends together, and a stack may be exactly at it. There's
  no rule about heavy on light, or about the ship's balance.
- Only a refrigerated container needs a plug, but any container may take a slot that has one.
- In a file, port names and container ids must be unique, so a second call at a port needs a name
  of its own. A destination must come after its origin.
- A file with an unknown field is refused, so that a misspelled `reefer` can't go unnoticed. So is
  a plug above its stack's height, which the library just never uses.
- Effort is approximate. While the annealer has no plan, finding one may use half as much again.
