# Notes

## Open questions about the spec
None.

## Rules that must always hold
With an arrival, these are about its port and the later ones, and about plans that start from exactly
its slots.

1. Every container is aboard at each departure from its origin until its destination, and at no
   other, in a slot that it shares with nothing.
2. No stack leaves a port higher or heavier than its limit.
3. No refrigerated container sails without a plug.
4. Nothing hangs unsupported: a twenty stands on the floor or a twenty, and a forty on the floor, a
   forty or two twenties.
5. A crane can make the moves in the order given, they lead to the slots that the plan shows, and
   the restow count is what they add up to. Each move uses a slot that the bay has, and that's as
   long as the container, so nothing goes above a stack's height even briefly. A container is only
   put aboard at a port that it's due to sail from.
6. A plan is called optimal only if no plan has fewer restows, and none has fewer than its lower
   bound. That bound is at least the number of containers that arrive above one with an earlier
   destination, at any higher tier of the same stack and sharing an end.
7. A voyage is called impossible at a port only if it has no plan, and no stowage could leave that
   port.
8. `check` accepts every list of moves that keeps rules 1 to 5. For any other, it names the first
   port where one is broken, and a fault that's true there.
9. An arrival is refused exactly when its port is unknown, or its stowage breaks this rule: it lists,
   once each, just the containers from an earlier port that are bound for this one or a later one,
   each supported, in a slot of its own that the bay has and that's as long as it is. The refusal is
   never a panic, and names the port or a container at fault. Weight and plugs are no reason for it.
10. A cap withholds a plan that has more restows in all, and changes no other answer. In that plan's
    place, the answer names no port. It's impossible if the lower bound is over the cap too, so that
    no plan is within it, and otherwise it's undecided.
11. An easy voyage gets a plan if it has one, at any effort. It's easy if no stack can reach its
    weight limit, and either nothing is refrigerated, or the stacks are all alike and the cargo is
    all forties with the same origin and destination.
12. A voyage is impossible, at any effort, if a container that has still to sail is refrigerated and
    heavier than the limit of every stack with a plug. A shortage at any port is reported first.
    Failing that, the reason is that no arrangement keeps the rules, at the first port that such a
    container has to leave.

## Other rules that a user would notice
Stowing:
- The bay is empty before the first port and after the last.
- A container that's lifted off is put back at the same port, in any stack, and that's one restow.
  The quay has room for any number meanwhile.
- A level may hold one twenty, so a stack's two ends can rise to different heights.
- A refrigerated forty may use a plug at either end of its level, and a twenty needs one at its own
  end. Any container may take a slot that has a plug.
- A stack's weight limit covers both of its ends together, and a stack may be exactly at it.

Searching:
- At the default effort, a full bay of 24 stacks, 20 tiers and 20 ports, with plugs in the lowest
  two tiers, gets at most 3,000 restows. No port lifts off more than two thirds of the containers
  that arrive there bound for a later one.
- In most runs, replanning a full-size bay from one of its own departures takes no longer than
  planning the whole voyage, and gets about as few restows as the rest of the old plan had.
  README.md gives the exception.
- Effort is approximate. While the annealer has no plan, finding one may use about half as much
  again. After an arrival at any port but the first, the search uses four fifths of it.

Input:
- In a file, port names and container ids must be unique, so a second call at a port needs a name
  of its own. A destination must come after its origin, even for cargo that left before an arrival.
- A file with an unknown field is refused, so that a misspelled `reefer` can't go unnoticed. So is
  a plug above its stack's height, which the library just never uses.
- In an arrival, an `end` is `fore` or `aft`. A plug's `both` is refused there, even for a forty.
- The command reads a cap as plain digits, up to 5,000 of them. An answer repeats it with no commas.
