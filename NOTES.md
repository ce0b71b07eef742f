# Notes

## Open questions about the spec
None.

## Rules that must always hold
With an arrival, rules 1 to 8 are about its port and the later ones, and about plans that start from
exactly its slots.

1. Every container is aboard at each departure from its origin until its destination, and at no
   other, in a slot that it shares with nothing.
2. No stack leaves a port higher or heavier than its limit.
3. No refrigerated container sails without a plug.
4. Nothing hangs unsupported: a twenty stands on the floor or a twenty, and a forty on the floor, a
   forty or two twenties.
5. A crane can make the moves in the order given, they lead to the slots that the plan shows, and
   the restow count is what they add up to. Each move uses a slot that the bay has, and that's as
   long as the container. A container is only put aboard at a port that it's due to sail from.
6. A plan is called optimal only if no plan has fewer restows, and none has fewer than its lower
   bound.
7. A voyage is called impossible only if it has no plan, and no stowage could leave the port that's
   named. With a cap, it may also be said to need more restows, naming no port, but only if no plan
   is within the cap.
8. `check` accepts every list of moves that keeps rules 1 to 5. For any other, it names the first
   port where one is broken, and a fault that's true there.
9. An arrival is refused exactly when its port is unknown, or its stowage breaks this rule: it lists,
   once each, just the containers from an earlier port that are bound for this one or a later one,
   each supported, in a slot of its own that the bay has and that's as long as it is. The refusal is
   never a panic, and names the port or a container at fault. Weight and plugs are no reason for it.
10. The lower bound is at least the number of containers that arrive above one with an earlier
    destination, at any higher tier of the same stack and sharing an end.
11. No plan is given that has more restows than the cap. After an arrival, that's the total for its
    port and the later ones.
12. A cap changes nothing but a plan that's over it. Any other plan, and an impossible or undecided
    answer, is just as it is with no cap. In place of a plan that's over it, the answer is
    impossible if the lower bound is over it too, and otherwise undecided.
13. An easy voyage gets a plan if it has one, at any effort. It's easy if no stack can reach its
    weight limit, and either nothing is refrigerated, or the stacks are all alike and the cargo is
    all forties with the same origin and destination.
14. A voyage is impossible, at any effort, if a container that has still to sail is refrigerated and
    heavier than the limit of every stack with a plug.

## Other rules that a user would notice
- The bay is empty before the first port and after the last.
- A move that's made only to make room, such as to free a plug or spread weight, is a restow.
- A level may hold one twenty, so a stack's two ends can rise to different heights.
- A refrigerated forty may use a plug at either end of its level. A twenty needs one at its own end.
- Nothing goes above a stack's height, even briefly. Weight and plugs only matter on departure.
- Under rule 14, the reason is that no arrangement keeps the rules, at the first port that such a
  container has to leave. But a shortage at any port is reported instead.
- "Undecided" is good enough where weight limits and plugs rule a voyage out in any other way.
- An impossible answer may name a later port than the first one that's stuck.
- In a full-size bay the lower bound is nearly always 0, so a plan that's over a cap is usually
  undecided there.
- More effort may give a worse plan.
- At the default effort, a full bay of 24 stacks, 20 tiers and 20 ports, with plugs in the lowest
  two tiers, gets at most 3,000 restows. No port lifts off more than two thirds of the containers
  that arrive there bound for a later one.
- Ports before an arrival aren't shown or counted, and can't make a voyage impossible or undecided.
  Their containers must still be well formed.
- In most runs, replanning a full-size bay from one of its own departures takes no longer than
  planning the whole voyage, and gets about as few restows as the rest of the old plan had.
- A container that's lifted off is put back at the same port, in any stack, and that's one restow.
  The quay has room for any number meanwhile.
- A stack's weight limit covers both of its ends together, and a stack may be exactly at it. There's
  no rule about heavy on light, or about the ship's balance.
- Only a refrigerated container needs a plug, but any container may take a slot that has one.
- In a file, port names and container ids must be unique, so a second call at a port needs a name
  of its own. A destination must come after its origin.
- A file with an unknown field is refused, so that a misspelled `reefer` can't go unnoticed. So is
  a plug above its stack's height, which the library just never uses.
- Effort is approximate. While the annealer has no plan, finding one may use about half as much
  again. After an arrival at any port but the first, the search uses four fifths of it.
- In an arrival, an `end` is `fore` or `aft`. A plug's `both` is refused there, even for a forty.
- The command reads a cap as plain digits, up to 5,000 of them. An answer repeats it with no commas.
- `--max-restows` or `--effort` is refused if it's given twice, even with the same value.
