Optimal plan: 1 restow.

Rotterdam: 0 restows
  load  FISH   stack 1  tier 1  fore
  load  TILES  stack 1  tier 1  aft
  load  PAPER  stack 1  tier 2
  load  TOYS   stack 2  tier 1

  tier 2  PAPER       .
  tier 1  FISH/TILES  TOYS
  stack   1           2
  weight  64000       9000

Hamburg: 0 restows
  load  STEEL  stack 2  tier 2

  tier 2  PAPER       STEEL
  tier 1  FISH/TILES  TOYS
  stack   1           2
  weight  64000       40000

Aarhus: 1 restow
  discharge  PAPER  stack 1  tier 2
  lift off   STEEL  stack 2  tier 2
  discharge  TOYS   stack 2  tier 1
  put back   STEEL  stack 2  tier 1

  tier 1  FISH/TILES  STEEL
  stack   1           2
  weight  40000       31000

Oslo: 0 restows
  discharge  FISH   stack 1  tier 1  fore
  discharge  TILES  stack 1  tier 1  aft
  discharge  STEEL  stack 2  tier 1
