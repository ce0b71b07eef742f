// The annealer's three styles of search. All that sets one apart from the others is stated here,
// and anneal.stet and prices.stet only follow it. The numbers were tuned on generated voyages, and
// only affect quality.
import ./prices { Tariff }

pub data Style {
  // Each run cools from one temperature to the other. They're in restows.
  hottest: F64,
  coldest: F64,

  // Cargo is placed in the order of its ports, unless the reefers go ahead of all the rest.
  places_reefers_first: Bool = false,

  // How often a change does each of these.
  defective_stack_chance: F64,  // starts from a stack that has a defect, if any has
  suspect_chance: F64,          // picks a ride that has a part in a defect or a restow
  staying_chance: F64 = 0.0,    // gives up if the ride that it picked was aboard on arrival
  aiming_chance: F64 = 0.0,     // looks for a stack where the ride crosses no other
  mending_chance: F64 = 0.0,    // does nothing but go for a defect, while there is one

  tariff: Tariff,
}

// With an empty bay everything is free to move, so the search starts hot. A defect costs a few
// restows, and slowly more for as long as it lasts.
pub const from_empty = Style {
  hottest: 0.22,
  coldest: 0.08,
  defective_stack_chance: 0.5,
  suspect_chance: 0.5,
  tariff: Tariff { first_price: 4.0, growth: :steady(0.3) },
}

// Cargo that's already aboard leaves few good plans, and a colder and more focused search finds
// more of them. Plugs are settled first, since the rest has to fit around them.
//
// Dear defects would be mended by digging into that cargo, which is seldom undone. So the prices go
// in cycles, each of which starts with defects almost free. Two things come with the cycles: a
// change is only chained to others once the prices have stopped climbing, and after a few cycles
// with no gain, the new cargo is placed afresh.
pub const from_arrival = Style {
  hottest: 0.04,
  coldest: 0.04,
  places_reefers_first: true,
  defective_stack_chance: 0.96,
  suspect_chance: 0.96,
  staying_chance: 0.975,
  aiming_chance: 0.75,
  tariff: Tariff { first_price: 0.04, plug_factor: 20.0, growth: :in_cycles(prices.first_cycle) },
}

// Takes over from either of those when it has no plan yet, and gets rid of the defects whatever
// that costs in restows. They're dear in every stack from the start, since otherwise one would be
// mended by making several where they're still cheap.
pub fn Style.hurried(self) -> Style {
  Style {
    ..self,
    defective_stack_chance: 1.0,
    staying_chance: 0.0,
    mending_chance: 0.9,
    tariff: Tariff { first_price: 30.0, forty_amount: 0.3, growth: :steady(3.0) },
  }
}
