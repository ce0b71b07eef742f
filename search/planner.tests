import ./model

test "however few steps it has, it says nothing false" (seed: Int, doublings: u8) {
  voyage = model.small_voyage(seed)
  fewest = model.fewest_restows(voyage)
  match plan(voyage, 1 << (doublings % 18)) {
    :planned(solution) => {
      expect fewest is some(restows) and solution.lower_bound <= restows <= solution.plan.restows
    }
    :impossible(_, _) => expect fewest is none
    :undecided(_) => {}
  }
}
