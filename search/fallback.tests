import ./model

test "legs that the annealer hasn't stowed are stowed one by one" (seed: Int) {
  voyage = model.small_voyage(seed)
  var fallback = Fallback.new(voyage, Arrival.empty(voyage))
  fallback.fill_gaps(voyage, 1_000_000) catch _ {
    expect model.fewest_restows(voyage) is none
    return
  }

  draft = fallback.draft() else panic("the steps are ample")
  _ = crane.make_plan(voyage, Arrival.empty(voyage), draft)
}
