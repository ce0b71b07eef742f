import ./style

test "a cycle makes a defect dearer for as long as it lasts, and starts again once it's gone" {
  score = Score { defects: [Defect { first: 0, end: 1, amount: 1.0, suspect: :cargo }] }
  tariff = style.from_arrival.tariff
  var prices = Prices.new(tariff, 1, 1)
  expect prices.are_climbing()
  for _ in 0..1000 {
    before = prices.cost_of(0, score)
    expect prices.adjust([Lane { score }]) == :raised
    expect prices.cost_of(0, score) > before
  }

  expect not prices.are_climbing()
  var adjustments = List<Adjustment>()
  for _ in 0..100 { adjustments.push(prices.adjust([Lane {}])) }
  expect adjustments.has(:cycle_ended)
  expect prices.cost_of(0, score) == tariff.first_price and prices.are_climbing()
}
