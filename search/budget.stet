// Work is measured in steps and not in time, so that the same input always gives the same plan.
pub data Budget { steps: Int }

// Returns false once the steps have run out.
pub fn Budget.spend(edit self, steps: Int) -> Bool {
  @steps -= steps
  @steps >= 0
}
