import ./voyage { Span }

fn at(tier: Size, span: Span) -> Slot { Slot { stack: 0, tier, span } }

test "a forty rests on two twenties, but not on one" {
  var bay = Bay.empty(3)
  first = each(Span.fore, Span.aft)
  bay.place(0, at(0, first))
  expect bay.place(2, at(1, :both)) fails :unsupported
  bay.place(1, at(0, if first == :fore { :aft } else { :fore }))
  bay.place(2, at(1, :both))
}

test "a twenty rests only on a twenty at its own end" {
  var bay = Bay.empty(2)
  bay.place(0, at(0, each(Span.both, Span.aft)))
  expect bay.place(1, at(1, :fore)) fails :unsupported
}

test "a slot holds one container, and a container has one slot" {
  var bay = Bay.empty(2)
  bay.place(0, at(0, :fore))
  expect bay.place(1, at(0, each(Span.fore, Span.both))) fails :slot_taken
  expect bay.place(0, at(0, :aft)) fails :already_aboard
  expect bay.lift(0, at(0, :aft)) fails :not_there
}

test "a twenty is covered by a forty, but not by a twenty at the other end" {
  var bay = Bay.empty(4)
  bay.place(0, at(0, :fore))
  bay.place(1, at(0, :aft))
  bay.place(2, at(1, :both))
  expect bay.lift(0, at(0, :fore)) fails :covered
  bay.lift(2, at(1, :both))
  bay.place(3, at(1, :aft))
  bay.lift(0, at(0, :fore))
  expect bay.stowage == [none, at(0, :aft), none, at(1, :aft)]
}
