import ./moments { Vector }

const background = Event.measured(Reading {
  step: "NRM",
  slot: :background,
  moment: Vector { x: 1.0, y: 2.0, z: 3.0 },
})

test "a specimen takes readings only once it's started" {
  var run: Run? = none
  expect is_new(run, background) fails :not_started
  expect apply(edit run, background) fails :not_started

  expect is_new(run, :started(4))
  apply(edit run, :started(4))
  expect is_new(run, background)
}

test "starting again keeps the readings and the number of positions" {
  var run: Run? = none
  apply(edit run, :started(4))
  apply(edit run, background)
  expect not is_new(run, :started(4))
  expect is_new(run, :started(6)) fails :already_started(4)
  expect apply(edit run, :started(4)) fails :already_started(4)
  expect not is_new(run, background)
}
