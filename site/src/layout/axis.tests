// At 8 units to the centimeter, a centimeter's lead is never less than 2.
fn axis_of(truths: [Int], pinned: Int? = none) -> Axis {
  slots = truths.map(truth => {
    (at, freedom) = (truth * 8, if pinned == truth { 0 } else { 1000 })
    Slot { truth, at, low: at - freedom, high: at + freedom }
  })

  Axis(slots, 0, 8)
}

fn places(axis: Axis) -> List<Int> { axis.slots.map(slot => slot.at) }

test "a piece carries along only those that it would pass" {
  var axis = axis_of([50, 0, 10])
  expect axis.shove(1, 100) == 100
  expect places(axis) == [400, 100, 120]
  expect axis.shove(0, -250) == -250
  expect places(axis) == [150, 50, 70]
}

test "pieces that are level move together" {
  var axis = axis_of([10, 10, 90])
  expect axis.shove(1, -30) == -30
  expect places(axis) == [50, 50, 720]
}

test "a piece stops short of one that can't move" {
  var axis = axis_of([0, 10, 20, 30], pinned: 20)
  expect axis.shove(0, 500) == 120
  expect axis.shove(3, -500) == -60
  expect axis.shove(2, 5) == 0
  expect places(axis) == [120, 140, 160, 180]
}
