import ./samples { laid, rolled, usual_layer }

fn on_layer(number: LayerNumber, sweeps: [Crossing]) -> Int? { count(sweeps, number, usual_layer) }

test "a layer that wasn't laid has no count, and one that wasn't rolled has 0" {
  expect on_layer(1, []) is none and on_layer(2, [laid(0, 1), rolled(5)]) is none
  expect on_layer(1, [laid(0, 1)]) == 0
}

test "both readings have to be in the range, which includes its ends" {
  expect on_layer(1, [laid(0, 1), rolled(5, 150_000, 80_000)]) == 1

  outside = each(79_999, 150_001)
  expect on_layer(1, [laid(0, 1), rolled(5, before: outside), rolled(9, after: outside)]) == 0
}

test "each pass goes to the layer that was on top, whatever the order of the list" {
  var sweeps = [rolled(0), laid(10, 1), rolled(20), rolled(30), laid(40, 2), rolled(50)]
  if each(false, true) { sweeps.reverse() }
  expect on_layer(1, sweeps) == 2 and on_layer(2, sweeps) == 1
}

test "a sweep that ties with the paver counts toward neither layer" {
  sweeps = [laid(0, 1), rolled(10), laid(10, 2)]
  expect on_layer(1, sweeps) == 0 and on_layer(2, sweeps) == 0
}

test "sweeps just before and just after the paver count" {
  sweeps = [laid(0, 1), rolled(9), laid(10, 2), rolled(11)]
  expect on_layer(1, sweeps) == 1 and on_layer(2, sweeps) == 1
}

test "a layer that's dug out and laid again starts from nothing" {
  sweeps = [laid(0, 1), rolled(5), rolled(7), laid(10, 2), laid(20, 1), rolled(25)]
  expect on_layer(1, sweeps) == 1 and on_layer(2, sweeps) == 0
}

test "a hot reading doesn't count once the layer must have cooled" {
  expect on_layer(1, [laid(0, 1), rolled(3600)]) == 1
  expect on_layer(1, [laid(0, 1), rolled(each(3601, 100_000_000_000))]) == 0
}

// A count that compared each sweep with every other would be over the test's limit.
test "a spot that's swept a great many times is counted quickly" {
  sweeps = List.filled_by(200_000, i => if i == 0 { laid(0, 1) } else { rolled(1 + i % 3000) })
  expect on_layer(1, sweeps) == 199_999
}

test "so is one that's laid or buried a great many times as well" {
  (number, is_paved_first) = (each(1, 2), each(false, true))
  var sweeps = List.filled_by(200_000, i => {
    if i >= 100_000 {
      rolled(1 + i % 3000)
    } else if number == 1 {
      laid(-i, 1)
    } else {
      laid(4000 + i, 2)
    }
  })

  if not is_paved_first { sweeps.reverse() }
  expect on_layer(1, sweeps + [laid(0, 1)]) == 100_000
}
