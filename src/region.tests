import ./grid { Shape }

test "a gap is found just when some point isn't covered" (shape: Shape, covers: List<Shape>) {
  covered = covers.flat_map(cover => cover.points())
  gaps = shape.points().filter(point => not covered.has(point))
  found = shape.region().find_gap(covers.map(cover => cover.region()))
  expect if found is some(point) { gaps.has(point) } else { gaps.is_empty() }
}

test "one missing piece is found, wherever it is" {
  whole = Shape { x: :whole, y: :whole, z: :whole }
  points = whole.points()
  expect whole.region().find_gap(points.map(point => Region { low: point, high: point })) is none
  for missing in points {
    pieces =
      points.filter(point => point != missing).map(point => Region { low: point, high: point })
    expect whole.region().find_gap(pieces) == missing
  }
}

test "a gap is found at either end of the widest region" {
  (least, most) = (i128.min_value(), i128.max_value())
  whole = Region { low: [least, least, 0], high: [most, most, 0] }
  inner = Region { low: [least + 1, least, 0], high: [most - 1, most, 0] }
  first = Region { low: [least, least, 0], high: [least, most, 0] }
  last = Region { low: [most, least, 0], high: [most, most, 0] }
  expect whole.find_gap([]) is not none and whole.find_gap([inner, last, first]) is none
  expect whole.find_gap([inner, last]) is some(lowest) and lowest[0] == least
  expect whole.find_gap([inner, first]) is some(highest) and highest[0] == most
}

test "slabs on every axis don't multiply the work" {
  size = 2000
  whole = Region { low: [0, 0, 0], high: [size, size, size] }
  var slabs = List<Region>()
  for at in 0..=size {
    slabs.push(whole.starting_at(2, at).below(2, at + 1))
    if at % 2 == 1 { continue }
    for axis in 0..2 { slabs.push(whole.starting_at(axis, at).below(axis, at + 1)) }
  }

  expect whole.find_gap(slabs) is none
  expect whole.find_gap(slabs[1..]) is some(point) and point[2] == 0
}
