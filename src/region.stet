// Traffic as geometry. A packet is a point with three coordinates, and a rule covers a rectangular
// region, so a rule is hidden just when the regions before it leave no gap in its own.

pub type Point = [i128; 3]
type Axis = Int where 0 <= it <= 2

// The points from `low` to `high` on each axis, with both ends.
pub data Region { low: Point, high: Point }
  where low[0] <= high[0] and low[1] <= high[1] and low[2] <= high[2]

pub fn Region.has(self, point: Point) -> Bool {
  @low[0] <= point[0] <= @high[0]
    and @low[1] <= point[1] <= @high[1]
    and @low[2] <= point[2] <= @high[2]
}

pub fn Region.contains(self, other: Region) -> Bool {
  @spans(other, 0) and @spans(other, 1) and @spans(other, 2)
}

pub fn Region.overlaps(self, other: Region) -> Bool {
  @meets(other, 0) and @meets(other, 1) and @meets(other, 2)
}

fn Region.spans(self, other: Region, axis: Axis) -> Bool {
  @low[axis] <= other.low[axis] and other.high[axis] <= @high[axis]
}

fn Region.meets(self, other: Region, axis: Axis) -> Bool {
  @low[axis] <= other.high[axis] and other.low[axis] <= @high[axis]
}

// Whether it's a slab across the other region: one that spans it on both of the other axes.
fn Region.is_slab(self, other: Region, axis: Axis) -> Bool {
  (axis == 0 or @spans(other, 0))
    and (axis == 1 or @spans(other, 1))
    and (axis == 2 or @spans(other, 2))
}

pub fn Region.intersection(self, other: Region) -> Region? {
  claim every point: Point {
    (@has(point) and other.has(point)) == (result is some(shared) and shared.has(point))
  }

  if not @overlaps(other) { return none }
  Region {
    low: [max(@low[0], other.low[0]), max(@low[1], other.low[1]), max(@low[2], other.low[2])],
    high: [
      min(@high[0], other.high[0]),
      min(@high[1], other.high[1]),
      min(@high[2], other.high[2]),
    ],
  }
}

pub spec fn is_covered(point: Point, covers: [Region]) -> Bool {
  any cover in covers { cover.has(point) }
}

// Whether the covers have all of the region's points from `low` to `high` on the axis.
spec fn Region.is_covered_along(self, axis: Axis, low: Int, high: Int, covers: [Region]) -> Bool {
  every point: Point {
    if @has(point) and low <= point[axis] <= high { is_covered(point, covers) }
  }
}

// Finds a point of the region that none of the covers has.
//
// Slabs are skipped without branching, since thousands of them on each axis would make billions of
// cells. Whatever else is in the way is divided between two halves of the region.
pub fn Region.find_gap(self, covers: [Region]) -> Point? {
  claim if result is some(gap) { @has(gap) and not is_covered(gap, covers) }
  claim if result is none {
    every point: Point {
      if @has(point) { is_covered(point, covers) }
    }
  }

  var near = List<Region>()
  near.reserve(covers.size)
  for done, cover in covers {
    invariant every point: Point {
      if @has(point) { is_covered(point, near) == is_covered(point, covers[..done]) }
    }

    if not cover.overlaps(self) { continue }
    if cover.contains(self) { return none }
    near.push(cover)
  }

  var rest = self
  for axis in 0..3 {
    invariant @contains(rest)
    invariant every point: Point {
      if @has(point) { rest.has(point) or is_covered(point, near) }
    }

    rest = try rest.past_slabs(axis, near)
  }

  // The middle comes first, as new rules often take the lowest addresses that are free, and a gap
  // that stays open needn't be looked for again.
  for point in [rest.middle(), rest.low] {
    if not near.any(cover => cover.has(point)) { return point }
  }

  cut = rest.best_cut(near, near.size / sample_size + 1) else rest.best_cut(near, 1)
  (axis, at) = cut else return rest.find_gap(near)
  rest.below(axis, at).find_gap(near) else rest.starting_at(axis, at).find_gap(near)
}

// What's left of the region from the first place on the axis that no slab covers.
fn Region.past_slabs(self, axis: Axis, covers: [Region]) -> Region? {
  claim if result is some(rest) { @contains(rest) }
  claim every point: Point {
    if @has(point) {
      (result is some(rest) and rest.has(point)) or is_covered(point, covers)
    }
  }

  var slabs = List<(i128, i128)>()
  for cover in covers {
    invariant every slab in slabs { @is_covered_along(axis, slab.0, slab.1, covers) }

    if cover.is_slab(self, axis) { slabs.push((cover.low[axis], cover.high[axis])) }
  }

  slabs.sort_by(slab => slab.0)
  var start = @low[axis]
  for (low, high) in slabs {
    invariant @low[axis] <= start <= @high[axis]
    invariant @is_covered_along(axis, @low[axis], start - 1, covers)

    if low > start { break }
    if high >= @high[axis] { return none }
    start = max(start, high + 1)
  }

  @starting_at(axis, start)
}

// A cut is chosen by about this many covers, which is much quicker than looking at them all.
const sample_size = 16

// A place to divide the region: the median of the covers' edges, on the axis that has the fewest,
// where cuts soonest turn covers into slabs. It looks at one cover in every `stride`, and is none
// if those are all slabs or out of the way.
fn Region.best_cut(self, covers: [Region], stride: Int) -> (Axis, i128)? {
  claim if result is some((axis, at)) { @low[axis] < at <= @high[axis] }

  var edges: [List<i128>; 3] = [[], [], []]
  for index in 0..covers.size by stride {
    invariant every axis in 0..3 {
      every at in edges[axis] { @low[axis] < at <= @high[axis] }
    }

    cover = covers[index]
    if not cover.overlaps(self) or [0, 1, 2].any(axis => cover.is_slab(self, axis)) { continue }
    for axis in 0..3 {
      if cover.low[axis] > @low[axis] { edges[axis].push(cover.low[axis]) }
      if cover.high[axis] < @high[axis] { edges[axis].push(cover.high[axis] + 1) }
    }
  }

  for edit found in edges {
    found.sort()
    found.dedup()
  }

  axis = try edges.find_min_by(found => (found.is_empty(), found.size))
  (axis, try edges[axis].get(edges[axis].size / 2))
}

fn Region.below(self, axis: Axis, at: i128) -> Region {
  var high = @high
  high[axis] = at - 1
  Region { low: @low, high }
}

fn Region.starting_at(self, axis: Axis, at: i128) -> Region {
  var low = @low
  low[axis] = at
  Region { low, high: @high }
}

fn Region.middle(self) -> Point {
  [midpoint(@low[0], @high[0]), midpoint(@low[1], @high[1]), midpoint(@low[2], @high[2])]
}

// The ends may be further apart than an i128 can hold.
fn midpoint(low: i128, high: i128) -> i128 { low + (high / 2 - low / 2) }
