// Regions that are laid one over another, and which of them show from above. Searching for a gap in
// each one at every version would be too slow, so this keeps what it has found as they change.
part layers_spec

import ./region { Point, Region, is_covered }

pub type Layers { pub readonly regions: List<Region> = [], shades: List<Shade> = [] }
  // What's kept is never out of date.
  claim @shades.size == @regions.size
    and every i in 0..@regions.size { @shades[i].describes(@regions[i], @regions[..i]) }

// How the layers above a region cover it. With this, a rule can come and go without a search in
// each layer below it.
data Shade {
  sample: Point,     // a point of the region that none of them has, if there is one
  gaps: Region,      // where all such points lie
  over_sample: Int,  // how many of them have the sample
  over_all: Int,     // how many of them contain the whole region
}

pub fn Layers.new() -> Layers { Layers {} }

// Whether the layer has a point that no layer above it has.
pub fn Layers.shows(self, index: Size) -> Bool {
  require index < @regions.size
  claim result == any point: Point { is_topmost(@regions, index, point) }

  @shades[index].shows()
}

// Makes `next` the layers. `is_changed` only affects the speed: it's quickest if the regions that
// it leaves unmarked are layers already, in the same order.
pub fn Layers.update(edit self, next: [Region], is_changed: [Bool]) {
  claim @regions == next

  // Insertions come first, so that moving a broad layer doesn't uncover all the others for a
  // moment.
  var at = 0
  for index, region in next {
    if not is_changed[index] and @regions[at..].find(region) is some(skipped) {
      at += skipped
    } else {
      @insert(at, region)
    }

    at += 1
  }

  for index, region in next {
    invariant index <= @regions.size and @regions[..index] == next[..index]

    while @regions[index] != region {
      invariant index <= @regions.size and @regions[..index] == next[..index]

      @remove(index)
    }
  }

  while @regions.size > next.size {
    invariant next.size <= @regions.size and @regions[..next.size] == next

    @remove(next.size)
  }
}

fn Layers.insert(edit self, at: Size, added: Region) {
  @shades.insert(at, Shade.new(added, @regions[..at]))
  @regions.insert(at, added)
  for index in at + 1..@regions.size {
    invariant every i in 0..index { @shades[i].describes(@regions[i], @regions[..i]) }

    spec before = (old @regions)[..index - 1]
    prove @shades[index].describes(@regions[index], before)
    prove is_one_more(@regions[..index], before, added) by {
      inserting_adds_one(@regions[..index], before, at)
    }

    @shades[index].add(@regions[index], added, @regions[..index])
  }
}

fn Layers.remove(edit self, at: Size) {
  claim @regions == (old @regions).without(at)

  removed = @regions.remove(at)
  shade = @shades.remove(at)
  var hole = Hole {
    region: removed,
    covers: @regions[..at].filter(region => region.overlaps(removed)),
    gap: if shade.shows() { shade.sample } else { none },
  }

  for index in at..@regions.size {
    invariant hole.region == removed and hole.describes(@regions[..index])

    spec before = (old @regions)[..index + 1]
    prove @shades[index].describes(@regions[index], before)
    prove is_one_more(before, @regions[..index], removed) by {
      inserting_adds_one(before, @regions[..index], at)
    }

    @shades[index].remove(@regions[index], hole)
    hole.add(@regions[index])
  }
}

// Where a layer was removed. `covers` are the layers that overlap it, down to some depth, and `gap`
// is a point of it that they leave open.
data Hole { region: Region, covers: List<Region>, gap: Point? }

fn Hole.add(edit self, cover: Region) {
  claim @region == old @region
  claim every above: List<Region> {
    if (old self).describes(above) { @describes(above + [cover]) }
  }

  gap = @gap else return
  if cover.overlaps(@region) { @covers.push(cover) }
  if cover.has(gap) { @gap = @region.find_gap(@covers) }
}

fn Shade.new(region: Region, above: [Region]) -> Shade {
  claim result.describes(region, above)

  if region.find_gap(above) is some(gap) { return Shade.showing(gap, region) }
  Shade {
    sample: region.low,
    gaps: region,
    over_sample: above.count(cover => cover.has(region.low)),
    over_all: above.count(cover => cover.contains(region)),
  }
}

fn Shade.showing(sample: Point, gaps: Region) -> Shade {
  Shade { sample, gaps, over_sample: 0, over_all: 0 }
}

fn Shade.shows(self) -> Bool { @over_sample == 0 }

// Allows for a new layer above the region. `above` includes it.
fn Shade.add(edit self, region: Region, added: Region, above: [Region]) {
  claim every before: List<Region> {
    if (old self).describes(region, before) and is_one_more(above, before, added) {
      @describes(region, above)
    }
  }

  if not added.overlaps(region) { return }
  did_show = @shows()
  @count(region, added, 1)
  if not did_show or @shows() or added.contains(@gaps) { return }
  if @gaps.find_gap(above) is some(gap) { self = Shade.showing(gap, @gaps) }
}

// Allows for a layer that has gone from above the region. Any new gap is in the hole that it left.
fn Shade.remove(edit self, region: Region, hole: Hole) {
  claim every before: List<Region>, above: List<Region> {
    if (old self).describes(region, before)
        and is_one_more(before, above, hole.region)
        and hole.describes(above) {
      @describes(region, above)
    }
  }

  shared = region.intersection(hole.region) else return
  did_show = @shows()
  @count(region, hole.region, -1)
  if hole.gap is none or @over_all > 0 { return }
  @gaps = if did_show { region } else { shared }
  if not @shows() and shared.find_gap(hole.covers) is some(gap) {
    self = Shade.showing(gap, shared)
  }
}

// Counts a layer that has come above the region, or with a `change` of -1, one that has gone.
fn Shade.count(edit self, region: Region, cover: Region, change: Int) {
  if cover.has(@sample) { @over_sample += change }
  if cover.contains(region) { @over_all += change }
}
