// Regions that are laid one over another, and which of them show from above. Searching for a gap in
// each one at every version would be too slow, so this keeps what it has found as they change.
import ./region { Point, Region }

pub type Layers { pub readonly regions: List<Region> = [], shades: List<Shade> = [] }

// How the layers above a region cover it. `sample` is a point of the region that none of them has,
// if there is one. `over_sample` counts those that have it, and `over_all` those that contain the
// whole region. So a broad rule can come and go without a search in each layer below it.
data Shade { sample: Point, over_sample: Int, over_all: Int }

pub fn Layers.new() -> Layers { Layers {} }

// Whether the layer has a point that no layer above it has.
pub fn Layers.shows(self, index: Size) -> Bool { @shades[index].over_sample == 0 }

// Makes `next` the layers. `is_changed` only affects the speed: it's quickest if the regions that
// it leaves unmarked are layers already, in the same order.
pub fn Layers.update(edit self, next: [Region], is_changed: [Bool]) {
  // Insertions come first, so that moving a broad layer doesn't uncover all the others for a
  // moment.
  var at = 0
  for index, region in next {
    if not is_changed[index] and @regions[at..].find(region) is some(skipped) {
      at += skipped
    } else {
      @insert(at, region)
    }

    at += 1
  }

  for index, region in next {
    while @regions[index] != region { @remove(index) }
  }

  while @regions.size > next.size { @remove(next.size) }
}

fn Layers.insert(edit self, at: Size, added: Region) {
  @shades.insert(at, Shade.new(added, @regions[..at]))
  @regions.insert(at, added)
  for index in at + 1..@regions.size {
    region = @regions[index]
    if not added.overlaps(region) { continue }
    edit shade = @shades[index]
    did_show = shade.over_sample == 0
    shade.count(region, added, 1)
    if did_show and shade.needs_search() and region.find_gap(@regions[..index]) is some(gap) {
      shade = Shade { sample: gap, over_sample: 0, over_all: 0 }
    }
  }
}

fn Layers.remove(edit self, at: Size) {
  // A layer can come to show only where the removed one did, so only the layers there are searched.
  var may_be_open = @shades.remove(at).over_sample == 0
  removed = @regions.remove(at)
  var near = @regions[..at].filter(region => region.overlaps(removed))
  for index in at..@regions.size {
    region = @regions[index]
    shared = region.intersection(removed) else continue
    edit shade = @shades[index]
    shade.count(region, removed, -1)
    if may_be_open and shade.needs_search() and shared.find_gap(near) is some(gap) {
      shade = Shade { sample: gap, over_sample: 0, over_all: 0 }
    }

    near.push(region)
    if region.contains(removed) { may_be_open = false }
  }
}

fn Shade.new(region: Region, above: [Region]) -> Shade {
  if region.find_gap(above) is some(gap) {
    return Shade { sample: gap, over_sample: 0, over_all: 0 }
  }

  Shade {
    sample: region.low,
    over_sample: above.count(cover => cover.has(region.low)),
    over_all: above.count(cover => cover.contains(region)),
  }
}

// Counts a layer that has come above the region, or with a `change` of -1, one that has gone.
fn Shade.count(edit self, region: Region, cover: Region, change: Int) {
  if cover.has(@sample) { @over_sample += change }
  if cover.contains(region) { @over_all += change }
}

// Whether the counts leave it open if the region shows.
fn Shade.needs_search(self) -> Bool { @over_sample > 0 and @over_all == 0 }
