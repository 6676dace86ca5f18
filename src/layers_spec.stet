// What the layers keep true, for the claims in layers.stet. None of this runs.
part of layers

// Whether the layer at `index` is the first that has the point.
pub spec fn is_topmost(regions: [Region], index: Int, point: Point) -> Bool {
  0 <= index < regions.size
    and regions[index].has(point)
    and not is_covered(point, regions[..index])
}

spec fn Shade.describes(self, region: Region, above: [Region]) -> Bool {
  region.has(@sample)
    and region.contains(@gaps)
    and @over_sample == count_having(above, @sample)
    and @over_all == count_containing(above, region)
    and every point: Point {
      if region.has(point) and not is_covered(point, above) {
        @over_sample == 0 and @gaps.has(point)
      }
    }
}

spec fn Hole.describes(self, above: [Region]) -> Bool {
  every point: Point {
    if @region.has(point) {
      is_covered(point, above) == (@gap is none or is_covered(point, @covers))
    }
  }
}

spec fn count_having(covers: [Region], point: Point) -> Int {
  claim result >= 0 and (result > 0) == is_covered(point, covers)

  covers.count(cover => cover.has(point))
}

spec fn count_containing(covers: [Region], region: Region) -> Int {
  claim result >= 0 and (result > 0) == any cover in covers { cover.contains(region) }

  covers.count(cover => cover.contains(region))
}

// Whether `more` covers everything just as `fewer` does with the extra region.
spec fn is_one_more(more: [Region], fewer: [Region], extra: Region) -> Bool {
  (every point: Point {
    count_having(more, point) == count_having(fewer, point) + Int(extra.has(point))
  })
    and (every point: Point {
      is_covered(point, more) == (is_covered(point, fewer) or extra.has(point))
    })
    and every region: Region {
      count_containing(more, region)
        == count_containing(fewer, region) + Int(extra.contains(region))
    }
}

proof fn inserting_adds_one(more: [Region], fewer: [Region], at: Int) {
  require 0 <= at < more.size, fewer == more.without(at)
  claim is_one_more(more, fewer, more[at])
}
