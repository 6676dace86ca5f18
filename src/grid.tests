// A small world of 64 points, where a model can try every one.
import ./region { Point, Region }

type Coordinate = Int where 0 <= it <= 3

// Most regions span an axis or two, as most rules do.
pub type Side = whole | between(Coordinate, Coordinate)
pub data Shape { x: Side, y: Side, z: Side }

fn Side.ends(self) -> (Int, Int) {
  if self is :between(a, b) { (min(a, b), max(a, b)) } else { (0, 3) }
}

pub fn Shape.region(self) -> Region {
  (x, y, z) = (@x.ends(), @y.ends(), @z.ends())
  Region { low: [x.0, y.0, z.0], high: [x.1, y.1, z.1] }
}

pub fn Shape.points(self) -> List<Point> {
  (xs, ys, zs) = (@x.ends(), @y.ends(), @z.ends())
  var points = List<Point>()
  for x in xs.0..=xs.1 {
    for y in ys.0..=ys.1 {
      for z in zs.0..=zs.1 { points.push([x, y, z]) }
    }
  }

  points
}
