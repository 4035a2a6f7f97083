// Positions as points on a sphere, where the zero-hour line and the poles are like anywhere else.
import ./sky

// The radius of the sphere. One unit is about 0.0002 microarcseconds.
const scale = 1_000_000_000_000_000

type Coordinate = Int where -scale <= it <= scale
pub data Point { x: Coordinate, y: Coordinate, z: Coordinate }

pub type Arcseconds = Decimal(3)
pub type Radius = Arcseconds where 0 <= it <= 648_000, "must be from 0 to 648000 arcseconds"

// The length of a straight line through the sphere.
pub type Reach = Int where 1 <= it <= 2 * scale + rounding_allowance

// More than the trigonometry can be off by, so that targets exactly one radius apart are near.
const rounding_allowance = 10

pub fn point_of(position: sky.Position) -> Point {
  ra = sky.radians(position.ra)
  dec = sky.radians(position.dec.ticks())
  Point { x: scaled(dec.cos() * ra.cos()), y: scaled(dec.cos() * ra.sin()), z: scaled(dec.sin()) }
}

fn scaled(value: F64) -> Coordinate {
  (value * F64(scale)).round().to_int(-scale, scale) else panic("a sine is from -1 to 1")
}

pub fn reach_of(radius: Radius) -> Reach {
  2 * scaled((sky.radians(radius.units * (sky.arcsecond / 1000)) / 2.0).sin()) + rounding_allowance
}

fn square(length: Int) -> i128 { i128(length) * i128(length) }

pub fn squared_distance(a: Point, b: Point) -> i128 {
  square(a.x - b.x) + square(a.y - b.y) + square(a.z - b.z)
}

pub fn is_near(a: Point, b: Point, reach: Reach) -> Bool { squared_distance(a, b) <= square(reach) }

// The angle between two points, in arcseconds.
pub fn separation(a: Point, b: Point) -> F64 {
  opposite = Point { x: -b.x, y: -b.y, z: -b.z }
  half = F64(squared_distance(a, b)).sqrt().atan2(F64(squared_distance(a, opposite)).sqrt())
  2.0 * half.to_degrees() * 3600.0
}

// Space is cut into cubes that are two reaches wide, so a point's neighbors are in eight of them.
pub data Cube { x: Int, y: Int, z: Int }

pub fn cube_of(point: Point, reach: Reach) -> Cube {
  Cube { x: slab(point.x, reach), y: slab(point.y, reach), z: slab(point.z, reach) }
}

fn slab(coordinate: Int, reach: Reach) -> Int { coordinate.floor_div(2 * reach) }

pub fn cubes_around(point: Point, reach: Reach) -> [Cube; 8] {
  x = slab(point.x - reach, reach)
  y = slab(point.y - reach, reach)
  z = slab(point.z - reach, reach)
  [
    Cube { x, y, z },
    Cube { x, y, z: z + 1 },
    Cube { x, y: y + 1, z },
    Cube { x, y: y + 1, z: z + 1 },
    Cube { x: x + 1, y, z },
    Cube { x: x + 1, y, z: z + 1 },
    Cube { x: x + 1, y: y + 1, z },
    Cube { x: x + 1, y: y + 1, z: z + 1 },
  ]
}

pub proof fn neighbors_are_in_the_cubes_around(a: Point, b: Point, reach: Reach) {
  claim if is_near(a, b, reach) { cubes_around(a, reach).has(cube_of(b, reach)) }

  if is_near(a, b, reach) {
    in_one_of_two_slabs(a.x, b.x, reach)
    in_one_of_two_slabs(a.y, b.y, reach)
    in_one_of_two_slabs(a.z, b.z, reach)
  }
}

proof fn in_one_of_two_slabs(a: Coordinate, b: Coordinate, reach: Reach) {
  require square(a - b) <= square(reach)

  claim 0 <= slab(b, reach) - slab(a - reach, reach) <= 1

  prove a - reach <= b <= a + reach
}
