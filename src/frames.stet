// Converts a position to J2000 from the frame that it was written in.
import ./sky { Position }

pub table Frame | label: Str {
  j2000         | "J2000"
  b1950         | "B1950"
  galactic      | "galactic"
}

// The frame that a word names, in capitals or not.
pub fn named(word: Str) -> Frame? {
  if word.size > "galactic".size { return none }
  match word.lower_ascii() {
    "j2000" | "j2000.0" | "2000" | "2000.0" | "fk5" | "icrs" => :j2000
    "b1950" | "b1950.0" | "1950" | "1950.0" | "fk4" => :b1950
    "galactic" => :galactic
    else => none
  }
}

// A galactic position has its longitude as `ra`, and its latitude as `dec`.
pub fn to_j2000(position: Position, frame: Frame) -> Position {
  claim if frame == :j2000 { result == position }

  match frame {
    :j2000 => position
    :b1950 => from_b1950(position)
    :galactic => from_galactic(position)
  }
}

data Vector { x: F64, y: F64, z: F64 }

// The part of aberration that B1950 catalogs leave in their positions.
const e_terms = Vector { x: -1.62557e-6, y: -0.31919e-6, z: -0.13843e-6 }

const b1950_to_j2000 = [
  Vector { x: 0.9999256795, y: -0.0111814832, z: -0.0048590038 },
  Vector { x: 0.0111814832, y: 0.9999374849, z: -0.0000271626 },
  Vector { x: 0.0048590038, y: -0.0000271703, z: 0.9999881946 },
]

fn from_b1950(position: Position) -> Position {
  seen = unit_vector(sky.radians(position.ra), sky.radians(position.dec.ticks()))
  mean = Vector { x: seen.x - e_terms.x, y: seen.y - e_terms.y, z: seen.z - e_terms.z }
  x = dot(b1950_to_j2000[0], mean)
  y = dot(b1950_to_j2000[1], mean)
  z = dot(b1950_to_j2000[2], mean)
  position_at(y.atan2(x), z.atan2(x.hypot(y)))
}

// The galactic north pole in J2000, and the longitude of the north celestial pole, in degrees.
const pole_ra = 192.85948
const pole_dec = 27.12825
const north_longitude = 122.93192

fn from_galactic(position: Position) -> Position {
  // Seen from the galactic pole, this has x to the north, y to the east and z overhead.
  bearing = north_longitude.to_radians() - sky.radians(position.ra)
  local = unit_vector(bearing, sky.radians(position.dec.ticks()))
  tilt = pole_dec.to_radians()
  outward = local.z * tilt.cos() - local.x * tilt.sin()
  north = local.z * tilt.sin() + local.x * tilt.cos()
  position_at(pole_ra.to_radians() + local.y.atan2(outward), north.atan2(outward.hypot(local.y)))
}

fn unit_vector(longitude: F64, latitude: F64) -> Vector {
  Vector {
    x: latitude.cos() * longitude.cos(),
    y: latitude.cos() * longitude.sin(),
    z: latitude.sin(),
  }
}

fn dot(a: Vector, b: Vector) -> F64 { a.x * b.x + a.y * b.y + a.z * b.z }

// The angles are in radians. They come from atan2, since asin loses its precision near a pole.
fn position_at(ra: F64, dec: F64) -> Position {
  size = sky.FromEquator.of(ticks(dec.abs())) else panic("no direction is beyond a pole")
  Position {
    ra: ticks(ra).floor_mod(sky.full_circle),
    dec: sky.Declination { is_south: dec < 0.0, size },
  }
}

fn ticks(radians: F64) -> Int {
  (radians.to_degrees() * F64(sky.degree)).round().to_int() else panic("it's under two turns")
}
