// The angles are in arcseconds.
fn at(ra: Int, dec: Int) -> Point {
  point_of(sky.Position {
    ra: (ra * sky.arcsecond).floor_mod(sky.full_circle),
    dec: sky.Declination { is_south: dec < 0, size: dec.abs() * sky.arcsecond },
  })
}

const pole = 90 * 3600

fn shown(a: Point, b: Point) -> Text { separation(a, b).to_fixed(3) }

test shown {
  at(-5, 0), at(5, 0)                     => "10.000"
  at(0, -3), at(4, 0)                     => "5.000"
  at(0, 60 * 3600), at(20, 60 * 3600)     => "10.000"
  at(0, pole - 5), at(2 * pole, pole - 5) => "10.000"
  at(0, -pole), at(12_345, -pole)         => "0.000"
  at(0, 0), at(2 * pole, 0)               => "648000.000"
}

type Ra = Int where 0 <= it < 4 * pole
type Dec = Int where -pole <= it <= pole - 3600
type Gap = Int where 1 <= it <= 3600

test "exactly one radius is near, and a milliarcsecond more isn't" (ra: Ra, dec: Dec, gap: Gap) {
  for (a, b) in [(at(ra, dec), at(ra, dec + gap)), (at(ra, 0), at(ra + gap, 0))] {
    expect is_near(a, b, reach_of(Arcseconds.units(1000 * gap)))
    expect not is_near(a, b, reach_of(Arcseconds.units(1000 * gap - 1)))
  }
}
