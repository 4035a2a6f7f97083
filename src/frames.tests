import ./space

// The angles are in degrees.
fn at(ra: F64, dec: F64) -> Position { position_at(ra.to_radians(), dec.to_radians()) }

fn shown(frame: Frame, ra: F64, dec: F64) -> Text {
  position = to_j2000(at(ra, dec), frame)
  "{sky.ra_decimal(position.ra)} {sky.dec_decimal(position.dec)}"
}

test shown {
  :j2000, 359.9, -0.5          => "359.9000000 -0.5000000"
  :b1950, 359.9, -0.5          => "0.5406806 -0.2215875"
  :b1950, 83.2, -5.42          => "83.8144092 -5.3885076"
  :b1950, 0.0, 90.0            => "180.3164170 89.7216872"
  :b1950, 123.0, 90.0          => "180.3164170 89.7216872"
  :galactic, 359.9442, -0.0462 => "266.4168409 -29.0078725"
  :galactic, 15.05, -0.67      => "275.1044286 -16.1760578"
  :galactic, 0.0, 90.0         => "192.8594800 27.1282500"
  :galactic, 0.0, -90.0        => "12.8594800 -27.1282500"
}

expect shown(:galactic, 122.93192, 27.12825).ends_with(" 90.0000000")
expect shown(:galactic, 302.93192, -27.12825).ends_with(" -90.0000000")

// The rest goes the other way, by matrices of its own. The galactic one is Hipparcos's.

const j2000_to_galactic = [
  Vector { x: -0.0548755604, y: -0.8734370902, z: -0.4838350155 },
  Vector { x: 0.4941094279, y: -0.4448296300, z: 0.7469822445 },
  Vector { x: -0.8676661490, y: -0.1980763734, z: 0.4559837762 },
]

const j2000_to_b1950 = [
  Vector { x: 0.99992568, y: 0.01118148, z: 0.00485900 },
  Vector { x: -0.01118148, y: 0.99993748, z: -0.00002717 },
  Vector { x: -0.00485900, y: -0.00002716, z: 0.99998819 },
]

fn written_in(frame: Frame, place: Position) -> Position {
  if frame == :j2000 { return place }
  direction = unit_vector(sky.radians(place.ra), sky.radians(place.dec.ticks()))
  (matrix, shift) = if frame == :b1950 { (j2000_to_b1950, 1e-6) } else { (j2000_to_galactic, 0.0) }
  x = dot(matrix[0], direction) - 1.626 * shift
  y = dot(matrix[1], direction) - 0.319 * shift
  z = dot(matrix[2], direction) - 0.138 * shift
  position_at(y.atan2(x), z.atan2(x.hypot(y)))
}

fn expect_same_in_each_frame(place: Position) {
  for frame in Frame.all {
    converted = to_j2000(written_in(frame, place), frame)
    expect space.separation(space.point_of(converted), space.point_of(place)) < 0.005
  }
}

test "any place comes out the same from each frame" (place: Position) {
  expect_same_in_each_frame(place)
}

test "so does a grid over the sky, with the poles and both sides of the zero-hour line" {
  for ra in 0..360 by 15 {
    for dec in -90..=90 by 15 {
      for nudge in [0.0, 1e-7, -1e-7, 1e-3] {
        expect_same_in_each_frame(at(F64(ra) + nudge, F64(dec) * (1.0 - nudge.abs())))
      }
    }
  }
}
