test ra_text {
  0                         => "00:00:00.000"
  187 * degree + degree / 2 => "12:30:00.000"
  ra_step / 2 - 1           => "00:00:00.000"
  ra_step / 2               => "00:00:00.001"
  hour / 60 - 1             => "00:01:00.000"
  13 * hour - 1             => "13:00:00.000"
  full_circle - ra_step     => "23:59:59.999"
  full_circle - 1           => "00:00:00.000"
}

fn north(size: FromEquator) -> Declination { Declination { is_south: false, size } }
fn south(size: FromEquator) -> Declination { Declination { is_south: true, size } }

test dec_text {
  north(0)                 => "+00:00:00.00"
  south(0)                 => "-00:00:00.00"
  south(1)                 => "-00:00:00.00"
  south(degree / 2)        => "-00:30:00.00"
  south(degree - 1)        => "-01:00:00.00"
  north(degree - dec_step) => "+00:59:59.99"
  north(90 * degree - 1)   => "+90:00:00.00"
}

test ra_decimal {
  hour            => "15.0000000"
  degree / 1000   => "0.0010000"
  full_circle - 1 => "0.0000000"
}

test dec_decimal {
  south(1)               => "-0.0000000"
  south(degree / 2)      => "-0.5000000"
  north(90 * degree - 1) => "90.0000000"
}
