// Positions on the sky, as exact whole numbers, and the form in which they're printed.

// Angles are counted in ticks. Twelve decimal places of any unit are a whole number of them.
pub const arcsecond = 1_000_000_000_000
pub const degree = 3600 * arcsecond
pub const hour = 15 * degree
pub const full_circle = 360 * degree

pub type RightAscension = Int where 0 <= it < full_circle
pub type FromEquator = Int where 0 <= it <= 90 * degree

// The sign is kept apart from the size, so that it survives when the size is or rounds to zero.
pub data Declination { is_south: Bool, size: FromEquator }

pub data Position { ra: RightAscension, dec: Declination }

pub fn Declination.ticks(self) -> Int {
  if @is_south { -@size } else { @size }
}

pub fn radians(ticks: Int) -> F64 { (F64(ticks) / F64(degree)).to_radians() }

// Returns the nearest whole number of steps. A half rounds up.
fn rounded(ticks: Int, step: Int) -> Int { (ticks + step / 2) / step }

// The right ascension as it's printed, in thousandths of a second of time.
pub fn printed_ra(ra: RightAscension) -> Int { rounded(ra, ra_step) % (full_circle / ra_step) }

// A position, to the last digit that the report and the CSV each print.
pub data Printed { is_south: Bool, clock: (Int, Int), decimal: (Int, Int) }

pub fn Position.printed(self) -> Printed {
  Printed {
    is_south: @dec.is_south,
    clock: (printed_ra(@ra), rounded(@dec.size, dec_step)),
    decimal: (decimal_ra(@ra), rounded(@dec.size, decimal_step)),
  }
}

// Taking one such position for the other moves it by less than the CSV's last digit.
pub proof fn printed_alike_is_one_place(a: Position, b: Position) {
  require a.printed() == b.printed()

  spec last_digit = degree / 10_000_000
  spec apart = (a.ra - b.ra).abs()
  claim apart < last_digit or full_circle - apart < last_digit
  claim a.dec.is_south == b.dec.is_south and (a.dec.size - b.dec.size).abs() < last_digit
}

fn decimal_ra(ra: RightAscension) -> Int {
  rounded(ra, decimal_step) % (full_circle / decimal_step)
}

fn digit(value: Int) -> u8 { '0' + u8(value % 10) }

// Appends a number of seconds as 12:34:56.
fn add_clock(edit text: Text, seconds: Int) {
  text.push(digit(seconds / 36_000))
  text.push(digit(seconds / 3600))
  text.push(':')
  text.push(digit(seconds % 3600 / 600))
  text.push(digit(seconds / 60))
  text.push(':')
  text.push(digit(seconds % 60 / 10))
  text.push(digit(seconds))
}

// Prints hours, as 05:34:31.940. The whole angle is rounded before it's split, so a carry reaches
// the minutes and the hours.
pub fn ra_text(ra: RightAscension) -> Text {
  claim has_shape(result, 0, "00:00:00.000")
  claim two_digits(result, 0) < 24 and two_digits(result, 3) < 60 and two_digits(result, 6) < 60
  claim is_nearest(hours_shown(result), ra, 15 * arcsecond / 1000)
    or is_nearest(hours_shown(result) + full_circle, ra, 15 * arcsecond / 1000)

  thousandths = printed_ra(ra)
  var text = ""
  add_clock(edit text, thousandths / 1000)
  text.push('.')
  text.push(digit(thousandths / 100))
  text.push(digit(thousandths / 10))
  text.push(digit(thousandths))
  text
}

// Prints degrees, as +22:00:52.20.
pub fn dec_text(dec: Declination) -> Text {
  claim has_shape(result, 1, "00:00:00.00")
  claim result[0] == if dec.is_south { '-' } else { '+' }
  claim two_digits(result, 4) < 60 and two_digits(result, 7) < 60
  claim is_nearest(degrees_shown(result), dec.size, arcsecond / 100)

  hundredths = rounded(dec.size, dec_step)
  var text = ""
  text.push(if dec.is_south { '-' } else { '+' })
  add_clock(edit text, hundredths / 100)
  text.push('.')
  text.push(digit(hundredths / 10))
  text.push(digit(hundredths))
  text
}

// Prints decimal degrees, as 83.6330833.
pub fn ra_decimal(ra: RightAscension) -> Text {
  claim is_decimal(result) and decimal_shown(result) < 360 * degree
  claim is_nearest(decimal_shown(result), ra, degree / 10_000_000)
    or is_nearest(decimal_shown(result) + full_circle, ra, degree / 10_000_000)

  decimal_text(decimal_ra(ra))
}

pub fn dec_decimal(dec: Declination) -> Text {
  claim (result[0] == '-') == dec.is_south
  spec size = if dec.is_south { result.bytes[1..] } else { result.bytes }
  claim is_decimal(size) and decimal_shown(size) <= 90 * degree
  claim is_nearest(decimal_shown(size), dec.size, degree / 10_000_000)

  (if dec.is_south { "-" } else { "" }) + decimal_text(rounded(dec.size, decimal_step))
}

fn decimal_text(steps: Size) -> Text {
  claim is_decimal(result) and decimal_shown(result) == steps * decimal_step

  proof number_reads_back(steps % 10_000_000, 7)
  "{steps / 10_000_000}.{(steps % 10_000_000).zero_pad(7)}"
}

// What the last printed digit is worth.
const ra_step = hour / 3600 / 1000
const dec_step = arcsecond / 100
const decimal_step = degree / 10_000_000

// The rest is how a person reads the printed text, for the claims above.

// Whether the text from `start` on is the pattern, with any digit in place of each 0.
spec fn has_shape(text: Str, start: Size, pattern: Str) -> Bool {
  text.size == start + pattern.size and every at in 0..pattern.size {
    if pattern[at] == '0' { text[start + at].is_digit() } else { text[start + at] == pattern[at] }
  }
}

spec fn digit_at(text: Str, at: Int) -> Int { Int(text.get(at) else '0') - Int('0') }

spec fn two_digits(text: Str, at: Int) -> Int { 10 * digit_at(text, at) + digit_at(text, at + 1) }

spec fn seconds_shown(text: Str, at: Int) -> Int {
  3600 * two_digits(text, at) + 60 * two_digits(text, at + 3) + two_digits(text, at + 6)
}

spec fn hours_shown(text: Str) -> Int {
  thousandths = 1000 * seconds_shown(text, 0) + 10 * two_digits(text, 9) + digit_at(text, 11)
  thousandths * 15 * arcsecond / 1000
}

spec fn degrees_shown(text: Str) -> Int {
  (100 * seconds_shown(text, 1) + two_digits(text, 10)) * arcsecond / 100
}

// Whether it's digits, a point and seven more digits.
spec fn is_decimal(text: [u8]) -> Bool {
  text.size > 8 and every at, byte in text {
    if at == text.size - 8 { byte == '.' } else { byte.is_digit() }
  }
}

spec fn decimal_shown(text: [u8]) -> Int {
  point = text.size - 8
  if point < 0 { return 0 }
  value_of_digits(text[..point], 10) * degree
    + value_of_digits(text[point + 1..], 10) * (degree / 10_000_000)
}

spec fn is_nearest(shown: Int, exact: Int, step: Int) -> Bool {
  -step <= 2 * (shown - exact) <= step
}
