// A tolerance as it's written: in tenths of a hertz, or as a percentage of the tone.
must not panic

import ./tones { Tolerance }

const whole = 10_000

// In hundredths of a percent.
pub type Share = Int where 0 <= it <= whole

pub type Allowance = tenths(Tolerance) | share(Share)

// Each message follows the name of what was wrong.
pub table Mistake | message: LogLine {
  malformed       | "has to be an integer, or a percentage such as 1.25%"
  negative        | "must be at least 0"
  out_of_range    | "is out of range"
}

pub fn Allowance.for_tone(self, tone: u16) -> Tolerance {
  // A reading is taken just when its exact distance is allowed, so a share is never rounded up.
  claim every distance: Int {
    (distance <= result) == match self {
      :tenths(most) => distance <= most
      :share(hundredths) => 100 * 100 * distance <= hundredths * tone
    }
  }

  match self {
    :tenths(tolerance) => tolerance
    :share(hundredths) => hundredths * tone / whole
  }
}

pub fn parse(text: [u8]) -> Allowance {
  claim if succeeds and result is :tenths(tenths) { parsed_int(text) == Int(tenths) }

  if text.strip_suffix("%") is some(number) { return :share(parse_share(number)) }

  tenths = text.to_int() else {
    digits = text.strip_prefix("+") else text.strip_prefix("-") else text
    fail if digits.parse_size_clamped() is none { Mistake.malformed } else { Mistake.out_of_range }
  }

  :tenths(Tolerance.of(tenths) else fail Mistake.negative)
}

fn parse_share(number: [u8]) -> Share {
  (before_point, after_point) = number.cut('.')
  percent = before_point.parse_size_clamped() else fail Mistake.malformed
  hundredths = if after_point is some(digits) { parse_fraction(digits) } else { 0 }
  Share.of(100 * percent + hundredths) else fail Mistake.out_of_range
}

// Returns hundredths.
fn parse_fraction(digits: [u8]) -> u8 {
  match digits {
    [first] if first.is_digit() => 10 * (first - '0')
    [first, second] if first.is_digit() and second.is_digit() => 10 * (first - '0') + (second - '0')
    else => fail Mistake.malformed
  }
}
