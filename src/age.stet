// How old a thing was at the time of the fire.
import ./money

pub type Months = Int where 0 <= it <= 12_000

// Reads an age such as 3, 2.5, 3 years, 18m or 2y 6m. A bare number is in years, and a fraction of
// a year is rounded to the nearest month.
pub fn read(typed: Str) -> Months? {
  short = typed.lower_ascii()
    .replace("years", "y")
    .replace("year", "y")
    .replace("months", "m")
    .replace("month", "m")
  (before, after) = short.cut('y')
  if after is some(rest) {
    months = if rest.is_blank() { 0 } else { try read_months(rest) }
    return Months.of(try read_years(before) + months)
  }

  read_months(short) else read_years(short)
}

fn read_years(typed: Str) -> Months? {
  years = try money.read_hundredths(typed.trim())
  Months.of(try years.units.mul_div(12, 100, :half_up))
}

fn read_months(typed: Str) -> Months? {
  digits = try typed.trim().strip_suffix("m")
  Months.of(try digits.trim().parse_digits(10))
}

pub fn show(age: Months) -> Text {
  match (age / 12, age % 12) {
    (0, months) => "{months}m"
    (years, 0) => "{years}y"
    (years, months) => "{years}y {months}m"
  }
}
