// Amounts of money and percentages, as people type and read them.

pub type Hundredths = Decimal(2)

// A price or a limit that someone has entered.
pub type Amount = Hundredths where 0 <= it <= 999_999_999.99
pub type Percent = Hundredths where 0 <= it <= 100

// An amount that's worked out. It's wide enough that no list's total can overflow.
pub type Cents = i128

pub fn cents(amount: Amount) -> Cents { Cents(amount.units) }

// Reads an amount such as 1200, 1,200.5 or $1,200.50. A comma has to set off thousands, so that
// 12,50 is refused and not taken for 1250.
pub fn read_amount(typed: Str) -> Amount? {
  number =
    typed.strip_prefix("$") else typed.strip_prefix("£") else typed.strip_prefix("€") else typed
  (whole, fraction) = number.trim().cut('.')
  groups = whole.split(',').list()
  if groups.size > 1 {
    is_grouped = 1 <= groups[0].size <= 3 and groups[1..].all(group => group.size == 3)
    if not is_grouped or groups[0].starts_with("0") { return none }
  }

  Amount.of(try from_digits(groups.join(""), fraction else ""))
}

// Reads a percentage such as 10, 12.5 or 12.5%.
pub fn read_percent(typed: Str) -> Percent? {
  Percent.of(try read_hundredths(typed.trim_suffix("%").trim()))
}

// Reads a number with no sign, and at most two decimal places.
pub fn read_hundredths(typed: Str) -> Hundredths? {
  (whole, fraction) = typed.cut('.')
  from_digits(whole, fraction else "")
}

fn from_digits(whole: Str, fraction: Str) -> Hundredths? {
  if fraction.size > 2 or (whole.is_empty() and fraction.is_empty()) { return none }
  units = try (whole + fraction.pad_end(2, '0')).parse_digits(10)
  Hundredths.units(try Int.of(units))
}

// Writes an amount as 1234.50, for a spreadsheet.
pub fn plain(amount: Cents) -> Text {
  sign = if amount < 0 { "-" } else { "" }
  digits = "{amount}".trim_prefix("-").pad_start(3, '0')
  "{sign}{digits[..digits.size - 2]}.{digits[digits.size - 2..]}"
}

// Writes an amount as 1,234.50.
pub fn show(amount: Cents) -> Text { plain(amount).with_commas() }

pub fn show_amount(amount: Amount) -> Text { show(cents(amount)) }

pub fn show_percent(percent: Percent) -> Text { "{percent.text().without_trailing_zeros()}%" }
