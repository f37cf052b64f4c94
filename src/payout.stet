// What the insurer pays.
import ./money { Cents }

pub data Payout { deductible: Cents, payable_now: Cents }

// The deductible comes off once, and what the limits cut off counts toward it.
pub fn payment(before_limits: Cents, allowed: Cents, deductible: Cents) -> Cents {
  max(min(allowed, before_limits - deductible), 0)
}
