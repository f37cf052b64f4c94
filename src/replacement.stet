// Receipts for what has been replaced.
import json { Json }
import ./money { Amount }
import ./valuation { Quantity }

// `spent` is for all the `replaced` articles together.
pub data Receipt is Json { spent: Amount, replaced: Quantity, note: Text = "" }

pub fn count_replaced(receipt: Receipt?) -> Int { receipt?.replaced else 0 }
