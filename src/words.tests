test "case, accents, order, plurals and fillers don't matter" {
  expect of(each("Café table", "the CAFE tables", "Table (café)", "cafe-table"))
    == ["cafe", "table"]
  expect of("Mum’s set of knives") == of("mums knife")
}

test "a plural meets its singular" {
  (one, many) = each(
    ("glass", "glasses"),
    ("box", "boxes"),
    ("battery", "batteries"),
    ("hoodie", "hoodies"),
    ("tie", "ties"),
    ("vase", "vases"),
    ("tv", "TVs"),
    ("sofa", "couches"),
  )
  expect of(one) == of(many)
}

test "any name has a word" (name: Text) { expect not of(name).is_empty() }

expect of("The set") == ["the set"] and of("冷蔵庫") == ["冷蔵庫"]

fn are_close(a: Str, b: Str) -> Bool { spellings(a).any(spelling => spellings(b).has(spelling)) }

test "a slip in a long word is forgiven" {
  expect are_close("mattress", each("matress", "mattrass", "mattrses"))
  expect not are_close("jacket", "racket") and not are_close("coat", "cot")
  expect not are_close("ue55123", "ue55124")
}
