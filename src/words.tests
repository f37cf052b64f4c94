test "case, accents, order, plurals and fillers don't matter" {
  expect of(each("Café table", "the CAFE tables", "Table (café)", "cafe-table"))
    == ["cafe", "table"]
  expect of("Mum’s set of knives") == of("mums knife")
}

test "a plural meets its singular" {
  (one, many) = each(
    ("glass", "glasses"),
    ("box", "boxes"),
    ("battery", "batteries"),
    ("hoodie", "hoodies"),
    ("tie", "ties"),
    ("vase", "vases"),
    ("tv", "TVs"),
    ("sofa", "couches"),
  )
  expect of(one) == of(many)
}

test "any name has a word" (name: Text) { expect not of(name).is_empty() }

expect of("The set") == ["the set"] and of("冷蔵庫") == ["冷蔵庫"]

fn are_close(a: Str, b: Str) -> Bool { spellings(a).any(spelling => spellings(b).has(spelling)) }

test "a slip in a long word is forgiven" {
  expect are_close("mattress", each("matress", "mattrass", "mattrses"))
  expect not are_close("jacket", "racket") and not are_close("coat", "cot")
  expect not are_close("ue55123", "ue55124")
}

// One has words, one only fillers, and one no letters at all.
const plain_names: List<Text> = ["Boss's old TVs", "The set", "? ❤"]

fn chars_where(is_wanted: fn(Char) -> Bool) -> List<Char> {
  var found = List<Char>()
  for code in 0..0xe1000 {
    if Char.of(u32(code)) is some(char) and is_wanted(char) { found.push(char) }
  }

  found
}

// Returns the name with this put in, if there's anywhere that it changes the words.
fn changed_by_adding(name: Str, added: Char) -> Text? {
  for at in unicode.char_indices(name).map(((at, _)) => at) + [name.size] {
    changed = "{name[..at]}{added}{name[at..]}"
    if of(changed) != of(name) { return changed }
  }

  none
}

test "no invisible character, accent or ™ matters, anywhere in a name" {
  set_time_limit(120s)

  // The unassigned codes are left out, which are most of the invisible ones.
  unseen = chars_where(
    char => (unicode.is_default_ignorable(char) and unicode.category(char) is not :unassigned)
      or char is '\u{300}'..='\u{344}' | '\u{fff9}' | '\u{1}' | '™' | '℠'
  )
  for name in plain_names {
    expect unseen.filter_map(char => changed_by_adding(name, char)) == []
  }
}

test "no letter's case matters" {
  set_time_limit(120s)
  cased = chars_where(char => unicode.upper_char(char) != char).map(char => "x{char}x")
  expect cased.filter(name => of(name) != of(unicode.upper(name))) == []
}

type Letter = Int where 0 <= it < 10

// Each is the same letter, written in other ways.
const ways_to_write: List<Text> = [
  "oOøØóǿ",
  "lLłŁľ",
  "dDđĐď",
  "sSśŠ",
  "eEéÈ",
  "iIıİï",
  "nNñ",
  "mM𝐌",
  "'’",
  " \u{a0}",
]

test "names that differ only in what doesn't matter have the same words" (
  letters: List<(Letter, u8, Bool)>,
) {
  var plain = "", other = ""
  for (letter, way, is_marked) in letters {
    ways = ways_to_write[letter].char_list()
    plain.push_char(ways[0])
    other.push_char(ways[way % ways.size])
    if is_marked { other.add(["\u{200e}", "\u{ad}", "™"][way % 3]) }
  }

  expect of(other) == of(plain)
}
