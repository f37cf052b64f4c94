// Reduces an item's name to the words that say what it is, however a relative happened to put it.
import unicode

const fillers: List<Text> = [
  "a", "an", "and", "the", "of", "for", "with", "my", "our", "set", "pair",
]

// Each word on the right stands for the one on the left.
const synonyms: List<(Text, List<Text>)> = [
  ("sofa", ["couch", "settee"]),
  ("tv", ["television", "telly"]),
  ("fridge", ["refrigerator"]),
  ("bike", ["bicycle"]),
  ("vacuum", ["hoover"]),
  ("computer", ["pc"]),
  ("phone", ["cellphone", "smartphone"]),
  ("sweater", ["jumper", "pullover"]),
  ("glass", ["spectacle", "eyeglass"]),
  ("photo", ["photograph"]),
  ("curtain", ["drape"]),
  ("mouse", ["mice"]),
]

// The endings of a plural and of its singular, which also suit a word such as "bookshelves".
const irregular_endings: List<(Text, Text)> = [
  ("men", "man"),
  ("children", "child"),
  ("people", "person"),
  ("feet", "foot"),
  ("teeth", "tooth"),
  ("geese", "goose"),
  ("cacti", "cactus"),
  ("heroes", "hero"),
  ("atoes", "ato"),
  ("knives", "knife"),
  ("wives", "wife"),
  ("alves", "alf"),
  ("elves", "elf"),
  ("leaves", "leaf"),
  ("loaves", "loaf"),
  ("scarves", "scarf"),
  ("wolves", "wolf"),
]

fn usual_word(word: Str) -> Text {
  for (usual, others) in synonyms {
    if others.has(word) { return usual }
  }

  word
}

// These go before a name is decomposed, which would spell ™ out in letters.
fn is_ignored(char: Char) -> Bool {
  unicode.is_default_ignorable(char)
    or (unicode.category(char) is :format | :control and not char.is_space())
    or char is '™' | '℠'
}

// Unicode's own rules leave these as they are.
table plain_char(char: Char) -> Char {
  'ø'  => 'o'
  'ł'  => 'l'
  'đ'  => 'd'
  'ı'  => 'i'
  '’'  => '\''
  else => char
}

// Returns the name in lower case, with no accents and nothing that's ignored.
fn plain_text(name: Str) -> Text {
  var seen = "", plain = ""
  for char in name.chars {
    if not is_ignored(char) { seen.push_char(char) }
  }

  for char in unicode.fold_full(unicode.nfkd(seen)).chars {
    is_accent = char is '\u{300}'..='\u{36f}'
    if not is_accent { plain.push_char(plain_char(char)) }
  }

  plain
}

// The words are sorted, and each is there once. A name with no other words is its own word.
pub fn of(name: Str) -> List<Text> {
  plain = plain_text(name)
  var bare = ""

  // "Boss's" is read as "boss", since "bosss" wouldn't lose its last s as "mums" does.
  for char in plain.replace("s's", "s").chars {
    if char == '\'' { continue }
    bare.push_char(if unicode.is_punctuation_or_symbol(char) { ' ' } else { char })
  }

  typed = unicode.words(bare).map(word => singular(word))
  if typed.is_empty() { return [unicode.words(plain).join(" ")] }
  var words = typed.filter(word => not fillers.has(word)).map(word => usual_word(word))
  if words.is_empty() { return [typed.join(" ")] }
  words.sort()
  words.dedup()
  words
}

// This needn't be a real word, as long as a singular and its plural give the same one. Where the
// ending leaves that in doubt, `readings` makes up for it.
fn singular(word: Str) -> Text {
  // A final s is set aside, since "men's" has lost its apostrophe by now.
  stem = word.trim_suffix("s")
  for (many, one) in irregular_endings {
    if stem.strip_suffix(many.trim_suffix("s")) is some(start) {
      return regular_singular(start + one)
    }
  }

  regular_singular(word)
}

fn regular_singular(word: Str) -> Text {
  if word.size <= 2 or word.ends_with("ss") { return word }
  if ["sses", "xes", "ches", "shes"].any(ending => word.ends_with(ending)) {
    return word.trim_suffix("es")
  }

  stem = word.trim_suffix("s")
  if stem.strip_suffix("ie") is some(start) { start + "y" } else { stem }
}

// Returns a word from `of`, and the other words that may have been meant by it.
fn readings(word: Str) -> List<Text> {
  var found: List<Text> = [word]

  // A misspelled synonym isn't replaced, so it resembles the synonym and not the usual word.
  for (usual, others) in synonyms {
    if usual == word { found.extend(others) }
  }

  // "Lenses" ends as "vases" does, and "axes" as "boxes" does, so they're read both ways.
  if ["se", "xe", "che", "she"].any(ending => word.ends_with(ending)) {
    found.push(singular(word.trim_suffix("e")))
  }

  // These put back what `singular` may have taken, for a slip to be compared with.
  if is_long(word) {
    if word.strip_suffix("y") is some(start) { found.push(start + "ie") }
    if ["ss", "x", "ch", "sh"].any(ending => word.ends_with(ending)) { found.push(word + "e") }
  }

  for (many, one) in irregular_endings {
    if word.strip_suffix(one) is some(start) and is_long(start + many.trim_suffix("es")) {
      found.push(start + many.trim_suffix("s"))
    }
  }

  found
}

// Returns the ways to spell a word from `of`. Two words that have one in common are the same, or
// are about a slip of the finger apart.
pub fn spellings(word: Str) -> List<Text> {
  var found = List<Text>()
  for reading in readings(word) {
    _ = found.push_unique(reading)

    // A slip can leave what looks like a plural, as in "mattres". It takes an s to make one that's
    // irregular, or "comment" would meet "command" by way of "commen".
    for shorter in without_a_letter(reading) {
      _ = found.push_unique(shorter)
      _ = found.push_unique(
        if shorter.ends_with("s") { singular(shorter) } else { regular_singular(shorter) }
      )
    }
  }

  found
}

// Short words and model numbers have to match exactly, since one letter there makes another thing.
fn is_long(word: Str) -> Bool {
  6 <= word.size <= 30 and word.bytes.all(byte => byte.is_letter())
}

// Returns what's left of a long word without each letter but the first.
fn without_a_letter(word: Str) -> List<Text> {
  if not is_long(word) { return [] }
  List.filled_by(word.size - 1, at => word[..at + 1] + word[at + 2..])
}
