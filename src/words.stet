// Reduces an item's name to the words that say what it is, however a relative happened to put it.
import unicode
import ./plurals

const fillers: List<Text> = [
  "a", "an", "and", "the", "of", "for", "with", "my", "our", "set", "pair",
]

// Each word on the right stands for the one on the left.
const synonyms: List<(Text, List<Text>)> = [
  ("sofa", ["couch", "settee"]),
  ("tv", ["television", "telly"]),
  ("fridge", ["refrigerator"]),
  ("bike", ["bicycle"]),
  ("vacuum", ["hoover"]),
  ("computer", ["pc"]),
  ("phone", ["cellphone", "smartphone"]),
  ("sweater", ["jumper", "pullover"]),
  ("glass", ["spectacle", "eyeglass"]),
  ("photo", ["photograph"]),
  ("curtain", ["drape"]),
]

fn usual_word(word: Str) -> Text {
  for (usual, others) in synonyms {
    if others.has(word) { return usual }
  }

  word
}

// These go before a name is decomposed, which would spell ™ out in letters.
fn is_ignored(char: Char) -> Bool {
  unicode.is_default_ignorable(char)
    or (unicode.category(char) is :format | :control and not char.is_space())
    or char is '™' | '℠'
}

// Unicode's own rules leave these as they are.
table plain_char(char: Char) -> Char {
  'ø'  => 'o'
  'ł'  => 'l'
  'đ'  => 'd'
  'ı'  => 'i'
  '’'  => '\''
  else => char
}

// Returns the name in lower case, with no accents and nothing that's ignored.
fn plain_text(name: Str) -> Text {
  var seen = "", plain = ""
  for char in name.chars {
    if not is_ignored(char) { seen.push_char(char) }
  }

  for char in unicode.fold_full(unicode.nfkd(seen)).chars {
    is_accent = char is '\u{300}'..='\u{36f}'
    if not is_accent { plain.push_char(plain_char(char)) }
  }

  plain
}

// The words are sorted, and each is there once. A name with no other words is its own word.
pub fn of(name: Str) -> List<Text> {
  plain = plain_text(name)
  var bare = ""

  // "Boss's" is read as "boss", since "bosss" wouldn't lose its last s as "mums" does.
  for char in plain.replace("s's", "s").chars {
    if char == '\'' { continue }
    bare.push_char(if unicode.is_punctuation_or_symbol(char) { ' ' } else { char })
  }

  typed = unicode.words(bare).map(word => plurals.singular(word))
  if typed.is_empty() { return [unicode.words(plain).join(" ")] }
  var words = typed.filter(word => not fillers.has(word)).map(word => usual_word(word))
  if words.is_empty() { return [typed.join(" ")] }
  words.sort()
  words.dedup()
  words
}

// Returns a word from `of`, and the other words that may have been meant by it.
fn readings(word: Str) -> List<Text> {
  var found: List<Text> = [word]

  // A misspelled synonym isn't replaced, so it resembles the synonym and not the usual word.
  for (usual, others) in synonyms {
    if usual == word { found.extend(others) }
  }

  if plurals.whole_word_plural(word) is some(many) { found.push(many) }
  if plurals.other_singular(word) is some(other) { found.push(other) }

  // These put back what `plurals.singular` may have taken, for a slip to be compared with.
  if is_long(word) and plurals.regular_stem(word) is some(stem) { found.push(stem) }
  if plurals.irregular_plural(word) is some(many) and is_long(many.trim_suffix("es")) {
    found.push(many.trim_suffix("s"))
  }

  found
}

// Returns the ways to spell a word from `of`. Two words that have one in common are the same, or
// are about a slip of the finger apart.
pub fn spellings(word: Str) -> List<Text> {
  var found = List<Text>()
  for reading in readings(word) {
    _ = found.push_unique(reading)

    // A slip can leave what looks like a plural, as in "mattres". It takes an s to make one that's
    // irregular, or "comment" would meet "command" by way of "commen".
    for shorter in without_a_letter(reading) {
      _ = found.push_unique(shorter)
      _ = found.push_unique(
        if shorter.ends_with("s") {
          plurals.singular_by_ending(shorter)
        } else {
          plurals.regular_singular(shorter)
        }
      )
    }
  }

  found
}

// Short words and model numbers have to match exactly, since one letter there makes another thing.
fn is_long(word: Str) -> Bool {
  6 <= word.size <= 30 and word.bytes.all(byte => byte.is_letter())
}

// Returns what's left of a long word without each letter but the first.
fn without_a_letter(word: Str) -> List<Text> {
  if not is_long(word) { return [] }
  List.filled_by(word.size - 1, at => word[..at + 1] + word[at + 2..])
}
