// Reduces an item's name to the words that say what it is, however a relative happened to put it.
import unicode

const fillers: List<Text> = [
  "a", "an", "and", "the", "of", "for", "with", "my", "our", "set", "pair",
]

table usual_word(word: Str) -> Str? {
  "couch" or "settee"         => "sofa"
  "television" or "telly"     => "tv"
  "refrigerator"              => "fridge"
  "bicycle"                   => "bike"
  "hoover"                    => "vacuum"
  "pc"                        => "computer"
  "cellphone" or "smartphone" => "phone"
  "jumper" or "pullover"      => "sweater"
  "spectacle" or "eyeglass"   => "glass"
  "photograph"                => "photo"
  "drape"                     => "curtain"
  "knive"                     => "knife"
  "shelve"                    => "shelf"
  "scarve"                    => "scarf"
  else                        => none
}

// The words are sorted, and each is there once. A name with no other words is its own word.
pub fn of(name: Str) -> List<Text> {
  var bare = ""
  for char in unicode.nfkd(unicode.fold_full(name)).chars {
    is_accent = char is '\u{300}'..='\u{36f}'
    if is_accent or char is '\'' | '’' { continue }
    bare.push_char(if unicode.is_punctuation_or_symbol(char) { ' ' } else { char })
  }

  var words = List<Text>()
  for typed in unicode.words(bare) {
    word = singular(typed)
    if not fillers.has(word) { words.push(usual_word(word) else word) }
  }

  if words.is_empty() { return [unicode.name_key(name)] }
  words.sort()
  words.dedup()
  words
}

// This needn't be a real word, as long as a singular and its plural give the same one.
fn singular(word: Str) -> Text {
  if word.size <= 2 or word.ends_with("ss") { return word }
  if ["sses", "xes", "ches", "shes"].any(ending => word.ends_with(ending)) {
    return word.trim_suffix("es")
  }

  stem = word.trim_suffix("s")
  if stem.strip_suffix("ie") is some(start) { start + "y" } else { stem }
}

// Returns a word, and what's left of it without each letter but the first. Two words that have one
// of these in common are about a slip of the finger apart. Short words and model numbers have to
// match exactly, since one letter there makes another thing.
pub fn spellings(word: Str) -> List<Text> {
  var found: List<Text> = [word]
  if 6 <= word.size <= 30 and word.bytes.all(byte => byte.is_letter()) {
    for at in 1..word.size { _ = found.push_unique(word[..at] + word[at + 1..]) }
  }

  found
}
