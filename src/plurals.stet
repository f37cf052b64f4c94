// English plurals, as far as README.md says that they're known. Each word is in lower case.

// These also count at the end of a longer word, as in "snowmen".
const irregular_words: List<(Text, Text)> = [
  ("men", "man"),  // and so women
  ("children", "child"),
  ("people", "person"),
  ("feet", "foot"),
  ("teeth", "tooth"),
  ("geese", "goose"),
  ("cacti", "cactus"),
  ("heroes", "hero"),
  ("knives", "knife"),
  ("wives", "wife"),
  ("elves", "elf"),  // and so shelves
  ("leaves", "leaf"),
  ("loaves", "loaf"),
  ("scarves", "scarf"),
  ("wolves", "wolf"),
]

// Each of these endings stands for two more irregular words.
const shared_endings: List<(Text, Text)> = [
  ("atoes", "ato"),  // potatoes and tomatoes
  ("alves", "alf"),  // calves and halves
]

const irregular_endings: List<(Text, Text)> = irregular_words + shared_endings

// These count only by themselves, since "pumice" is no plural.
const whole_words: List<(Text, Text)> = [("mice", "mouse")]

// Whether the word is sure to be a singular whose plural adds "es". One that ends in a single s may
// be too, as "lens" is, but that can't be told from a plural such as "vases".
fn takes_es(word: Str) -> Bool {
  ["ss", "x", "ch", "sh"].any(ending => word.ends_with(ending))
}

// Returns the form that a word has in common with its plural. It needn't be a real word: "valve"
// and "valves" both give "valf". Where the ending leaves it in doubt, `other_singular` makes up for
// it.
pub fn singular(word: Str) -> Text {
  form = singular_by_ending(word)
  for (many, one) in whole_words {
    if form == many { return one }
  }

  form
}

// Goes by the ending alone, whether that's regular or not.
pub fn singular_by_ending(word: Str) -> Text {
  // A final s is set aside, since "men's" has lost its apostrophe by now.
  stem = word.trim_suffix("s")
  for (many, one) in irregular_endings {
    if stem.strip_suffix(many.trim_suffix("s")) is some(start) {
      return regular_singular(start + one)
    }
  }

  regular_singular(word)
}

// Takes off an s or an es. A final ie becomes y, which suits both "batteries" and "hoodies".
pub fn regular_singular(word: Str) -> Text {
  if word.size <= 2 or word.ends_with("ss") { return word }
  if word.strip_suffix("es") is some(start) and takes_es(start) { return start }
  stem = word.trim_suffix("s")
  if stem.strip_suffix("ie") is some(start) { start + "y" } else { stem }
}

// The rest take a `form` that `singular` returned, and work back to what may have been typed.

// "Lenses" ends as "vases" does, and "axes" as "boxes" does. So a final e may be part of an es, and
// this reads it that way.
pub fn other_singular(form: Str) -> Text? {
  start = try form.strip_suffix("e")
  if takes_es(start) or start.ends_with("s") { singular_by_ending(start) } else { none }
}

// Puts back the ie or the e that `regular_singular` may have taken.
pub fn regular_stem(form: Str) -> Text? {
  if form.strip_suffix("y") is some(start) { return start + "ie" }
  if takes_es(form) { form + "e" } else { none }
}

pub fn whole_word_plural(form: Str) -> Text? {
  for (many, one) in whole_words {
    if form == one { return many }
  }

  none
}

pub fn irregular_plural(form: Str) -> Text? {
  for (many, one) in irregular_endings {
    if form.strip_suffix(one) is some(start) { return start + many }
  }

  none
}
