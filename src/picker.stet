// A list to choose from, which narrows as words are typed.
import unicode
import ./rows { Entry }

pub type Choice { pub readonly entry: Entry, pub readonly label: Text, key: Text }

pub fn Choice.new(entry: Entry, label: Str) -> Choice {
  Choice { entry, label, key: unicode.name_key(label) }
}

pub type Picker {
  pub readonly title: Text,
  choices: Frozen<List<Choice>>,
  pub query: Text = "",
  // A position among the matches.
  pub selected: Size = 0,
}

pub fn Picker.new(title: Str, take choices: List<Choice>, first: Entry) -> Picker {
  selected = choices.find_where(choice => choice.entry == first) else 0
  Picker { title, choices: Frozen.of(choices), selected }
}

// Returns the positions of the choices that have every word of the query.
pub fn Picker.matches(self) -> List<Size> {
  words = unicode.words(@query).map(word => unicode.name_key(word))
  var matches = List<Size>()
  for at, choice in @choices.value {
    if words.all(word => choice.key.contains(word)) { matches.push(at) }
  }

  matches
}

pub fn Picker.choice(self, at: Size) -> read Choice { @choices[at] }

pub fn Picker.chosen(self) -> Entry? { @choices[try @matches().get(@selected)].entry }
