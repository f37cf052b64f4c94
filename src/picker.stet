// A list to choose from, which narrows as words are typed.
import unicode
import extra/tui
import ./rows { Entry }
import ./trail { Trail }

// A heading, or an item and the heading that it's in.
pub type Choice { pub readonly entry: Entry, item_name: Text?, trail: Trail, key: Text }

const after_name = ", in "

pub fn Choice.new(entry: Entry, take trail: Trail, item_name: Str? = none) -> Choice {
  lead = item_name.map(name => name + after_name) else ""
  Choice { entry, item_name, key: unicode.name_key(lead + trail.path), trail }
}

// A long name gives way to the last name of its path, but keeps at least half of the room.
pub fn Choice.label(self, width: Size) -> Text {
  name = @item_name else return @trail.fitted(width)
  room = max(width - after_name.size, 0)
  shown = tui.truncate(name, max(room - @trail.least_width(), room / 2))
  shown + after_name + @trail.fitted(room - tui.display_width(shown))
}

pub type Picker {
  pub readonly title: Text,
  choices: Frozen<List<Choice>>,
  pub query: Text = "",
  // A position among the matches.
  pub selected: Size = 0,
}

pub fn Picker.new(title: Str, take choices: List<Choice>, first: Entry) -> Picker {
  selected = choices.find_where(choice => choice.entry == first) else 0
  Picker { title, choices: Frozen.of(choices), selected }
}

// Returns the positions of the choices that have every word of the query, whether or not it's
// shown.
pub fn Picker.matches(self) -> List<Size> {
  words = unicode.words(@query).map(word => unicode.name_key(word))
  var matches = List<Size>()
  for at, choice in @choices.value {
    if words.all(word => choice.key.contains(word)) { matches.push(at) }
  }

  matches
}

pub fn Picker.choice(self, at: Size) -> read Choice { @choices[at] }

pub fn Picker.chosen(self) -> Entry? { @choices[try @matches().get(@selected)].entry }
