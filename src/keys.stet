// Hints that say what each key does.
import extra/term_ui as ui
import extra/tui { Run, Style }

pub const key_style = Style { color: :cyan, bold: true }

pub const all: List<(Text, Text)> = [
  ("Tab", "Switch views, staying on the selected item"),
  ("↑ ↓  k j", "Go up or down"),
  ("← →  h l", "Fold or unfold"),
  ("a", "Add an item here"),
  ("n  N", "Add a place or category: n inside, N beside"),
  ("e  Enter", "Edit"),
  ("m", "Move it within this view"),
  ("M", "Move some of an item to another place"),
  ("c  p", "Set an item's category or place, in any view"),
  ("x  Del", "Remove, after asking"),
  ("u  r", "Undo or redo, asking if an item would go"),
  ("/", "Find"),
  ("b", "Go to the next limit that bites"),
  ("d", "Look through the possible duplicates"),
  ("D", "Look through the kept pairs, to reopen one"),
  ("R", "Enter or update an item's receipt"),
  ("P", "Show what the insurer pays"),
  ("w", "Say who is listing"),
  ("s", "Save the itemized estimate"),
  ("q", "Quit. The list is saved after every change"),
]

pub fn show(hints: [(Str, Str)]) {
  var runs = List<Run>()
  for (key, action) in hints {
    if not runs.is_empty() { runs.push(Run { text: "  " }) }
    runs.append([Run { text: key, style: key_style }, Run { text: " {action}" }])
  }

  ui.styled_text(runs, wraps: false)
}
