// A line of hints that say what each key does.
import extra/term_ui as ui
import extra/tui { Run, Style }

pub const key_style = Style { color: :cyan, bold: true }

pub fn show(hints: [(Str, Str)]) {
  var runs = List<Run>()
  for (key, action) in hints {
    if not runs.is_empty() { runs.push(Run { text: "  " }) }
    runs.append([Run { text: key, style: key_style }, Run { text: " {action}" }])
  }

  ui.styled_text(runs, wraps: false)
}
