// The path of a place or a category, for a line that may be too short for all of it. Its end says
// which one it is, so it's the start that gives way.
import unicode
import extra/tui
import ./outline { HeadingId, Outline }

// `path` ends with `last_name`.
pub type Trail { pub readonly path: Text, last_name: Text }

pub fn Trail.new(outline: Outline, id: HeadingId) -> Trail {
  Trail { path: outline.path(id), last_name: outline.name(id) }
}

// The least that still has all of the last name.
fn Trail.shortest(self) -> Text {
  if @path == @last_name { @path } else { "…{@last_name}" }
}

pub fn Trail.least_width(self) -> Size { tui.display_width(@shortest()) }

pub fn Trail.fitted(self, width: Size) -> Text {
  whole = tui.display_width(@path)
  if whole <= width { return @path }
  if @least_width() > width { return tui.truncate(@shortest(), width) }

  var start = 0, excess = whole + 1 - width
  for letter in unicode.graphemes(@path) {
    if excess <= 0 { break }
    start += letter.size
    excess -= tui.display_width(letter)
  }

  "…{@path[start..]}"
}
