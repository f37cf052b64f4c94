// A tree of named headings, such as rooms and drawers, or a policy's categories.
import json { Json }

pub type HeadingId = distinct Int

pub data Heading is Json { id: HeadingId, depth: Size, name: Text }

// The headings are in the order that they're read on the page, and each is inside the nearest
// earlier one that's less deep. So none can be inside itself, or inside two others.
pub type Outline { pub readonly headings: List<Heading> }
  claim @headings.size >= 1 and @headings[0].depth == 0
  claim every at in 1..@headings.size { 1 <= @headings[at].depth <= @headings[at - 1].depth + 1 }
  // allow(slow-guard): a house has hundreds of places, and this only runs as a file is read
  claim every at in 0..@headings.size {
    every earlier in 0..at { @headings[earlier].id != @headings[at].id }
  }

pub Outline is Json

pub fn Outline.new(name: Str) -> Outline {
  Outline { headings: [Heading { id: HeadingId(1), depth: 0, name }] }
}

// The heading that holds all the others.
pub fn Outline.top(self) -> HeadingId { @headings[0].id }

pub fn Outline.has(self, id: HeadingId) -> Bool { @headings.any(heading => heading.id == id) }

pub fn Outline.position(self, id: HeadingId) -> Size {
  claim result < @headings.size and @headings[result].id == id

  @headings.find_where(heading => heading.id == id) else panic("the heading is in this outline")
}

pub fn Outline.name(self, id: HeadingId) -> Str { @headings[@position(id)].name }

// Returns the position of the heading that's directly around this one. The top is its own parent.
pub fn Outline.parent(self, at: Size) -> Size {
  require at < @headings.size
  claim if at == 0 {
    result == 0
  } else {
    result < at and @headings[result].depth < @headings[at].depth
  }

  claim every between in result + 1..at { @headings[between].depth >= @headings[at].depth }

  if at == 0 { return 0 }
  @headings[..at].find_last_where(heading => heading.depth < @headings[at].depth)
    else panic("the top is less deep than any other heading")
}

// Whether the heading at `outer` is the one at `inner`, or is around it at any depth.
pub spec fn Outline.encloses(self, outer: Int, inner: Int) -> Bool {
  0 <= outer <= inner < @headings.size
    and every at in outer + 1..inner + 1 { @headings[at].depth > @headings[outer].depth }
}

// The headings around one are its parent, and those around its parent.
pub proof fn Outline.enclosed_through_parent(self, at: Size) {
  require 0 < at < @headings.size
  claim every outer in 0..at { @encloses(outer, at) == @encloses(outer, @parent(at)) }
}

pub fn Outline.around(self, id: HeadingId) -> HeadingId { @headings[@parent(@position(id))].id }

pub fn Outline.parents(self) -> List<Size> {
  claim result.size == @headings.size
  claim every at in 0..result.size { result[at] == @parent(at) }
  claim every at in 1..result.size { result[at] < at }

  var parents = List<Size>()
  for at in 0..@headings.size { parents.push(@parent(at)) }
  parents
}

// Returns the positions of the headings from the top down to this one.
pub fn Outline.trail(self, id: HeadingId) -> List<Size> {
  var at = @position(id), trail: List<Size> = [at]
  while at > 0 {
    at = @parent(at)
    trail.push(at)
  }

  trail.reversed()
}

// Returns a name such as "Kitchen › Dresser", which leaves out the top unless that's all there is.
pub fn Outline.path(self, id: HeadingId) -> Text {
  if id == @top() { return @name(id) }
  @trail(id)[1..].map(at => @headings[at].name).join(" › ")
}

// Returns the position after a heading and all that's inside it.
fn branch_end(headings: [Heading], at: Size) -> Size {
  require at < headings.size
  claim at < result <= headings.size
  claim every inside in at + 1..result { headings[inside].depth > headings[at].depth }
  claim result == headings.size or headings[result].depth <= headings[at].depth

  var end = at + 1
  while end < headings.size and headings[end].depth > headings[at].depth { end += 1 }
  end
}

// Returns whether `inner` is `outer`, or is inside it at any depth.
pub fn Outline.is_within(self, inner: HeadingId, outer: HeadingId) -> Bool {
  start = @position(outer)
  start <= @position(inner) < branch_end(@headings, start)
}

// Adds a heading as the last one inside `parent`.
pub fn Outline.add(edit self, parent: HeadingId, name: Str) -> HeadingId {
  claim every id: HeadingId { @has(id) == ((old self).has(id) or id == result) }

  var id = HeadingId(@headings.size + 1)
  while @has(id) { id += 1 }
  at = @position(parent)
  @headings.insert(branch_end(@headings, at), Heading { id, depth: @headings[at].depth + 1, name })
  id
}

pub fn Outline.rename(edit self, id: HeadingId, name: Str) {
  claim every other: HeadingId { @has(other) == (old self).has(other) }

  @headings[@position(id)].name = name
}

// Removes a heading, and leaves what was inside it to its parent, which it returns.
pub fn Outline.remove(edit self, id: HeadingId) -> HeadingId {
  require id != @top()
  claim @has(result) and result == (old self).around(id)
  claim every other: HeadingId { @has(other) == ((old self).has(other) and other != id) }

  at = @position(id)
  end = branch_end(@headings, at)
  parent = @headings[@parent(at)].id
  @headings = @headings[..at] + shifted(@headings[at + 1..end], -1) + @headings[end..]
  parent
}

// Makes a heading, with all that's inside it, the last one inside `parent`.
pub fn Outline.move(edit self, id: HeadingId, parent: HeadingId) {
  require not @is_within(parent, id)
  claim every other: HeadingId { @has(other) == (old self).has(other) }

  start = @position(id)
  end = branch_end(@headings, start)
  target = @position(parent)
  branch = shifted(@headings[start..end], @headings[target].depth + 1 - @headings[start].depth)
  gap = branch_end(@headings, target)
  @headings = if gap <= start {
    @headings[..gap] + branch + @headings[gap..start] + @headings[end..]
  } else {
    @headings[..start] + @headings[end..gap] + branch + @headings[gap..]
  }
}

fn shifted(branch: [Heading], levels: Int) -> List<Heading> {
  branch.map(heading => Heading { ..heading, depth: heading.depth + levels })
}
