const home = HeadingId(1)
const kitchen = HeadingId(2)
const attic = HeadingId(3)
const dresser = HeadingId(4)
const drawer = HeadingId(5)

fn house() -> Outline {
  var outline = Outline.new("Home")
  _ = outline.add(home, "Kitchen")
  _ = outline.add(home, "Attic")
  _ = outline.add(kitchen, "Dresser")
  _ = outline.add(dresser, "Drawer")
  outline
}

fn Outline.sketch(self) -> Text {
  @headings.map(heading => "-".repeat(heading.depth) + heading.name).join(" ")
}

test "a heading goes last inside its parent" {
  expect house().sketch() == "Home -Kitchen --Dresser ---Drawer -Attic"
  expect house().parents() == [0, 0, 1, 2, 0]
  expect house().path(drawer) == "Kitchen › Dresser › Drawer" and house().path(home) == "Home"
}

test "a heading moves with what's inside it" {
  var outline = house()
  outline.move(dresser, attic)
  expect outline.sketch() == "Home -Kitchen -Attic --Dresser ---Drawer"
  outline.move(kitchen, home)
  expect outline.sketch() == "Home -Attic --Dresser ---Drawer -Kitchen"
  outline.move(kitchen, drawer)
  expect outline.sketch() == "Home -Attic --Dresser ---Drawer ----Kitchen"
}

test "what was inside a removed heading goes to its parent" {
  var outline = house()
  expect outline.remove(kitchen) == home
  expect outline.sketch() == "Home -Dresser --Drawer -Attic"
}

type Step = add(u8) | remove(u8) | move(u8, u8)

fn Outline.pick(self, choice: u8) -> HeadingId { @headings[choice % @headings.size].id }

test "an outline agrees with a table of who is inside whom" (steps: List<Step>) {
  var outline = Outline.new("Home"), parent_of = Map<HeadingId, HeadingId>()
  for step in steps {
    match step {
      :add(choice) => {
        parent = outline.pick(choice)
        parent_of[outline.add(parent, "New")] = parent
      }
      :remove(choice) => {
        id = outline.pick(choice)
        parent = parent_of.swap_remove(id) else continue
        expect outline.remove(id) == parent
        for child in parent_of.keys() {
          if parent_of[child] == id { parent_of[child] = parent }
        }
      }
      :move(choice, target) => {
        (id, parent) = (outline.pick(choice), outline.pick(target))
        var above = parent
        while above != id and parent_of.get(above) is some(next) { above = next }
        expect outline.is_within(parent, id) == (above == id)
        if above == id { continue }
        outline.move(id, parent)
        parent_of[id] = parent
      }
    }

    expect outline.headings.size == parent_of.size + 1
    for id, parent in parent_of {
      expect outline.headings[outline.parent(outline.position(id))].id == parent
    }
  }
}
