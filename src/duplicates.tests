import csv
import server/scenarios { read_file }
import ./inventory { ItemId }
import ./main
import ./sitting { open, press, saved_names, sheet_file, shows }
import ./estimate { Estimate }
import ./outline { HeadingId }
import ./report
import ./sample { bedroom, by, home, household, lounge, sofa, whole_policy }

fn Inventory.with_item(self, lister: Str, name: Str, place: HeadingId = lounge) -> Inventory {
  var list = copy self
  _ = list.add_item(by(lister, name), place, whole_policy)
  list
}

fn names(list: Inventory) -> List<Text> {
  find(list)
    .map(pair => "{list.item(pair.first).details.name}/{list.item(pair.second).details.name}")
}

test "two relatives name one thing in their own ways, in any room" {
  (first, second) = each(
    ("Sofa", "Green couch"),
    ("Samsung TV, 55 inch", "television"),
    ("Blue wool coat", "Blue winter coat"),
    ("Mattress", "matress"),
    ("Dining chairs", "chair (dining)"),
  )
  var list = Inventory.new()
  attic = list.add_heading(:rooms, list.places.top(), "Attic")
  expect find(list.with_item("Ann", first, attic).with_item("Bo", second, list.places.top())).size
    == 1
}

test "a slip or a plural doesn't hide a thing that two relatives listed" {
  (first, second) = each(
    ("Refrigerator", "Refridgerator"),
    ("Television", "Televison"),
    ("Mattress", "Mattres"),
    ("Bookshelf", "Bookshelves"),
    ("Camera lens", "Camera lenses"),
    ("Axe", "Axes"),
  )
  expect names(household().with_item("Ann", first).with_item("Bo", second)) == ["{first}/{second}"]
}

// Whether the estimate warns of the two, when Ann lists the first and Bo the second.
fn is_warned_of(first: Str, second: Str) -> Bool {
  list = Inventory.new().with_item("Ann", first, home).with_item("Bo", second, home)
  report.page(list, Estimate.of(list), find(list)).contains("may be one thing")
}

test "an irregular plural doesn't hide a duplicate" {
  (first, second) = each(
    ("Man's watch", "Men's watch"),
    ("Child's books", "Children's books"),
    ("Woman's coat", "Women's coats"),
    ("Toy wolf", "Toy wolves"),
    ("Cactus", "Cacti"),
  )
  expect is_warned_of(first, second)
}

test "a word that only ends as an irregular plural does still meets its own plural" {
  one = each("Valve", "Olive", "Glove", "Ramen")
  expect is_warned_of(one, "{one}s")
}

test "mice at the end of a longer word, and a plural that isn't listed, are missed" {
  expect not is_warned_of("Dormouse", "Dormice") and not is_warned_of("Hoof", "Hooves")
}

test "an invisible character, a ™ or a stroked letter doesn't hide a duplicate" {
  (first, second) = each(
    ("Samsung TV", "\u{200e}Samsung TV"),
    ("Samsung TV", "Sam\u{200b}sung TV"),
    ("Thermos™", "Thermos"),
    ("Łóżko", "Lozko"),
    ("Søren's watch", "Soren's watch"),
  )
  expect is_warned_of(first, second)
}

test "names that are only nearly alike aren't suspected" {
  (first, second) = each(
    ("Men's watch", "Women's watch"),
    ("Pen", "Pan"),
    ("PS4", "PS5"),
    ("Command", "Comment"),
    ("Shelf", "Self"),
  )
  expect not is_warned_of(first, second)
}

// Commas separate the things, and each of a thing's names is in the singular and the plural. They
// cover the ways that English forms a plural, and the endings that could be mistaken for one.
const household_words = """
  sofa/sofas couch/couches settee/settees, tv/tvs television/televisions telly/tellies,
  fridge/fridges refrigerator/refrigerators, bike/bikes bicycle/bicycles,
  vacuum/vacuums hoover/hoovers, computer/computers pc/pcs,
  phone/phones cellphone/cellphones smartphone/smartphones,
  sweater/sweaters jumper/jumpers pullover/pullovers,
  glass/glasses spectacle/spectacles eyeglass/eyeglasses,
  photo/photos photograph/photographs, curtain/curtains drape/drapes,
  mattress/mattresses, dress/dresses, dresser/dressers, demitasse/demitasses,
  lens/lenses, atlas/atlases, thermos/thermoses, bus/buses,
  vase/vases, hose/hoses, suitcase/suitcases, blouse/blouses, necklace/necklaces,
  box/boxes, axe/axes, watch/watches, brioche/brioches, dish/dishes,
  tomato/tomatoes, piano/pianos, shoe/shoes, hoe/hoes,
  battery/batteries, tie/ties, toy/toys, ski/skis, mouse/mice,
  shelf/shelves, bookshelf/bookshelves, knife/knives, penknife/penknives,
  scarf/scarves, headscarf/headscarves, leaf/leaves, stove/stoves, safe/safes,
  cap/caps, cape/capes, suit/suits, suite/suites, shirt/shirts, skirt/skirts,
  chair/chairs, chain/chains
  """

const things: List<Text> = household_words.split(',').map(thing => Text(thing))

fn names_of(thing: Str) -> List<Text> { thing.replace("/", " ").words().map(name => Text(name)) }

// Every way to drop, add, mistype or swap a letter after the first.
fn slips_in(word: Str) -> List<Text> {
  var slips = List<Text>()
  for at in 1..word.size {
    (before, letter, after) = (word[..at], word[at..at + 1], word[at + 1..])
    slips.append([before + after, "{before}{letter}{letter}{after}"])
    for wrong in ["e", "q", "s"] {
      slips.append(["{before}{wrong}{after}", "{before}{wrong}{letter}{after}"])
    }

    slips.push("{before}{after.first_bytes(1)}{letter}{after[min(1, after.size)..]}")
  }

  slips
}

// Returns the pair if it isn't pointed out, when Ann lists the first name and `lister` the second.
fn missed(first: Str, lister: Str, second: Str) -> Text? {
  top = Inventory.new().places.top()
  list = Inventory.new().with_item("Ann", first, top).with_item(lister, second, top)
  if find(list).is_empty() { "{first}/{second}" } else { none }
}

test "any two names for one thing are suspected, in the singular or the plural" {
  lister = each("Bo", "Ann")
  for thing in things {
    for first in names_of(thing) {
      expect names_of(thing).filter_map(second => missed(first, lister, second)) == []
    }
  }
}

// Those that README.md lists, but for mice, which isn't known at the end of a longer word.
const irregular_plurals = """
  man/men woman/women child/children person/people foot/feet tooth/teeth goose/geese
  cactus/cacti hero/heroes potato/potatoes tomato/tomatoes knife/knives wife/wives
  calf/calves elf/elves half/halves leaf/leaves loaf/loaves scarf/scarves shelf/shelves
  wolf/wolves
  """

// One person has to share every word to be suspected, so this asks whether the names are the same.
fn expect_same_in_any_form(one: Str, many: Str) {
  owners = if many.ends_with("s") { "{many}'" } else { "{many}'s" }
  forms: List<Text> = [one, many, "{one}'s", "{one}’s", owners]
  for first in forms {
    expect forms.filter_map(second => missed(first, "Ann", second)) == []
  }
}

test "an irregular plural is the same name, as an owner too, and at the end of a longer word" {
  start = each("", "toy ", "grand", "snow")
  for pair in irregular_plurals.words() {
    (one, some(many)) = pair.cut('/') else panic("each has both forms")
    expect_same_in_any_form(start + one, start + many)
  }
}

// These make words that end as a plural or its singular may, and some that say nothing by
// themselves.
type Piece = a | e | i | o | s | x | y | ch | sh | men | leave | set | pair | tv | pc | bo

test "any regular plural is the same name" (start: Piece, middle: Piece?, end: Piece?) {
  one = start.name + (middle?.name else "") + (end?.name else "")
  if one.size < 3 { return }
  is_hissed = ["s", "x", "ch", "sh"].any(ending => one.ends_with(ending))
  expect_same_in_any_form(one, if is_hissed { one + "es" } else { one + "s" })
  if one.strip_suffix("y") is some(stem) { expect_same_in_any_form(one, stem + "ies") }
}

test "a slip in a long irregular plural is forgiven" {
  (one, many) = each(
    ("child", "children"),
    ("fisherman", "fishermen"),
    ("bookshelf", "bookshelves"),
    ("specimen", "specimen"),
  )
  for first in [one, many] {
    expect slips_in(many).filter_map(slip => missed(first, "Bo", slip)) == []
  }
}

test "a slip in a long name is forgiven, whichever name the other relative used" {
  every_name = things.flat_map(thing => names_of(thing))
  for thing in things {
    singulars = thing.words().map(name => name.cut('/').0)
    var slips = singulars.filter(name => name.size >= 6).flat_map(name => slips_in(name))

    // Nobody could tell that "dresses" was meant to be "dresser".
    slips.retain(slip => not every_name.has(slip))
    for first in names_of(thing) {
      expect slips.filter_map(slip => missed(first, "Bo", slip)) == []
    }
  }
}

test "README.md's examples of what's missed are missed" {
  (first, second) = each(
    ("Ox", "Oxen"),
    ("Bookshelf", "Book shelf"),
    ("Xbox", "X-box"),
    ("PS5", "PS 5"),
    ("Hoodie", "Hodie"),
    ("Canvas", "Cnvas"),
    ("Washer", "Washes"),
    ("Kettle", "Kettie"),
  )
  expect missed(first, "Bo", second) is not none
}

test "no two different things are suspected" {
  for at, thing in things {
    others = things[..at].flat_map(other => names_of(other))
    for first in names_of(thing) {
      expect others.filter(second => missed(first, "Bo", second) is none) == []
    }
  }
}

test "things that only share a word aren't suspected" {
  expect names(household().with_item("Bo", each("Gold watch", "Key ring", "Lamp"))) == []
}

test "one person is suspected only of the same name in the same place" {
  expect names(household().with_item("ann", "Sofa", bedroom)) == []
  expect names(household().with_item("Ann", "Sofa cushion")) == []
  expect names(household().with_item("ANN", "sofa")) == ["Sofa/sofa"]
}

test "an item with no lister may have come from anyone" {
  expect names(household().with_item("", "Lamp").with_item("", "Lamp", bedroom)) == ["Lamp/Lamp"]
}

test "the likeliest pair comes first, and settling one brings up the next" {
  var list = household().with_item("Bo", "Ring").with_item("Bo", "Couch").with_item("Cy", "Settee")
  expect names(list) == ["Sofa/Couch", "Sofa/Settee", "Gold ring/Ring"]
  list.keep_both(Pair(ItemId(7), sofa))
  expect names(list) == ["Sofa/Settee", "Couch/Settee", "Gold ring/Ring"]
}

test "a new item isn't covered by what was said about a removed one" {
  var list = household().with_item("Bo", "Couch")
  list.keep_both(Pair(sofa, ItemId(6)))
  expect names(list) == []
  list.remove_item(ItemId(6))
  expect names(list.with_item("Bo", "Settee")) == ["Sofa/Settee"]
}

type Word = red | lamp | desk | cushion | cushoin | sofa | couch

test "the index misses no item that comparing every pair would flag" (
  listed: List<(Bool, Bool, [Word; 3])>,
) {
  var list = household()
  for (is_ann, is_lounge, name) in listed {
    list = list.with_item(
      if is_ann { "Ann" } else { "Bo" },
      name.map(word => word.name).join(" "),
      if is_lounge { lounge } else { bedroom },
    )
  }

  pairs = find(list)
  for item in list.items {
    if list.items.any(other => other.id != item.id and is_like(item, other)) {
      expect pairs.any(pair => pair.first == item.id or pair.second == item.id)
    }
  }

  for pair in pairs {
    (first, second) = (list.item(pair.first), list.item(pair.second))
    expect first.id != second.id and (is_like(first, second) or is_like(second, first))
  }
}

fn is_like(a: inventory.Item, b: inventory.Item) -> Bool {
  (ours, theirs) = (words.of(a.details.name), words.of(b.details.name))
  spellings = theirs.flat_map(word => words.spellings(word))
  shared = ours.count(word => words.spellings(word).any(spelling => spellings.has(spelling)))
  if a.details.listed_by == b.details.listed_by {
    return a.place == b.place and shared == max(ours.size, theirs.size)
  }

  shared * 3 >= min(ours.size, theirs.size) * 2
}

test "names that only look or read alike are marked, and are counted and saved as they were entered"
    with scenarios {
  names: List<Text> = [
    "Thermos™",
    "Thermos",
    "Łóżko",
    "Lozko",
    "\u{200e}Sam\u{200b}sung",
    "Samsung",
  ]
  scenarios.run(main.main, autostart: false, () => {
    program = open()
    for name in names { program.type_text("a\x1b[200~{name}\x1b[201~\t10\r") }
    press(program, "s", "Saved estimate.txt")
    expect shows(program, "Total loss 60.00") and shows(program, "3 possible duplicates")
    expect saved_names() == names
    expect csv.rows(read_file(sheet_file) else "", ',')[1..].map(row => row[0]) == names
  })
}
