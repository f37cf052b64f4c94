// Spots items that may be one thing listed twice. It only suggests, and changes nothing.
import unicode
import ./inventory { Details, Inventory, Pair }
import ./words

// What's compared about an item. `lister` is none if nobody is named.
type Profile { words: List<Text>, lister: Text? }

// How much of the longer name the two share, in percent, and then whether they share a place.
type Likeness = (Int, Bool)

// Returns each suspect item with its closest match, the likeliest pair first. So there are never
// more pairs than items, and once one is settled, the next closest match takes its place. In each
// pair, `first` was listed before `second`.
pub fn find(list: Inventory) -> List<Pair> {
  profiles = list.items.map(item => profile_of(item.details))
  index = Index(profiles)
  var likeness_of = Map<(Size, Size), Likeness>(), counts = List.filled(profiles.size, 0)
  for at, profile in profiles {
    var closest: (Size, Likeness)? = none
    index.each_sharing(profile.words, edit counts, (other, shared) => {
      if other == at { return }
      is_same_place = list.items[at].place == list.items[other].place
      likeness = compare(profile, profiles[other], shared, is_same_place) else return
      if closest is some((_, best)) and likeness <= best { return }
      if not list.is_kept(Pair(list.items[at].id, list.items[other].id)) {
        closest = (other, likeness)
      }
    })

    if closest is some((other, likeness)) {
      likeness_of[(min(at, other), max(at, other))] = likeness
    }
  }

  likeness_of.entry_list()
    .sorted_by(pair => (-pair.value.0, not pair.value.1))
    .map(pair => Pair(list.items[pair.key.0].id, list.items[pair.key.1].id))
}

fn profile_of(details: Details) -> Profile {
  lister = unicode.name_key(details.listed_by)
  Profile { words: words.of(details.name), lister: if lister.is_empty() { none } else { lister } }
}

// Relatives may remember a thing in different rooms, at different prices and in different words, so
// only the names have to be alike. One person who lists a lamp in each room means two lamps.
fn compare(a: Profile, b: Profile, shared: Int, is_same_place: Bool) -> Likeness? {
  (shorter, longer) = (min(a.words.size, b.words.size), max(a.words.size, b.words.size))
  if shared * 3 < shorter * 2 { return none }
  is_one_person = a.lister is not none and a.lister == b.lister
  if is_one_person and not (is_same_place and shared == longer) { return none }
  (min(shared, shorter) * 100 / longer, is_same_place)
}

// For each word, the positions of the items that have it or a near spelling of it. This saves
// comparing every item with every other after each change.
type Index { items_with: Map<Text, List<Size>> }

fn Index.new(profiles: [Profile]) -> Index {
  var exact = Map<Text, List<Size>>(), spelled = Map<Text, List<Text>>()
  for at, profile in profiles {
    for word in profile.words { exact.get_or_insert(word, []).push(at) }
  }

  for word, _ in exact {
    for spelling in words.spellings(word) { spelled.get_or_insert(spelling, []).push(word) }
  }

  var items_with = Map<Text, List<Size>>()
  for word, _ in exact {
    close = Set.of(words.spellings(word).flat_map(spelling => spelled[spelling]))
    var items = close.keys().flat_map(other => exact[other])
    items.sort()
    items.dedup()
    items_with[word] = items
  }

  Index { items_with }
}

// Calls `visit` with each item that has any of these words, and how many of them it has. `counts`
// is room to work in, with a 0 for each item before and after.
fn Index.each_sharing(self, name: [Text], edit counts: List<Int>, visit: fn(Size, Int)) {
  for word in name {
    for at in @items_with[word] { counts[at] += 1 }
  }

  for word in name {
    for at in @items_with[word] {
      if counts[at] > 0 { visit(at, replace(edit counts[at], 0)) }
    }
  }
}
