// All that the family has entered. There's one list of items, and each item points into both
// outlines, so neither view has a copy of its own.
import json { Json }
import ./money { Amount }
import ./outline { HeadingId, Outline }
import ./replacement { Receipt, count_replaced }
import ./valuation { Facts, ItemTerms, Quantity }

pub table Side | noun: Str {
  rooms        | "place"
  policy       | "category"
}

pub fn Side.other(self) -> Side {
  if self is :rooms { :policy } else { :rooms }
}

pub type ItemId = distinct Int

// Two items that may be one thing. The family can answer "Keep both", which makes it a kept pair.
pub data Pair { first: ItemId, second: ItemId }

pub fn Pair.new(first: ItemId, second: ItemId) -> Pair { Pair { first, second } }

pub fn Pair.has(self, id: ItemId) -> Bool { @first == id or @second == id }

// How a kept pair is saved. The lower id comes first, so it's the same either way round.
fn Pair.saved(self) -> (ItemId, ItemId) { (min(@first, @second), max(@first, @second)) }

pub data Details is Json { name: Text, listed_by: Text = "", note: Text = "", facts: Facts }

pub data Item is Json {
  id: ItemId,
  details: Details,
  place: HeadingId,
  category: HeadingId,
  receipt: Receipt? = none,
}

pub fn Item.heading(self, side: Side) -> HeadingId {
  match side {
    :rooms => @place
    :policy => @category
  }
}

fn Item.put_under(edit self, side: Side, heading: HeadingId) {
  match side {
    :rooms => @place = heading
    :policy => @category = heading
  }
}

// What the policy says about a category. `limit` is for all that's in it together.
pub data Terms is Json { limit: Amount? = none, each_item: ItemTerms = ItemTerms {} }

pub type Inventory {
  pub readonly places: Outline,
  pub readonly categories: Outline,
  pub readonly terms: Map<HeadingId, Terms> = Map(),
  pub readonly deductible: Amount? = none,
  pub readonly items: List<Item> = [],
  // The pairs that the family has said are two different things, as `Pair.saved` gives them.
  kept: Set<(ItemId, ItemId)> = Set(),
}
  // Each item is somewhere in both outlines, and is in the list once.
  // allow(slow-guard): this only runs as a file is read, and is quick for 10,000 items
  claim every item in @items { @places.has(item.place) and @categories.has(item.category) }
  // allow(slow-guard): the same
  claim every at in 0..@items.size {
    every earlier in 0..at { @items[earlier].id != @items[at].id }
  }

  // No receipt is for more articles than were lost.
  claim every item in @items { count_replaced(item.receipt) <= item.details.facts.quantity }

  claim every method except [set_deductible] { @deductible == old @deductible }

  // There's only one way for an item to leave the list.
  claim every method except [remove_item] {
    (old @items).size <= @items.size
      and every at in 0..(old @items).size { @items[at].id == (old @items)[at].id }
  }

pub Inventory is Json {
  is_saved = true
  kept as "told_apart"
}

pub spec fn differs_only_in_rooms(before: Inventory, after: Inventory) -> Bool {
  before.categories == after.categories
    and identical(before.terms, after.terms)
    and before.deductible == after.deductible
    and before.items.size == after.items.size
    and every at in 0..before.items.size {
      after.items[at] == Item { ..before.items[at], place: after.items[at].place }
    }
}

// The places, the categories and the policy's terms are as they were.
pub spec fn differs_only_in_items(before: Inventory, after: Inventory) -> Bool {
  before.places == after.places
    and before.categories == after.categories
    and identical(before.terms, after.terms)
    and before.deductible == after.deductible
}

// Only the item with this id can have changed, and each item is where it was in the list.
pub spec fn differs_only_in_item(before: Inventory, after: Inventory, id: ItemId) -> Bool {
  differs_only_in_items(before, after)
    and before.items.size == after.items.size
    and every at, item in before.items { item.id == id or after.items[at] == item }
}

pub spec fn differs_only_in_receipt(before: Inventory, after: Inventory, id: ItemId) -> Bool {
  differs_only_in_item(before, after, id) and every at, item in before.items {
    after.items[at] == Item { ..item, receipt: after.items[at].receipt }
  }
}

// The item with this id has given `count` of its articles to a new one at the end of the list, and
// has kept its receipt. Nothing else about any item has changed.
pub spec fn is_split(before: Inventory, after: Inventory, id: ItemId, count: Quantity) -> Bool {
  at = before.items.find_where(item => item.id == id) else return false
  whole = before.items[at]
  if count >= whole.details.facts.quantity or after.items.size != before.items.size + 1 {
    return false
  }

  (staying, moved) = whole.details.facts.split(count)
  added = after.items[before.items.size]
  differs_only_in_items(before, after)
    and (every other, item in before.items { other == at or after.items[other] == item })
    and after.items[at] == Item { ..whole, details: Details { ..whole.details, facts: staying } }
    and added.details == Details { ..whole.details, facts: moved }
    and added.category == whole.category
    and added.receipt is none
}

pub spec fn Inventory.count_articles(self) -> Int {
  @items.sum(item => item.details.facts.quantity)
}

pub fn Inventory.new() -> Inventory {
  Inventory { places: Outline.new("Home"), categories: Outline.new("Whole policy") }
}

pub fn Inventory.outline(self, side: Side) -> read Outline {
  match side {
    :rooms => @places
    :policy => @categories
  }
}

pub spec fn Inventory.has_item(self, id: ItemId) -> Bool { @items.any(item => item.id == id) }

pub fn Inventory.position(self, id: ItemId) -> Size {
  claim result < @items.size and @items[result].id == id

  @items.find_where(item => item.id == id) else panic("the item is in the list")
}

pub fn Inventory.item(self, id: ItemId) -> read Item { @items[@position(id)] }

pub fn Inventory.terms_of(self, category: HeadingId) -> Terms { @terms.get(category) else Terms {} }

pub fn Inventory.add_item(
  edit self,
  take details: Details,
  place: HeadingId,
  category: HeadingId,
) -> ItemId {
  require @places.has(place), @categories.has(category)
  claim @items == old @items + [Item { id: result, details, place, category }]
  claim differs_only_in_items(old self, self)

  var id = ItemId(@items.size + 1)
  while @items.any(item => item.id == id) { id += 1 }
  @items.push(Item { id, details, place, category })
  id
}

pub fn Inventory.set_details(edit self, id: ItemId, take details: Details) {
  require count_replaced(@item(id).receipt) <= details.facts.quantity
  claim differs_only_in_item(old self, self, id)
  claim @item(id) == Item { ..(old self).item(id), details }

  @items[@position(id)].details = details
}

pub fn Inventory.set_receipt(edit self, id: ItemId, take receipt: Receipt?) {
  require count_replaced(receipt) <= @item(id).details.facts.quantity
  claim differs_only_in_receipt(old self, self, id) and @item(id).receipt == receipt

  @items[@position(id)].receipt = receipt
}

pub fn Inventory.move_item(edit self, id: ItemId, side: Side, heading: HeadingId) {
  require @outline(side).has(heading)
  claim if side is :rooms { differs_only_in_rooms(old self, self) }
  claim differs_only_in_item(old self, self, id)
  claim @item(id) == match side {
    :rooms => Item { ..(old self).item(id), place: heading }
    :policy => Item { ..(old self).item(id), category: heading }
  }

  @items[@position(id)].put_under(side, heading)
}

// Makes `count` of an item's articles an item of their own in this place, and returns its id. The
// receipt stays with the rest.
pub fn Inventory.split_item(edit self, id: ItemId, count: Quantity, place: HeadingId) -> ItemId {
  require @places.has(place)
  require max(count_replaced(@item(id).receipt), 1) <= @item(id).details.facts.quantity - count
  claim is_split(old self, self, id, count)
  claim @items[@items.size - 1].id == result and @items[@items.size - 1].place == place

  // No article is gained or lost.
  claim @count_articles() == (old self).count_articles()

  // The two are a kept pair, and each kept pair of the old item holds for the new one.
  claim @is_kept(Pair(id, result))
  claim every item in old @items {
    if (old self).is_kept(Pair(id, item.id)) { @is_kept(Pair(item.id, result)) }
  }

  item = copy @item(id)
  (staying, moved) = item.details.facts.split(count)
  partners = @kept_pairs()
    .filter(pair => pair.has(id))
    .map(pair => if pair.first == id { pair.second } else { pair.first })

  prove every other in @items {
    if other.id != id and @is_kept(Pair(id, other.id)) { partners.has(other.id) }
  } by {
    prove @kept_pairs().has(Pair(id, other.id)) or @kept_pairs().has(Pair(other.id, id))
  }

  @set_details(id, Details { ..item.details, facts: staying })
  new_id = @add_item(Details { ..item.details, facts: moved }, place, item.category)
  @keep_both(Pair(id, new_id))
  for at, partner in partners {
    invariant every done in partners[..at] { @is_kept(Pair(done, new_id)) }

    @keep_both(Pair(partner, new_id))
  }

  new_id
}

pub fn Inventory.remove_item(edit self, id: ItemId) {
  claim @items == (old @items).without((old self).position(id))
  claim every other: ItemId {
    @has_item(other) == ((old self).has_item(other) and other != id)
  }

  claim differs_only_in_items(old self, self)

  _ = @items.remove(@position(id))
  @kept.retain(((first, second)) => not Pair(first, second).has(id))
}

pub fn Inventory.keep_both(edit self, pair: Pair) {
  claim @items == old @items and differs_only_in_items(old self, self)

  _ = @kept.add(pair.saved())
}

pub fn Inventory.is_kept(self, pair: Pair) -> Bool { @kept.has(pair.saved()) }

// Takes back `keep_both`, so that the two are judged afresh.
pub fn Inventory.reopen(edit self, pair: Pair) {
  claim @items == old @items and differs_only_in_items(old self, self)
  claim not @is_kept(pair)

  @kept.retain(other => other != pair.saved())
}

// The oldest answer comes first, and in each pair the lower id. A file that was edited by hand can
// name items that aren't listed, so those are left out.
pub fn Inventory.kept_pairs(self) -> List<Pair> {
  claim every a: ItemId {
    every b: ItemId {
      result.has(Pair(a, b)) == (a < b and @is_kept(Pair(a, b)) and @has_item(a) and @has_item(b))
    }
  }

  listed = Set.of(@items.map(item => item.id))
  @kept
    .map(((first, second)) => Pair(first, second))
    .filter(pair => pair.first < pair.second and listed.has(pair.first) and listed.has(pair.second))
}

pub fn Inventory.add_heading(edit self, side: Side, parent: HeadingId, name: Str) -> HeadingId {
  claim @items == old @items and identical(@terms, old @terms)
  claim if side is :rooms { differs_only_in_rooms(old self, self) }

  match side {
    :rooms => @places.add(parent, name)
    :policy => @categories.add(parent, name)
  }
}

pub fn Inventory.rename_heading(edit self, side: Side, id: HeadingId, name: Str) {
  claim @items == old @items and identical(@terms, old @terms)
  claim if side is :rooms { differs_only_in_rooms(old self, self) }

  match side {
    :rooms => @places.rename(id, name)
    :policy => @categories.rename(id, name)
  }
}

pub fn Inventory.move_heading(edit self, side: Side, id: HeadingId, parent: HeadingId) {
  claim @items == old @items and identical(@terms, old @terms)
  claim if side is :rooms { differs_only_in_rooms(old self, self) }

  match side {
    // allow(slow-guard): a move goes over the whole outline anyway
    :rooms => @places.move(id, parent)
    // allow(slow-guard): the same
    :policy => @categories.move(id, parent)
  }
}

// What was inside the heading goes to the one around it.
pub fn Inventory.remove_heading(edit self, side: Side, id: HeadingId) {
  claim if side is :rooms { differs_only_in_rooms(old self, self) }
  claim every at, item in old @items {
    @items[at].details == item.details
      and @items[at].receipt == item.receipt
      and @items[at].heading(side.other()) == item.heading(side.other())
      and @items[at].heading(side)
        == if item.heading(side) == id {
          (old self).outline(side).around(id)
        } else {
          item.heading(side)
        }
  }

  claim every other: HeadingId { other == id or @terms.get(other) == (old @terms).get(other) }

  parent = match side {
    :rooms => @places.remove(id)
    :policy => @categories.remove(id)
  }

  for edit item in @items {
    if item.heading(side) == id { item.put_under(side, parent) }
  }

  if side is :policy { @terms.retain((category, _) => category != id) }
}

pub fn Inventory.set_terms(edit self, category: HeadingId, terms: Terms) {
  require @categories.has(category)
  claim @items == old @items and @categories == old @categories
  claim every each: HeadingId {
    @terms.get(each) == if each == category { some(terms) } else { (old @terms).get(each) }
  }

  @terms[category] = terms
}

pub fn Inventory.set_deductible(edit self, deductible: Amount?) {
  claim identical(self, Inventory { ..old self, deductible })

  @deductible = deductible
}
