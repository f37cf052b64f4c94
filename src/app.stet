// The state of the interface, and what the family can do to it. Nothing here draws or saves.
import ./duplicates
import ./estimate { Estimate }
import ./explain
import ./form { Form, Mistake }
import ./inventory {
  Details, Inventory, Item, ItemId, Pair, Side, Terms, differs_only_in_item, differs_only_in_items,
  differs_only_in_receipt, differs_only_in_rooms, is_split,
}
import ./outline { HeadingId }
import ./picker { Choice, Picker }
import ./replacement { count_replaced }
import ./rows { Entry, Row }
import ./trail { Trail }
import ./valuation { Facts, Quantity }

part editing, history, moving, removing, reviewing

pub type Saving = saved | due | failed(reason: Text)

pub type Dialog =
  | form(Purpose, Form)
  | picker(Goal, Picker)
  // If a review of the duplicates led here, it carries on afterward from that position.
  | removal(entry: Entry, review_at: Size?)
  // An undo or a redo that would take an item off the list.
  | retrace(Direction)
  | review(Review, at: Size)
  | payout
  | help
  | quit_unsaved

// The screen's loop copies this for each key, so what's large is frozen.
pub type App {
  pub readonly list: Frozen<Inventory>,
  pub readonly estimate: Frozen<Estimate>,
  pub readonly suspects: Frozen<List<Pair>>,
  pub readonly side: Side = :rooms,
  pub readonly rows: Frozen<List<Row>>,
  pub readonly selected: Size = 0,
  folded: Map<Side, Set<HeadingId>> = Map(),
  past: List<Step> = [],
  undone: List<Step> = [],
  // A message that's shown until the next key.
  pub notice: Text = "",
  pub readonly saving: Saving = :saved,
  // What this sitting last put in the list's file, or else what it first read there.
  pub readonly last_saved: Frozen<Inventory>,
  // The folders that hold versions of the list that something else wrote during this sitting,
  // with the latest last.
  pub set_aside: List<Text> = [],
  pub wants_estimate_saved: Bool = false,
  pub dialog: Dialog? = none,
  // The relative who is at the keyboard, or "" if they haven't said.
  pub readonly lister: Text = "",
}
  // The figures, the possible duplicates and the rows are always those of the current list.
  claim @estimate.value == Estimate.of(@list)
  claim @suspects.value == duplicates.find(@list)
  claim @rows.value == rows.of(@list, @side, folded_in(@folded, @side))

  // Whatever changes the list leaves it marked as not saved, and only a save takes that mark off.
  claim every method except [mark_saved] {
    if @saving is :saved { old @saving is :saved and identical(@list, old @list) }
  }

  // An earlier list is no longer taken for the program's own, once a later one has been written.
  claim if @saving is :saved { identical(@last_saved, @list) }
  claim every method except [mark_written, mark_saved] { identical(@last_saved, old @last_saved) }

  // Only a confirmed removal, undo or redo can drop an item. The other three are their helpers.
  claim every method except [confirm_removal, confirm_retrace, change, show_list, take_step] {
    keeps_all_but([], old @list, @list)
  }

  // What leaves the list as it was leaves undo and redo as they were, unless it's one of those two.
  claim every method except [retrace, confirm_retrace, take_step, remember] {
    if @list.value == (old @list).value {
      identical(@past, old @past) and identical(@undone, old @undone)
    }
  }

// Whether every item that was on the list still is, apart from these.
pub spec fn keeps_all_but(dropped: [Entry], before: Inventory, after: Inventory) -> Bool {
  every item in before.items { after.has_item(item.id) or dropped.has(:item(item.id)) }
}

fn folded_in(folded: Map<Side, Set<HeadingId>>, side: Side) -> Set<HeadingId> {
  folded.get(side) else Set()
}

pub fn App.new(take list: Inventory) -> App {
  first = Frozen.of(list)
  App {
    estimate: Frozen.of(Estimate.of(first)),
    suspects: Frozen.of(duplicates.find(first)),
    rows: Frozen.of(rows.of(first, :rooms)),
    last_saved: first,
    list: first,
  }
}

// Every change to the list comes through here. `apply` returns the entry to select afterward. If
// it fails, nothing has changed. If it leaves the list as it was, there's nothing to undo or save.
fn App.change<E>(
  edit self,
  action: Str,
  split_from: ItemId? = none,
  apply: fn(edit Inventory) -> Entry fails E,
) {
  var list = copy @list.value
  entry = apply(edit list)
  if list == @list.value { return @go_to(@side, entry) }
  @remember(Change { action, split_from })
  @show_list(Frozen.of(list), @side, entry)
}

fn App.show_list(edit self, take list: Frozen<Inventory>, side: Side, entry: Entry) {
  claim identical(@list, list)

  @estimate = Frozen.of(Estimate.of(list))
  @suspects = Frozen.of(duplicates.find(list))
  (@rows, @selected) = lay_out(list, side, edit @folded.get_or_insert(side, Set()), entry)
  @list = list
  @side = side
  @saving = :due
}

// The list is in its file, though it may not outlast a power cut until it's marked as saved.
pub fn App.mark_written(edit self) { @last_saved = @list }

pub fn App.mark_saved(edit self) {
  @mark_written()
  @saving = :saved
}

pub fn App.mark_failed(edit self, reason: Str) { @saving = :failed(reason) }

pub fn App.row(self) -> Row { @rows[@selected] }

pub fn App.select(edit self, row: Size) {
  require row < @rows.size

  @selected = row
}

pub fn App.step(edit self, by: Int) {
  if 0 <= @selected + by < @rows.size { @selected += by }
}

// The heading that an entry is, or that it's directly under in this view.
fn heading_of(list: Inventory, side: Side, entry: Entry) -> HeadingId {
  match entry {
    :heading(id) => id
    :item(id) => list.item(id).heading(side)
  }
}

fn App.selected_heading(self) -> HeadingId { heading_of(@list, @side, @row().entry) }

// Returns a view's rows and this entry's position in them, unfolding whatever hides it.
fn lay_out(
  list: Inventory,
  side: Side,
  edit folded: Set<HeadingId>,
  entry: Entry,
) -> (Frozen<List<Row>>, Size) {
  claim result.0.value == rows.of(list, side, folded)

  outline = list.outline(side)
  around = outline.trail(heading_of(list, side, entry)).map(at => outline.headings[at].id)
  folded.retain(id => outline.has(id) and (entry == :heading(id) or not around.has(id)))
  shown = rows.of(list, side, folded)
  selected = shown.find_where(row => row.entry == entry) else panic("nothing hides the entry")
  (Frozen.of(shown), selected)
}

// Shows this view with this entry selected.
fn App.go_to(edit self, side: Side, entry: Entry) {
  (@rows, @selected) = lay_out(@list, side, edit @folded.get_or_insert(side, Set()), entry)
  @side = side
}

// A selected item stays selected, which shows where it is in the other outline.
pub fn App.switch_view(edit self) {
  entry = @row().entry
  side = @side.other()
  @go_to(side, if entry is :item(_) { entry } else { :heading(@list.outline(side).top()) })
}

fn App.set_folded(edit self, id: HeadingId, is_folded: Bool) {
  edit folded = @folded.get_or_insert(@side, Set())
  _ = if is_folded { folded.add(id) } else { folded.swap_remove(id) }
  (@rows, @selected) = lay_out(@list, @side, edit folded, :heading(id))
}

pub fn App.is_folded(self, id: HeadingId) -> Bool {
  @folded.get(@side) is some(ids) and ids.has(id)
}

// Folds the selected heading, or if there's nothing to fold, goes out to the heading around it.
pub fn App.fold(edit self) {
  row = @row()
  has_contents = @rows.get(@selected + 1) is some(next) and next.depth > row.depth
  if row.entry is :heading(id) and has_contents and row.depth > 0 {
    @set_folded(id, true)
  } else if @rows[..@selected].find_last_where(above => above.depth < row.depth) is some(parent) {
    @selected = parent
  }
}

pub fn App.unfold(edit self) {
  if @row().entry is :heading(id) { @set_folded(id, false) }
}

// Whether this row of the policy view is cut by a limit of its own, and not just by inner ones.
pub fn App.limit_bites(self, row: Row) -> Bool {
  match row.entry {
    :heading(_) => @estimate.coverage.categories[row.at].over_limit() > 0
    :item(_) => @estimate.coverage.items[row.at].over_limit() > 0
  }
}

pub fn App.go_to_next_bite(edit self) {
  everything = rows.of(@list, :policy)
  entry = @row().entry
  start = if @side is :policy { everything.find_where(row => row.entry == entry) } else { none }
  split = start.map(at => at + 1) else 0
  next = (everything[split..] + everything[..split]).first_where(row => @limit_bites(row))?.entry
    else return @notice.add("No limit bites.")
  @go_to(:policy, next)
}
