// Adding and editing through forms.
part of app

// What a form is for. A new entry goes under the heading that its case holds.
pub type Purpose =
  | new_item(HeadingId)
  | item(ItemId)
  | receipt(ItemId)
  | move_some(ItemId)
  | new_heading(HeadingId)
  | heading(HeadingId)
  | lister

pub fn App.ask_who(edit self) { @dialog = :form(:lister, form.for_lister()) }

pub fn App.begin_item(edit self) {
  under = @selected_heading()
  details = Details { name: "", listed_by: @lister, facts: Facts {} }
  @dialog = :form(
    :new_item(under),
    form.for_item("New item in {@list.outline(@side).name(under)}", details),
  )
}

pub fn App.begin_heading_inside(edit self) { @begin_heading(@selected_heading()) }

pub fn App.begin_heading_beside(edit self) {
  @begin_heading(@list.outline(@side).around(@selected_heading()))
}

fn App.begin_heading(edit self, parent: HeadingId) {
  title = "New {@side.noun} in {@list.outline(@side).name(parent)}"
  @dialog = :form(:new_heading(parent), heading_form(@side, title, "", Terms {}))
}

pub fn App.begin_edit(edit self) {
  @dialog = match @row().entry {
    :item(id) => :form(:item(id), form.for_item("Edit item", @list.item(id).details))
    :heading(id) => {
      name = @list.outline(@side).name(id)
      (title, terms) = ("Edit {@side.noun}", @list.terms_of(id))
      :form(
        :heading(id),
        if has_deductible(@list, @side, id) {
          form.for_policy(title, name, terms, @list.deductible)
        } else {
          heading_form(@side, title, name, terms)
        },
      )
    }
  }
}

pub fn App.begin_receipt(edit self) {
  :item(id) = @row().entry else return @notice.add("Only an item can have a receipt.")
  item = @list.item(id)
  title = "Receipt for {explain.name_and_count(item.details)}"
  @dialog = :form(:receipt(id), form.for_receipt(title, item.receipt))
}

fn has_deductible(list: Inventory, side: Side, heading: HeadingId) -> Bool {
  side is :policy and heading == list.categories.top()
}

fn heading_form(side: Side, title: Str, name: Str, terms: Terms) -> Form {
  match side {
    :rooms => form.for_place(title, name)
    :policy => form.for_category(title, name, terms)
  }
}

// Closes the open form and acts on it, or else marks the field that can't be read.
pub fn App.send_form(edit self) {
  some(:form(purpose, filled)) = copy @dialog else panic("a form is open")
  @dialog = none
  @act_on(purpose, filled) catch mistake {
    @dialog = :form(purpose, Form { ..filled, mistake: mistake.field })
  }
}

fn App.act_on(edit self, purpose: Purpose, filled: Form) {
  claim if fails { identical(@list, old @list) }

  // An item's form changes that item alone, to what was typed.
  claim if succeeds and purpose is :item(id) {
    differs_only_in_item(old @list, @list, id)
      and @list.item(id).details == filled.edited((old @list).item(id).details)
      and @list.item(id).receipt == (old @list).item(id).receipt
  }

  // A receipt's form changes that receipt alone, to what was typed. So by
  // `estimate.receipts_come_later`, it changes neither view's figures, nor Payable now.
  claim if succeeds and purpose is :receipt(id) {
    differs_only_in_receipt(old @list, @list, id)
      and @list.item(id).receipt == filled.receipt((old @list).item(id).details.facts.quantity)
  }

  // So by `estimate.rooms_are_ignored`, adding or renaming a place changes no estimate.
  claim if old @side is :rooms and purpose is :new_heading(_) | :heading(_) {
    differs_only_in_rooms(old @list, @list)
  }

  side = @side
  match purpose {
    :lister => @lister = filled.text(:lister)
    :new_item(under) => @change("adding {filled.name()}", (edit list) => {
      // In the other view it waits at the top, until it's sorted there.
      id = list.add_item(filled.details(), list.places.top(), list.categories.top())

      // allow(slow-guard): it's checked once for each change
      list.move_item(id, side, under)
      :item(id)
    })
    :item(id) => @change("editing {filled.name()}", (edit list) => {
      details = filled.edited(list.item(id).details)
      if details.facts.quantity < count_replaced(list.item(id).receipt) {
        fail Mistake { field: :quantity }
      }

      list.set_details(id, details)
      :item(id)
    })
    :receipt(id) => {
      details = @list.item(id).details
      receipt = filled.receipt(details.facts.quantity)
      @change("editing the receipt for {details.name}", (edit list) => {
        // allow(slow-guard): it's checked once for each change
        list.set_receipt(id, receipt)
        :item(id)
      })
    }
    :move_some(id) => {
      item = @list.item(id)
      count = filled.count_to_move(item.details.facts.quantity, count_replaced(item.receipt))
      @ask_where_to(id, count)
    }
    :new_heading(parent) => @change("adding {filled.name()}", (edit list) => {
      id = list.add_heading(side, parent, filled.name())

      // allow(slow-guard): it's checked once for each change
      if side is :policy { list.set_terms(id, filled.terms()) }
      :heading(id)
    })
    :heading(id) => @change("editing {filled.name()}", (edit list) => {
      list.rename_heading(side, id, filled.name())

      // A category may have no terms stored, and storing blank ones would count as a change.
      // allow(slow-guard): it's checked once for each change
      if side is :policy and filled.terms() != list.terms_of(id) {
        list.set_terms(id, filled.terms())
      }

      if has_deductible(list, side, id) { list.set_deductible(filled.deductible()) }
      :heading(id)
    })
  }
}
