// A small household for other tests to start from.
import ./inventory { Details, Inventory, ItemId, Terms }
import ./outline { HeadingId }
import ./valuation { Facts, ItemTerms }

pub const home = HeadingId(1)
pub const lounge = HeadingId(2)
pub const bedroom = HeadingId(3)
pub const drawer = HeadingId(4)

pub const whole_policy = HeadingId(1)
pub const furniture = HeadingId(2)
pub const valuables = HeadingId(3)
pub const jewelry = HeadingId(4)

pub const sofa = ItemId(1)
pub const ring = ItemId(2)
pub const earrings = ItemId(3)
pub const painting = ItemId(4)
pub const towels = ItemId(5)

// The loss is 900 + 1,800 + 600 + 1,500 + 60 = 4,860. The ring is held to 1,500, then the jewelry
// to 2,000, and then the valuables to 3,000, which leaves 3,960.
pub fn household() -> Inventory {
  var list = Inventory.new()
  _ = list.add_heading(:rooms, home, "Lounge")
  _ = list.add_heading(:rooms, home, "Bedroom")
  _ = list.add_heading(:rooms, bedroom, "Top drawer")

  _ = list.add_heading(:policy, whole_policy, "Furniture")
  _ = list.add_heading(:policy, whole_policy, "Valuables")
  _ = list.add_heading(:policy, valuables, "Jewelry")
  list.set_terms(whole_policy, Terms { limit: 50_000 })
  list.set_terms(furniture, Terms {
    each_item: ItemTerms { yearly_allowance: 10, max_allowance: 80 },
  })

  list.set_terms(valuables, Terms { limit: 3000 })
  list.set_terms(jewelry, Terms { limit: 2000, each_item: ItemTerms { item_limit: 1500 } })

  _ = list.add_item(by("Ann", "Sofa", Facts { price: 1200, age: 30 }), lounge, furniture)
  _ = list.add_item(by("Ann", "Gold ring", Facts { price: 1800 }), drawer, jewelry)
  _ = list.add_item(by("Bo", "Earrings", Facts { price: 300, quantity: 2 }), drawer, jewelry)
  _ = list.add_item(by("Bo", "Oil painting", Facts { price: 1500 }), lounge, valuables)
  _ = list.add_item(by("Bo", "Towels", Facts { price: 10, quantity: 6 }), bedroom, whole_policy)
  list
}

pub fn by(listed_by: Str, name: Str, facts: Facts = Facts {}) -> Details {
  Details { name, listed_by, facts }
}
