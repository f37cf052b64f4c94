import system { FakeDisk }
import ./inventory { Details, Pair }
import ./model { Steps }
import ./replacement { Receipt }
import ./sample { household, towels }

with Fs, Disk, FileInfo, FileControl = FakeDisk.new()

fn write(contents: Str) { Fs.files["claim/inventory.json"] = copy contents.bytes }

test "a list reads back as it was saved" {
  _lock = lock("claim")
  expect load("claim").items.is_empty()
  save("claim", none, household())
  expect encode(load("claim")) == encode(household())
}

test "any list reads back with all that was entered" (steps: Steps, details: Details, name: Text) {
  var list = model.household_after(steps)
  place = list.add_heading(:rooms, list.places.top(), name)
  id = list.add_item(details, place, list.categories.top())
  list.keep_both(Pair(id, list.items[0].id))

  _lock = lock("claim")
  save("claim", none, list)
  expect load("claim") == list
}

test "a file that would make an item count twice, or not at all, is refused" {
  (good, bad) = each(
    (`"id":5,"details"`, `"id":4,"details"`),
    (`"place":3`, `"place":9`),
    (`"category":1`, `"category":9`),
    (`"id":4,"depth":2`, `"id":4,"depth":3`),
    (`"depth":1,"name":"Lounge"`, `"depth":0,"name":"Lounge"`),
    (`"quantity":6`, `"quantity":0`),
    (`"price":10.00`, `"price":-10.00`),
    (`"price":10.00`, `"cost":10.00`),
  )
  _lock = lock("claim")
  saved = json.encode(household())
  expect saved.contains(good)
  write(saved.replace(good, bad))
  expect load("claim") fails Unusable { .. }
}

test "a file that's empty or cut short is refused" {
  _lock = lock("claim")
  write(encode(household()).first_bytes(each(0, 100)))
  expect load("claim") fails Unusable { .. }
}

test "a file that's there but can't be read isn't taken for a new list" {
  _lock = lock("claim")
  save("claim", none, household())
  Fs.denied = ["claim/inventory.json"]
  expect load("claim") fails Unusable { .. }
}

test "a file with a receipt for more than were lost is refused" {
  var list = household()
  list.set_receipt(towels, Receipt { spent: 60, replaced: 6 })
  _lock = lock("claim")
  write(json.encode(list).replace(`"replaced":6`, `"replaced":7`))
  expect load("claim") fails Unusable { .. }
}
