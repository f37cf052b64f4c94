#!/usr/bin/env python3
"""Opens a list of 10,000 items in the built program, $PROGRAM, changes it and saves the estimate.

The totals and the payment are checked against exact fractions that are worked out here.
"""
import csv
import fcntl
import json
import math
import os
import pty
import random
import signal
import struct
import subprocess
import termios
import time
from fractions import Fraction

ITEMS, ROOMS, SHELVES, CATEGORIES = 10_000, 40, 24, 30
rng = random.Random(1)
signal.alarm(120)


def outline(top, outer_count, inner_count):
    headings = [(0, top)]
    for outer in range(outer_count):
        headings.append((1, f"Outer {outer}"))
        headings += [(2, f"Inner {outer}.{inner}") for inner in range(inner_count)]
    return [{"id": at + 1, "depth": depth, "name": name} for at, (depth, name) in enumerate(headings)]


places, categories = outline("Home", ROOMS, SHELVES), outline("Whole policy", CATEGORIES, 1)
limits = {heading["id"]: [16_000_000, 420_000, 205_000][heading["depth"]] for heading in categories}
terms = [[id, {"limit": limit, "each_item": {"yearly_allowance": 7, "max_allowance": 80}}]
         for id, limit in limits.items()]

# Names that share so few words make the most work for the search for duplicates.
words = ["book", "shirt", "plate", "cushion", "lamp", "toy", "blue", "small", "wooden", "old"]
items = [{
    "id": id,
    "details": {
        "name": " ".join(rng.sample(words, 2)) + f" {id}",
        "listed_by": rng.choice(["Ann", "Bo", "Cy"]),
        "facts": {"quantity": rng.randint(1, 9), "price": rng.randint(1, 999), "age": rng.randint(0, 200)},
    },
    "place": rng.choice(places)["id"],
    "category": rng.choice(categories)["id"],
} for id in range(1, ITEMS + 1)]

for item in items[::3]:
    facts = item["details"]["facts"]
    replaced = rng.randint(1, facts["quantity"])
    item["receipt"] = {"spent": rng.randint(0, facts["price"] * replaced * 5 // 4), "replaced": replaced}

# The most articles that an item can have, in many kept pairs. Rounded apart, its parts would gain a cent.
most = items[7778]
most["details"]["facts"] = {"quantity": 999_999, "price": 1, "age": 1}
kept = [[id, most["id"]] for id in range(1, 1001)]

os.mkdir("claim")
with open("claim/inventory.json", "w") as file:
    json.dump({"places": {"headings": places}, "categories": {"headings": categories},
               "terms": terms, "items": items, "told_apart": kept}, file)

notes = b"Receipt in the blue folder \xff\r\n" * ITEMS
with open("claim/estimate.csv", "wb") as file:
    file.write(notes)

started = time.time()
keyboard, terminal = pty.openpty()
fcntl.ioctl(terminal, termios.TIOCSWINSZ, struct.pack("4H", 24, 120, 0, 0))
program = subprocess.Popen([os.environ["PROGRAM"]], stdin=terminal, stdout=terminal, stderr=terminal)
os.close(terminal)
screen = b""
while b"listing?" not in screen:
    screen += os.read(keyboard, 65536)
opened = time.time()

# Add an item, move another to a new room, look at its form, keep two pairs of suspects and reopen
# one. Then have the policy pay replacement, with a deductible and a higher limit, give an item a
# receipt, move some of another, undo and redo that, look at what's paid, and save the estimate twice.
# Esc is sent as a sequence of its own, since with the next key behind it, it would be read as Alt.
os.write(keyboard, b"Di\raPiano\t5000\r/ 7777,\rmInner 3.4\re\rdkk\x1b[27uDo\x1b[27ub\t\t"
         b"/whole\re\t\x1599000000\t\t\t\tyes\t1500000\r/ 7778,\rR123\t1\tBlue folder\r"
         b"/ 7779,\rM6\rInner 3.4\ruyrjjjPPssq")
limits[1], deductible = 99_000_000, 1_500_000
items[7777]["receipt"] = {"spent": 123, "replaced": 1}
try:
    while chunk := os.read(keyboard, 65536):
        screen += chunk
except OSError:
    pass  # On Linux, this is how a read says that the program has closed the terminal.
assert program.wait() == 0 and b"panic" not in screen
print(f"opened in {opened - started:.1f} s, and did the rest in {time.time() - opened:.1f} s")

with open("claim/inventory.json") as file:
    saved = json.load(file)
assert len(saved["items"]) == ITEMS + 2 and len(saved["told_apart"]) == 2 * len(kept) + 2
assert [saved["items"][at]["details"]["facts"]["quantity"] for at in (7778, -1)] == [999_993, 6]
assert places[saved["items"][7776]["place"] - 1]["name"] == "Inner 3.4"

assert [name for name in os.listdir("claim") if "edited" in name] == ["estimate-edited-1.csv"]
with open("claim/estimate-edited-1.csv", "rb") as file:
    assert file.read() == notes


def loss(facts, count):
    kept = 1 - min(Fraction(7 * facts["age"], 1200), Fraction(80, 100))
    return math.floor(facts["price"] * 100 * count * kept + Fraction(1, 2))


def totals(bought):
    """The total before and after the limits. `bought` gives an item's count replaced, and their cost."""
    own = {id: 0 for id in limits}
    own[1] = 5000 * 100
    for item in items:
        facts = item["details"]["facts"]
        count, spent = bought(facts, item.get("receipt", {"spent": 0, "replaced": 0}))
        gain = max(min(spent, facts["price"] * count) * 100 - loss(facts, count), 0)
        own[item["category"]] += loss(facts, facts["quantity"]) + gain

    def allowed(id, inner):
        return min(own[id] + inner, limits[id] * 100)

    inner = sum(allowed(id, allowed(id + 1, 0)) for id in range(2, len(categories), 2))
    return sum(own.values()), allowed(1, inner)


stages = [
    totals(lambda facts, receipt: (0, 0)),
    totals(lambda facts, receipt: (receipt["replaced"], receipt["spent"])),
    totals(lambda facts, receipt: (
        facts["quantity"], receipt["spent"] + facts["price"] * (facts["quantity"] - receipt["replaced"]))),
]
total_loss, estimate = stages[0]
with open("claim/estimate.csv", encoding="utf-8-sig", newline="") as file:
    rows = list(csv.DictReader(file))
assert sum(1 for row in rows if row["Loss"]) == ITEMS + 2
assert sum(Fraction(row["Loss"] or 0) for row in rows) * 100 == total_loss
assert sum(Fraction(row["Estimate"]) for row in rows) * 100 == estimate
assert sum(Fraction(row["Spent"] or 0) for row in rows) == sum(
    item["receipt"]["spent"] for item in items if "receipt" in item)

now, with_receipts, in_the_end = (min(after, before - deductible * 100) for before, after in stages)
assert 0 < now < with_receipts < in_the_end
with open("claim/estimate.txt") as file:
    page = " ".join(file.read().split())
for label, cents in [("Payable now", now), ("Due on receipts", with_receipts - now),
                     ("Still held back", in_the_end - with_receipts)]:
    assert f"{label} {cents // 100:,}.{cents % 100:02} " in page
