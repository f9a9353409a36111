import random

fn Table.contents(self) -> Map<u32, u32> {
  var counts = Map<u32, u32>()
  @each((trigram, count) => { counts.get_or_insert(trigram, 0) += count })
  counts
}

fn halve_plainly(edit counts: Map<u32, u32>) {
  counts = Map.of_pairs(counts.map((trigram, count) => (trigram, count / 2)))
  counts.retain((_, count) => count > 0)
}

test "the lowest and highest trigrams are counted like any other" {
  trigram = each(trigram_of(0, 0, 0), trigram_of(63, 63, 63))
  var counts = Table.new(16)
  expect counts.count(trigram) == 0
  expect counts.add(trigram) == :first_time
  expect counts.add(trigram) == :again
  expect counts.count(trigram) == 2
}

// With two buckets, any trigram can use any slot, so the model knows just when the table is full.
test "the smallest table is a Map of 16 entries that halves when it's full" (seed: u32) {
  var rng = random.new(seed), counts = Table.new(16), model = Map<u32, u32>()
  for _ in 0..200 {
    trigram = u32(rng.below(1 + rng.below(24)) * 9973)
    while model.size == 16 and not model.has(trigram) { halve_plainly(edit model) }
    model.get_or_insert(trigram, 0) += 1
    _ = counts.add(trigram)
    expect counts.contents() == model
  }
}

test "a larger table loses counts only by halving them all" (seed: u32) {
  var rng = random.new(seed), counts = Table.new(64), model = Map<u32, u32>()
  trigrams = List.filled_by(120, _ => u32(rng.below(trigram_codes)))
  for _ in 0..500 {
    trigram = trigrams[rng.below(1 + rng.below(trigrams.size))]
    if counts.add(trigram) == :halved {
      halve_plainly(edit model)
      while model.values().sum() >= counts.contents().values().sum() { halve_plainly(edit model) }
    }

    model.get_or_insert(trigram, 0) += 1
    expect counts.count(trigram) == model.get(trigram)
  }

  expect counts.contents() == model
  expect trigrams.all(trigram => counts.count(trigram) == (model.get(trigram) else 0))
}

test "a table of common trigrams halves until one drops out" {
  var counts = Table.new(16)
  for trigram in 0..16 {
    for _ in 0..(if trigram == 0 { 4 } else { 80 }) { _ = counts.add(u32(trigram)) }
  }

  expect counts.add(99) == :halved
  expect (counts.count(0), counts.count(1), counts.count(99)) == (0, 10, 1)
}

test "a full count halves the table, and doesn't spill into its letters" {
  var counts = Table.new(16)
  for _ in 0..10 { _ = counts.add(8) }
  for _ in 0..16_383 { _ = counts.add(7) }
  expect counts.count(7) == 16_383
  expect counts.add(7) == :halved
  expect (counts.count(7), counts.count(8)) == (8192, 5)
}

// Trigram 1 fills its count, and with 40 kinds the table fills too.
test "counting on credit leaves the same table as counting one at a time" {
  var rng = random.new(each(0..3)), plain = Table.new(32), counts = Table.new(32)
  var credit = Credit.new(0)
  kinds = each(4, 40)
  for _ in 0..20_000 {
    trigram = if rng.chance(0.9) { 1 } else { u32(1 + rng.below(kinds)) }
    _ = plain.add(trigram)
    counts.add_on_credit(edit credit, trigram)
  }

  counts.settle(edit credit)
  expect counts == plain
  expect credit == Credit.new(0)
}

test "three quarters of the slots are used before the first halving" {
  var rng = random.new(each(0..5)), counts = Table.new(8192), used = 0
  loop {
    match counts.add(trigram_of(u8(rng.below(28)), u8(rng.below(28)), u8(rng.below(28)))) {
      :first_time => used += 1
      :again => {}
      :halved => break
    }
  }

  expect used >= 6144
}

test "slots that no table could have are refused" {
  var counts = Table.new(32)
  _ = counts.add(0)
  var slots = counts.slots()
  expect Table.from_slots(slots) == counts and slots[0] == pack(0, 1)

  match each(0..4) {
    0 => slots.push(0)  // A size that isn't a power of two
    1 => slots.swap(0, 8)  // The wrong bucket
    2 => slots[16] = pack(0, 5)  // One trigram in both of its buckets
    else => slots[counts.homes(9).1 * bucket_size] = pack(9, 0)  // No count
  }

  expect Table.from_slots(slots) is none
}

// Puts the slots in one at a time, and looks each up first.
fn is_table_plainly(slots: [u32]) -> Bool {
  var counts = Table.new(slots.size)
  for at, slot in slots {
    if slot == 0 { continue }
    home = at / bucket_size
    (left, right) = counts.homes(trigram_in(slot))
    if home != left and home != right { return false }
    if count_in(slot) == 0 or counts.count(trigram_in(slot)) > 0 { return false }
    counts.buckets[home][at % bucket_size] = slot
  }

  true
}

test "changed slots are refused just when a lookup wouldn't find each alone" (seed: u32) {
  var rng = random.new(seed), counts = Table.new(16 << rng.below(5))
  for _ in 0..rng.below(counts.slot_count()) { _ = counts.add(u32(rng.below(trigram_codes))) }
  var slots = counts.slots()
  (at, other) = (rng.below(slots.size), rng.below(slots.size))
  match rng.below(4) {
    0 => slots.swap(at, other)
    1 => slots[at] = slots[other]
    2 => slots[at] ^= u32(1) << rng.below(32)
    else => slots[at] = pack(u32(rng.below(3)), u32(rng.below(2)))
  }

  expect Table.from_slots(slots)?.slots() == (if is_table_plainly(slots) { slots } else { none })
}
