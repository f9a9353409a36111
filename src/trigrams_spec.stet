// The terms that the table's claims are stated in.

part of trigrams

// Whether a slot has a count for this trigram.
spec fn holds(slot: u32, trigram: Trigram) -> Bool { slot != 0 and trigram_in(slot) == trigram }

// Each slot is empty, or has a count and is in one of its trigram's buckets.
spec fn are_at_home(buckets: [Bucket]) -> Bool {
  require 2 <= buckets.size <= 1 << 16

  every at in 0..buckets.size {
    every lane in 0..bucket_size { is_at_home(buckets[at][lane], at, buckets.size) }
  }
}

spec fn is_at_home(slot: u32, at: Int, size: BucketCount) -> Bool {
  (left, right) = homes(size, trigram_in(slot))
  slot == 0 or (count_in(slot) > 0 and (at == left or at == right))
}

// No trigram has two slots.
spec fn are_distinct(buckets: [Bucket]) -> Bool {
  every a in 0..buckets.size {
    every b in 0..buckets.size {
      every i in 0..bucket_size {
        every j in 0..bucket_size {
          if clash(buckets[a][i], buckets[b][j]) { a == b and i == j }
        }
      }
    }
  }
}

spec fn clash(a: u32, b: u32) -> Bool { a != 0 and holds(b, trigram_in(a)) }

// A trigram's count, found by looking at every slot.
pub spec fn Table.stored(self, trigram: Trigram) -> Int {
  opaque

  claim 0 <= result <= max_count
  claim every at in 0..@buckets.size {
    every lane in 0..bucket_size {
      if holds(@buckets[at][lane], trigram) { result == count_in(@buckets[at][lane]) }
    }
  }

  claim result == 0 or any at in 0..@buckets.size {
    any lane in 0..bucket_size { holds(@buckets[at][lane], trigram) }
  }

  for bucket in @buckets {
    for slot in bucket {
      if holds(slot, trigram) { return count_in(slot) }
    }
  }

  0
}

// This many empty any table.
type Halvings = Int where 0 <= it <= count_bits

// Whether a trigram could be counted once more, after the table had been halved so many times.
pub spec fn Table.has_room(self, trigram: Trigram, halvings: Halvings) -> Bool {
  count = @stored(trigram) >> halvings
  (left, right) = @homes(trigram)
  if count > 0 { return count < max_count }
  any lane in 0..bucket_size {
    count_in(@buckets[left][lane]) >> halvings == 0
      or count_in(@buckets[right][lane]) >> halvings == 0
  }
}

// The fewest halvings that make room for a trigram.
pub spec fn Table.halvings_for(self, trigram: Trigram) -> Halvings {
  opaque

  claim @has_room(trigram, result)
  claim every fewer in 0..result { not @has_room(trigram, fewer) }

  for halvings in 0..count_bits {
    if @has_room(trigram, halvings) { return halvings }
  }

  count_bits
}

// Whether this has the counts of `before`, halved as often as was needed, and one more `trigram`.
pub spec fn Table.is_after_adding(self, before: Table, trigram: Trigram) -> Bool {
  halvings = before.halvings_for(trigram)
  every other: Trigram {
    @stored(other) == (before.stored(other) >> halvings) + Int(other == trigram)
  }
}

// How many of a trigram's counts haven't been used yet.
pub spec fn Credit.left(self, trigram: Trigram) -> Int { @unused.get(trigram) else 0 }

// Whether the table has counted all that's left of a credit, and each trigram at least once
// besides.
pub spec fn Table.backs(self, credit: Credit) -> Bool {
  every trigram: Trigram {
    credit.left(trigram) == 0 or (trigram != 0 and credit.left(trigram) < @stored(trigram))
  }
}

// What a trigram's count will be once a credit is settled.
pub spec fn Table.net(self, credit: Credit, trigram: Trigram) -> Int {
  @stored(trigram) - credit.left(trigram)
}

// The table without what's left of a credit.
pub spec fn Table.settled(self, credit: Credit) -> Table {
  opaque

  require @backs(credit)

  claim is_settled(@buckets, result.buckets, credit)
  claim every trigram: Trigram { result.stored(trigram) == @net(credit, trigram) }

  buckets = @buckets.map(bucket => settled_bucket(bucket, credit))
  proof settling_keeps_a_table(self, buckets, credit)
  proof settling_takes_back(self, Table { buckets }, credit, 0)
  Table { buckets }
}

spec fn is_settled(before: [Bucket], after: [Bucket], credit: Credit) -> Bool {
  after.size == before.size and every at in 0..before.size {
    every lane in 0..bucket_size { after[at][lane] == settled_slot(before[at][lane], credit) }
  }
}

spec fn settled_bucket(bucket: Bucket, credit: Credit) -> Bucket {
  opaque

  claim every lane in 0..bucket_size { result[lane] == settled_slot(bucket[lane], credit) }

  var slots = bucket
  for lane in 0..bucket_size { slots[lane] = settled_slot(bucket[lane], credit) }
  slots
}

spec fn settled_slot(slot: u32, credit: Credit) -> u32 {
  u32(max(slot - credit.left(trigram_in(slot)), 0))
}

spec fn are_slots_of(slots: [u32], buckets: [Bucket]) -> Bool {
  slots.size == buckets.size * bucket_size and every at in 0..buckets.size {
    every lane in 0..bucket_size { slots[at * bucket_size + lane] == buckets[at][lane] }
  }
}
