part of trigrams

// Whether `after` is `before` with one trigram's count raised, and no other bit changed.
spec fn is_raised(before: [Bucket], after: [Bucket], trigram: Trigram, times: Int) -> Bool {
  after.size == before.size and every at in 0..before.size {
    every lane in 0..bucket_size {
      after[at][lane] == before[at][lane] + if holds(before[at][lane], trigram) { times } else { 0 }
    }
  }
}

// Whether each slot has kept its trigram and some count, or else been emptied.
spec fn keeps_trigrams(before: [Bucket], after: [Bucket]) -> Bool {
  after.size == before.size and every at in 0..before.size {
    every lane in 0..bucket_size {
      slot = after[at][lane]
      slot == 0 or (count_in(slot) > 0 and holds(before[at][lane], trigram_in(slot)))
    }
  }
}

proof fn raising_keeps_a_table(before: Table, after: [Bucket], trigram: Trigram, times: Count) {
  require is_raised(before.buckets, after, trigram, times)
  require before.stored(trigram) + times <= max_count

  claim keeps_trigrams(before.buckets, after)
  claim are_at_home(after) and are_distinct(after)
}

proof fn raising_changes_one_count(before: Table, after: Table, trigram: Trigram, times: Count) {
  require is_raised(before.buckets, after.buckets, trigram, times)
  require times == 0 or 0 < before.stored(trigram) <= max_count - times

  claim every other: Trigram {
    after.stored(other) == before.stored(other) + if other == trigram { times } else { 0 }
  }
}

proof fn shifting_scales(hash: u32, size: BucketCount) {
  require size.is_power_of_two()

  claim (hash >> 1) >> u32(size >> 1).leading_zeros() == (Int(hash) * (size >> 1)) >> 32
}

spec fn is_marked(seen: Bitmap, trigram: Trigram) -> Bool {
  (seen[trigram >> 6] >> (trigram & 63)) & 1 == 1
}

// Whether a slot is among the first `count`.
spec fn is_among(at: Int, lane: Int, count: Int) -> Bool { at * bucket_size + lane < count }

spec fn has_seen_first(seen: Bitmap, buckets: [Bucket], count: Int) -> Bool {
  every trigram: Trigram {
    is_marked(seen, trigram) == any at in 0..buckets.size {
      any lane in 0..bucket_size {
        is_among(at, lane, count) and holds(buckets[at][lane], trigram)
      }
    }
  }
}

spec fn are_first_distinct(buckets: [Bucket], count: Int) -> Bool {
  every a in 0..buckets.size {
    every b in 0..buckets.size {
      every i in 0..bucket_size {
        every j in 0..bucket_size {
          if is_among(a, i, count)
              and is_among(b, j, count)
              and clash(buckets[a][i], buckets[b][j]) {
            a == b and i == j
          }
        }
      }
    }
  }
}

// Whether `after` is `before` with every count halved so many times.
spec fn is_halved(before: [Bucket], after: [Bucket], times: Halvings) -> Bool {
  keeps_trigrams(before, after) and every at in 0..before.size {
    every lane in 0..bucket_size {
      count_in(after[at][lane]) == count_in(before[at][lane]) >> times
    }
  }
}

proof fn halving_again(first: [Bucket], before: [Bucket], after: [Bucket], times: Halvings) {
  require times < count_bits, is_halved(first, before, times), is_halved(before, after, 1)

  claim is_halved(first, after, times + 1)
}

proof fn halving_makes_room(before: Table, after: Table, trigram: Trigram, times: Halvings) {
  require is_halved(before.buckets, after.buckets, times)

  claim every other: Trigram { after.stored(other) == before.stored(other) >> times }
  claim after.has_room(trigram, 0) == before.has_room(trigram, times)
}

spec fn has_found(found: u32, lanes: [u32], count: Int) -> Bool {
  found == count or (found == 0 and every lane in lanes { lane == 0 })
}

spec fn is_merged(both: u32, a: u32, b: u32) -> Bool {
  if a == 0 or b == 0 or a == b { both == max(a, b) }
}

// Whether the first `count` slots have been settled, and `credit` has what was `owed` for the rest.
spec fn are_first_settled(
  before: [Bucket],
  owed: Credit,
  after: [Bucket],
  credit: Credit,
  count: Int,
) -> Bool {
  after.size == before.size
    and (every at in 0..before.size {
      every lane in 0..bucket_size {
        slot = before[at][lane]
        trigram = trigram_in(slot)
        if is_among(at, lane, count) {
          after[at][lane] == settled_slot(slot, owed) and credit.left(trigram) == 0
        } else {
          after[at][lane] == slot and credit.left(trigram) == owed.left(trigram)
        }
      }
    })
    and every trigram: Trigram { credit.left(trigram) <= owed.left(trigram) }
}

proof fn settling_keeps_a_table(before: Table, after: [Bucket], credit: Credit) {
  require before.backs(credit), is_settled(before.buckets, after, credit)

  claim every at in 0..after.size {
    every lane in 0..bucket_size {
      slot = before.buckets[at][lane]
      trigram_in(after[at][lane]) == trigram_in(slot)
        and count_in(after[at][lane]) == count_in(slot) - credit.left(trigram_in(slot))
        and (count_in(after[at][lane]) == 0) == (slot == 0)
    }
  }

  claim are_at_home(after) and are_distinct(after)
}

proof fn settling_takes_back(before: Table, after: Table, credit: Credit, trigram: Trigram) {
  require before.backs(credit), is_settled(before.buckets, after.buckets, credit)

  claim every other: Trigram { after.stored(other) == before.net(credit, other) }
  claim if credit.left(trigram) > 0 or before.has_room(trigram, 0) {
    after.halvings_for(trigram) == 0
  }

  settling_keeps_a_table(before, after.buckets, credit)
  prove every other: Trigram { after.stored(other) == before.net(credit, other) }
  prove if credit.left(trigram) > 0 or before.has_room(trigram, 0) { after.has_room(trigram, 0) }
}
