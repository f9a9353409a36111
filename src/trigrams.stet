// A hash table of fixed size that counts three-letter sequences.
//
// A slot is 32 bits: three letters of 6 bits each, above a count of 14 bits. An empty slot is 0.
// Slots come in buckets of eight, and a trigram lives in one of two buckets. So a lookup is always
// two probes, and a slot can be emptied without moving any other.

part trigrams_spec, proofs/trigrams

pub const letter_bits = 6
pub const letter_codes = 1 << letter_bits
const trigram_codes = 1 << (3 * letter_bits)
const count_bits = 14
pub const max_count = (1 << count_bits) - 1
const bucket_size = 8
const left_multiplier: u32 = 0x9e37_79b1
const right_multiplier: u32 = 0x85eb_ca6b

pub type Letter = u8 where it < letter_codes
pub type Trigram = u32 where it < trigram_codes
pub type Count = u32 where it <= max_count

// The smallest table has two buckets, and the largest has two slots for every possible trigram.
pub type SlotCount = Int where 2 * bucket_size <= it <= 2 * trigram_codes and it.is_power_of_two()

type Bucket = [u32; bucket_size]
type BucketCount = Int where 2 <= it <= 1 << 16

pub fn trigram_of(a: Letter, b: Letter, c: Letter) -> Trigram {
  claim letters_of(result) == (a, b, c)

  (u32(a) << (2 * letter_bits)) | (u32(b) << letter_bits) | u32(c)
}

pub fn letters_of(trigram: Trigram) -> (Letter, Letter, Letter) {
  mask: u32 = letter_codes - 1
  (u8(trigram >> (2 * letter_bits)), u8((trigram >> letter_bits) & mask), u8(trigram & mask))
}

fn pack(trigram: Trigram, count: Count) -> u32 {
  claim trigram_in(result) == trigram and count_in(result) == count

  (trigram << count_bits) | count
}

fn trigram_in(slot: u32) -> Trigram { slot >> count_bits }
fn count_in(slot: u32) -> Count { slot & max_count }

fn halved(slot: u32) -> u32 {
  claim count_in(result) == count_in(slot) / 2
  claim if count_in(slot) >= 2 { trigram_in(result) == trigram_in(slot) } else { result == 0 }

  count = count_in(slot) >> 1
  if count == 0 { 0 } else { pack(trigram_in(slot), count) }
}

pub type Table { buckets: List<Bucket> } where 2 <= buckets.size <= 1 << 16
  claim @buckets.size.is_power_of_two()
  claim are_at_home(@buckets)
  claim are_distinct(@buckets)

// What adding a trigram did. After `halved`, any count may have changed.
pub type Added = first_time | again | halved

pub fn Table.new(slots: SlotCount) -> Table {
  claim result.slot_count() == slots
  claim every trigram: Trigram { result.stored(trigram) == 0 }

  Table { buckets: empty_buckets(slots) }
}

fn empty_buckets(slots: SlotCount) -> List<Bucket> {
  claim result.size * bucket_size == slots and result.size.is_power_of_two()

  List.filled(slots / bucket_size, [u32(0); bucket_size])
}

pub fn Table.slot_count(self) -> Int { @buckets.size * bucket_size }

// A trigram's two buckets, one in each half of the table.
inline fn Table.homes(self, trigram: Trigram) -> (Size, Size) { homes(@buckets.size, trigram) }

inline fn homes(size: BucketCount, trigram: Trigram) -> (Size, Size) {
  claim result.0 < size >> 1 <= result.1 < size

  half = size >> 1
  left = Int(trigram *% left_multiplier)
  right = Int(trigram *% right_multiplier)
  ((left * half) >> 32, half + ((right * half) >> 32))
}

// A trigram's count in one of eight lanes, and 0 in the rest. It takes no branch.
inline fn Table.probe(self, trigram: Trigram) -> [u32; bucket_size] {
  claim every lane in 0..bucket_size { result[lane] == 0 or result[lane] == @stored(trigram) }
  claim any lane in 0..bucket_size { result[lane] == @stored(trigram) }

  (left, right) = @homes(trigram)
  var lanes = [u32(0); bucket_size]
  for lane in 0..bucket_size {
    lanes[lane] = count_in_either(@buckets[left][lane], @buckets[right][lane], trigram)
  }

  lanes
}

inline fn count_in_either(a: u32, b: u32, trigram: Trigram) -> Count {
  claim result == max(
    if holds(a, trigram) { count_in(a) } else { 0 },
    if holds(b, trigram) { count_in(b) } else { 0 },
  )

  // Subtracting the next trigram wraps this one's slot round to the top, above any other slot.
  next = (trigram + 1) <<% count_bits
  count_in(max(max(a -% next, b -% next), ~u32(max_count)))
}

pub inline fn Table.count(self, trigram: Trigram) -> Count {
  claim result == @stored(trigram)

  lanes = @probe(trigram)
  var found: u32 = 0
  for lane in 0..bucket_size { found |= lanes[lane] }
  count_in(found)
}

// A count from each of two tables. Their lanes are combined together, in the halves of a number.
pub inline fn count_both(a: Table, in_a: Trigram, b: Table, in_b: Trigram) -> (Count, Count) {
  claim result.0 == a.stored(in_a) and result.1 == b.stored(in_b)

  low = a.probe(in_a)
  high = b.probe(in_b)
  var found: u32 = 0
  for lane in 0..bucket_size {
    invariant has_found(count_in(found), low[..lane], a.stored(in_a))
    invariant has_found(found >> (32 - count_bits), high[..lane], b.stored(in_b))

    found = merged(found, low[lane], high[lane])
  }

  (count_in(found), found >> (32 - count_bits))
}

// Puts two more lanes into the halves of `both`.
inline fn merged(both: u32, low: u32, high: u32) -> u32 {
  proved require low <= max_count and high <= max_count

  claim is_merged(count_in(result), count_in(both), low)
  claim is_merged(result >> (32 - count_bits), both >> (32 - count_bits), high)

  both | low | (high <<% (32 - count_bits))
}

// Counts a trigram once more, unless it's new or its count is full.
pub inline fn Table.increment(edit self, trigram: Trigram) -> Bool {
  claim @slot_count() == (old self).slot_count()
  claim result == (0 < (old self).stored(trigram) < max_count)
  claim if result { (old self).halvings_for(trigram) == 0 } else { self == old self }
  claim every other: Trigram {
    @stored(other) == (old self).stored(other) + Int(result and other == trigram)
  }

  (left, right) = @homes(trigram)
  prove if 0 < @stored(trigram) < max_count { @has_room(trigram, 0) }
  spec times = u32(0 < @stored(trigram) < max_count)
  var first = @buckets[left], second = @buckets[right], found: u32 = 0
  for lane in 0..bucket_size {
    invariant every i in 0..bucket_size {
      first[i] == @buckets[left][i] + Int(i < lane and can_increment(@buckets[left][i], trigram))
    }

    invariant every i in 0..bucket_size {
      second[i] == @buckets[right][i] + Int(i < lane and can_increment(@buckets[right][i], trigram))
    }

    invariant (found != 0) == any i in 0..lane {
      can_increment(@buckets[left][i], trigram) or can_increment(@buckets[right][i], trigram)
    }

    is_first = can_increment(first[lane], trigram)
    is_second = can_increment(second[lane], trigram)

    // A vector's test gives -1, so subtracting that is the quickest way to add 1.
    first[lane] -%= if is_first { ~u32(0) } else { 0 }
    second[lane] -%= if is_second { ~u32(0) } else { 0 }
    found |= if is_first | is_second { u32(1) << lane } else { 0 }
  }

  @buckets[left] = first
  @buckets[right] = second
  prove (found != 0) == (times == 1)
  proof raising_keeps_a_table(old self, @buckets, trigram, times)
  proof raising_changes_one_count(old self, self, trigram, times)
  found != 0
}

inline fn can_increment(slot: u32, trigram: Trigram) -> Bool {
  claim result == (trigram_in(slot) == trigram and 0 < count_in(slot) < max_count)

  // Subtracting this wraps the counts that have room round to the lowest signed numbers.
  offset = pack(trigram, 1) ^ (1 << 31)
  i32.wrap(slot -% offset) < i32.min_value() + (max_count - 1)
}

// Counts a trigram once more, after halving every count as often as it takes to make room.
pub fn Table.add(edit self, trigram: Trigram) -> Added {
  spec halvings = (old self).halvings_for(trigram)

  claim @slot_count() == (old self).slot_count()
  claim terminates
  claim result
    == if halvings > 0 {
      :halved
    } else if (old self).stored(trigram) > 0 {
      :again
    } else {
      :first_time
    }

  claim @is_after_adding(old self, trigram)

  if @add_if_room(trigram) is some(added) { return added }

  spec var done = 0
  loop {
    invariant 0 <= done < halvings and is_halved(old @buckets, @buckets, done)
    decreases halvings - done

    spec before = self
    @halve()
    proof halving_again(old @buckets, before.buckets, @buckets, done)
    spec done += 1
    proof halving_makes_room(old self, self, trigram, done)
    if @add_if_room(trigram) is not none { return :halved }
  }
}

// Returns none if both of a new trigram's buckets are full, or an old one's count is.
fn Table.add_if_room(edit self, trigram: Trigram) -> Added? {
  claim @slot_count() == (old self).slot_count()
  claim (result is not none) == (old self).has_room(trigram, 0)
  claim if result is none { self == old self }
  claim if result is some(added) {
    added == (if (old self).stored(trigram) > 0 { :again } else { :first_time })
      and every other: Trigram {
        @stored(other) == (old self).stored(other) + Int(other == trigram)
      }
  }

  if @increment(trigram) { return :again }
  if @count(trigram) > 0 { return none }

  // Choosing the emptier bucket keeps them even, so that most slots are used before a pair fills.
  (left, right) = @homes(trigram)
  home = if vacancies(@buckets[left]) >= vacancies(@buckets[right]) { left } else { right }
  lane = try @buckets[home].find(0)
  @buckets[home][lane] = pack(trigram, 1)
  :first_time
}

fn vacancies(bucket: Bucket) -> Int { bucket.count(slot => slot == 0) }

fn Table.halve(edit self) {
  claim every at, before in old @buckets {
    every lane in 0..bucket_size { @buckets[at][lane] == halved(before[lane]) }
  }

  for edit bucket in @buckets {
    for lane in 0..bucket_size { bucket[lane] = halved(bucket[lane]) }
  }
}

// In a long text, a trigram is counted many times ahead, so that its repeats need no lookup. This
// has how many of those each trigram hasn't used yet. The table is only right again after `settle`.
pub type Credit { unused: List<u8> }

// It's for trigrams whose first letter is at most `highest`.
pub fn Credit.new(highest: Letter) -> Credit {
  claim every trigram: Trigram { result.left(trigram) == 0 }

  Credit { unused: List.filled((Int(highest) + 1) * letter_codes * letter_codes, 0) }
}

// Once it's settled, the table is just as `add` would have left it.
internal inline fn Table.add_on_credit(edit self, edit credit: Credit, trigram: Trigram) {
  require trigram != 0
  proved require @backs(credit)

  claim @slot_count() == (old self).slot_count()
  claim @backs(credit) and @settled(credit).is_after_adding((old self).settled(old credit), trigram)

  proof settling_takes_back(self, @settled(credit), credit, trigram)
  edit unused = credit.unused[trigram]
  if unused > 0 { unused -= 1 } else { @add_ahead(edit credit, trigram) }
}

simd fn Table.add_ahead(edit self, edit credit: Credit, trigram: Trigram) {
  proved require trigram != 0 and credit.left(trigram) == 0 and @backs(credit)

  claim @slot_count() == (old self).slot_count()
  claim @backs(credit) and @settled(credit).is_after_adding((old self).settled(old credit), trigram)

  proof settling_takes_back(self, @settled(credit), credit, trigram)
  count = @count(trigram)
  if 0 < count < max_count {
    times = min(256, max_count - count)
    credit.unused[trigram] = u8(times - 1)
    (left, right) = @homes(trigram)
    @buckets[left] = raised(@buckets[left], trigram, times)
    @buckets[right] = raised(@buckets[right], trigram, times)
    proof raising_keeps_a_table(old self, @buckets, trigram, times)
    proof raising_changes_one_count(old self, self, trigram, times)
  } else if @add_if_room(trigram) is none {
    @settle(edit credit)
    _ = @add(trigram)
  }
}

inline fn raised(bucket: Bucket, trigram: Trigram, times: Count) -> Bucket {
  claim every lane in 0..bucket_size {
    result[lane] == bucket[lane] +% if trigram_in(bucket[lane]) == trigram { times } else { 0 }
  }

  var slots = bucket
  for edit slot in slots {
    slot +%= if trigram_in(slot) == trigram { times } else { 0 }
  }

  slots
}

// Takes back what was counted ahead and not used.
internal fn Table.settle(edit self, edit credit: Credit) {
  proved require @backs(credit)

  claim @slot_count() == (old self).slot_count()
  claim self == (old self).settled(old credit)
  claim every trigram: Trigram {
    @stored(trigram) == (old self).net(old credit, trigram) and credit.left(trigram) == 0
  }

  for at, edit bucket in @buckets {
    invariant are_first_settled(old @buckets, old credit, @buckets, credit, at * bucket_size)

    for lane, edit slot in bucket {
      invariant are_first_settled(
        old @buckets,
        old credit,
        @buckets,
        credit,
        at * bucket_size + lane,
      )

      if edit credit.unused.get(trigram_in(slot)) is some(unused) {
        slot -= unused
        unused = 0
      }
    }
  }

  // No slot has lost its trigram, so each is still in its place, and there just once.
  proof settling_keeps_a_table(old self, @buckets, old credit)
}

// Visits each trigram that has a count, in no particular order.
pub fn Table.each(self, visit: fn(Trigram, Count)) {
  for bucket in @buckets {
    for slot in bucket {
      if slot != 0 { visit(trigram_in(slot), count_in(slot)) }
    }
  }
}

// The highest code that any trigram has.
pub inline fn Table.highest_letter(self) -> Letter {
  mask: u32 = letter_codes - 1
  var lanes = [u32(0); bucket_size]
  for bucket in @buckets {
    for lane in 0..bucket_size {
      trigram = trigram_in(bucket[lane])
      highest = max(trigram >> (2 * letter_bits), (trigram >> letter_bits) & mask)
      lanes[lane] = max(lanes[lane], max(highest, trigram & mask))
    }
  }

  var highest: u32 = 0
  for lane in lanes { highest = max(highest, lane) }
  u8(highest)
}

pub fn Table.slots(self) -> List<u32> {
  claim are_slots_of(result, @buckets)

  var slots = List<u32>()
  slots.reserve(@slot_count())
  for bucket in @buckets { slots.extend(bucket) }
  slots
}

// Rebuilds a table from its `slots`. Returns none unless a lookup would find each of them alone.
pub simd fn Table.from_slots(slots: [u32]) -> Table? {
  claim if result is some(counts) { are_slots_of(slots, counts.buckets) }
  claim every counts: Table {
    if are_slots_of(slots, counts.buckets) { result == counts }
  }

  var buckets = empty_buckets(try SlotCount.of(slots.size))
  for at, edit bucket in buckets {
    bucket.copy_from(slots[at * bucket_size..(at + 1) * bucket_size])
  }

  if is_each_at_home(buckets) and not has_repeats(buckets) { Table { buckets } } else { none }
}

inline fn is_each_at_home(buckets: [Bucket]) -> Bool {
  proved require 2 <= buckets.size <= 1 << 16 and buckets.size.is_power_of_two()

  claim result == are_at_home(buckets)

  half = buckets.size >> 1
  shift = u32(half).leading_zeros()  // Since it's a power of two, shifting does what `homes` does.
  var faults = [u32(0); bucket_size]
  for at, bucket in buckets {
    invariant every lane in 0..bucket_size {
      (faults[lane] == 0)
        == every done in 0..at { is_at_home(buckets[done][lane], done, buckets.size) }
    }

    multiplier = if at < half { left_multiplier } else { right_multiplier }
    home = u32(if at < half { at } else { at - half })
    for lane in 0..bucket_size {
      slot = bucket[lane]
      is_right = (((trigram_in(slot) *% multiplier) >> 1) >> shift == home) & (count_in(slot) != 0)
      prove (is_right or slot == 0) == is_at_home(slot, at, buckets.size) by {
        shifting_scales(trigram_in(slot) *% multiplier, buckets.size)
      }

      faults[lane] |= if is_right { 0 } else { slot }
    }
  }

  faults == [u32(0); bucket_size]
}

inline fn has_repeats(buckets: [Bucket]) -> Bool {
  claim result != are_distinct(buckets)

  var seen = [u64(0); trigram_codes / 64], repeats: u64 = 0
  for at, bucket in buckets {
    invariant (repeats == 0) == are_first_distinct(buckets, at * bucket_size)

    if bucket == [u32(0); bucket_size] { continue }
    for lane, slot in bucket {
      invariant has_seen_first(seen, buckets, at * bucket_size + lane)
      invariant (repeats == 0) == are_first_distinct(buckets, at * bucket_size + lane)

      repeats |= mark(edit seen, slot)
    }
  }

  repeats != 0
}

// A bit for each trigram.
type Bitmap = [u64; trigram_codes / 64]

// Sets the bit of a slot's trigram. Returns 0 unless it was set already.
inline fn mark(edit seen: Bitmap, slot: u32) -> u64 {
  claim (result != 0) == (slot != 0 and is_marked(old seen, trigram_in(slot)))
  claim every trigram: Trigram {
    is_marked(seen, trigram) == (is_marked(old seen, trigram) or holds(slot, trigram))
  }

  trigram = trigram_in(slot)
  bit = u64(slot != 0) << (trigram & 63)
  repeat = seen[trigram >> 6] & bit
  seen[trigram >> 6] |= bit
  repeat
}
