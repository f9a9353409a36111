// A hash table of fixed size that counts three-letter sequences.
//
// A slot is 32 bits: three letters of 6 bits each, above a count of 14 bits. An empty slot is 0.
// Slots come in buckets of eight, and a trigram lives in one of two buckets. So a lookup is always
// two probes, and a slot can be emptied without moving any other.

pub const letter_bits = 6
pub const letter_codes = 1 << letter_bits
const trigram_codes = 1 << (3 * letter_bits)
const count_bits = 14
pub const max_count = (1 << count_bits) - 1
const bucket_size = 8
const left_multiplier: u32 = 0x9e37_79b1
const right_multiplier: u32 = 0x85eb_ca6b

pub type Letter = u8 where it < letter_codes
pub type Trigram = u32 where it < trigram_codes
pub type Count = u32 where it <= max_count

// The smallest table has two buckets, and the largest has two slots for every possible trigram.
pub type SlotCount = Int where 2 * bucket_size <= it <= 2 * trigram_codes and it.is_power_of_two()

type Bucket = [u32; bucket_size]

pub fn trigram_of(a: Letter, b: Letter, c: Letter) -> Trigram {
  claim letters_of(result) == (a, b, c)

  (u32(a) << (2 * letter_bits)) | (u32(b) << letter_bits) | u32(c)
}

pub fn letters_of(trigram: Trigram) -> (Letter, Letter, Letter) {
  mask: u32 = letter_codes - 1
  (u8(trigram >> (2 * letter_bits)), u8((trigram >> letter_bits) & mask), u8(trigram & mask))
}

fn pack(trigram: Trigram, count: Count) -> u32 {
  claim trigram_in(result) == trigram and count_in(result) == count

  (trigram << count_bits) | count
}

fn trigram_in(slot: u32) -> Trigram { slot >> count_bits }
fn count_in(slot: u32) -> Count { slot & max_count }

fn halved(slot: u32) -> u32 {
  claim count_in(result) == count_in(slot) / 2
  claim if count_in(slot) >= 2 { trigram_in(result) == trigram_in(slot) } else { result == 0 }

  count = count_in(slot) >> 1
  if count == 0 { 0 } else { pack(trigram_in(slot), count) }
}

pub type Table { buckets: List<Bucket> } where 2 <= buckets.size <= 1 << 16

// What adding a trigram did. After `halved`, any count may have changed.
pub type Added = first_time | again | halved

pub fn Table.new(slots: SlotCount) -> Table {
  claim result.slot_count() == slots

  Table { buckets: List.filled(slots / bucket_size, [u32(0); bucket_size]) }
}

pub fn Table.slot_count(self) -> Int { @buckets.size * bucket_size }

// A trigram's two buckets, one in each half of the table.
inline fn Table.homes(self, trigram: Trigram) -> (Size, Size) {
  half = @buckets.size >> 1
  left = Int(trigram *% left_multiplier)
  right = Int(trigram *% right_multiplier)
  ((left * half) >> 32, half + ((right * half) >> 32))
}

// A trigram's count in one of eight lanes, and 0 in the rest. It takes no branch.
inline fn Table.probe(self, trigram: Trigram) -> [u32; bucket_size] {
  (left, right) = @homes(trigram)

  // Subtracting the next trigram wraps this one's slot round to the top, above any other slot.
  next = (trigram + 1) <<% count_bits
  floor = ~u32(max_count)
  var lanes = [u32(0); bucket_size]
  for lane in 0..bucket_size {
    highest = max(@buckets[left][lane] -% next, @buckets[right][lane] -% next)
    lanes[lane] = count_in(max(highest, floor))
  }

  lanes
}

pub inline fn Table.count(self, trigram: Trigram) -> Count {
  lanes = @probe(trigram)
  var found: u32 = 0
  for lane in 0..bucket_size { found |= lanes[lane] }
  count_in(found)
}

// A count from each of two tables. Their lanes are combined together, in the halves of a number.
pub inline fn count_both(a: Table, in_a: Trigram, b: Table, in_b: Trigram) -> (Count, Count) {
  low = a.probe(in_a)
  high = b.probe(in_b)
  var found: u32 = 0
  for lane in 0..bucket_size { found |= low[lane] | (high[lane] <<% (32 - count_bits)) }
  (count_in(found), found >> (32 - count_bits))
}

// Counts a trigram once more, unless it's new or its count is full.
pub inline fn Table.increment(edit self, trigram: Trigram) -> Bool {
  claim @slot_count() == (old self).slot_count()

  (left, right) = @homes(trigram)

  // Subtracting this wraps the counts that have room round to the lowest signed numbers.
  offset = pack(trigram, 1) ^ (1 << 31)
  limit: i32 = i32.min_value() + (max_count - 1)
  var first = @buckets[left], second = @buckets[right], found: u32 = 0
  for lane in 0..bucket_size {
    is_first = i32.wrap(first[lane] -% offset) < limit
    is_second = i32.wrap(second[lane] -% offset) < limit

    // A vector's test gives -1, so subtracting that is the quickest way to add 1.
    first[lane] -%= if is_first { ~u32(0) } else { 0 }
    second[lane] -%= if is_second { ~u32(0) } else { 0 }
    found |= if is_first | is_second { u32(1) << lane } else { 0 }
  }

  @buckets[left] = first
  @buckets[right] = second
  found != 0
}

// Counts a trigram once more, after halving every count as often as it takes to make room.
pub fn Table.add(edit self, trigram: Trigram) -> Added {
  claim @slot_count() == (old self).slot_count()

  if @add_if_room(trigram) is some(added) { return added }

  // This ends, since 14 halvings empty any table.
  loop {
    @halve()
    if @add_if_room(trigram) is not none { return :halved }
  }
}

// Returns none if both of a new trigram's buckets are full, or an old one's count is.
fn Table.add_if_room(edit self, trigram: Trigram) -> Added? {
  if @increment(trigram) { return :again }
  if @count(trigram) > 0 { return none }

  // Choosing the emptier bucket keeps them even, so that most slots are used before a pair fills.
  (left, right) = @homes(trigram)
  home = if vacancies(@buckets[left]) >= vacancies(@buckets[right]) { left } else { right }
  lane = try @buckets[home].find(0)
  @buckets[home][lane] = pack(trigram, 1)
  :first_time
}

fn vacancies(bucket: Bucket) -> Int { bucket.count(slot => slot == 0) }

fn Table.halve(edit self) {
  claim every at, before in old @buckets {
    every lane in 0..bucket_size { @buckets[at][lane] == halved(before[lane]) }
  }

  for edit bucket in @buckets {
    for lane in 0..bucket_size { bucket[lane] = halved(bucket[lane]) }
  }
}

// In a long text, a trigram is counted many times ahead, so that its repeats need no lookup. This
// has how many of those each trigram hasn't used yet. The table is only right again after `settle`.
pub type Credit { unused: List<u8> }

// It's for trigrams whose first letter is at most `highest`.
pub fn Credit.new(highest: Letter) -> Credit {
  Credit { unused: List.filled((Int(highest) + 1) * letter_codes * letter_codes, 0) }
}

// Once it's settled, the table is just as `add` would have left it.
pub inline fn Table.add_on_credit(edit self, edit credit: Credit, trigram: Trigram) {
  require trigram != 0

  claim @slot_count() == (old self).slot_count()

  edit unused = credit.unused[trigram]
  if unused > 0 { unused -= 1 } else { @add_ahead(edit credit, trigram) }
}

simd fn Table.add_ahead(edit self, edit credit: Credit, trigram: Trigram) {
  count = @count(trigram)
  if 0 < count < max_count {
    times = min(256, max_count - count)
    credit.unused[trigram] = u8(times - 1)
    (left, right) = @homes(trigram)
    @buckets[left] = raised(@buckets[left], trigram, times)
    @buckets[right] = raised(@buckets[right], trigram, times)
  } else if @add_if_room(trigram) is none {
    @settle(edit credit)
    _ = @add(trigram)
  }
}

inline fn raised(bucket: Bucket, trigram: Trigram, times: Count) -> Bucket {
  var slots = bucket
  for edit slot in slots {
    slot +%= if trigram_in(slot) == trigram { times } else { 0 }
  }

  slots
}

// Takes back what was counted ahead and not used.
pub fn Table.settle(edit self, edit credit: Credit) {
  claim @slot_count() == (old self).slot_count()

  for edit bucket in @buckets {
    for edit slot in bucket {
      if edit credit.unused.get(trigram_in(slot)) is some(unused) {
        slot -= unused
        unused = 0
      }
    }
  }
}

// Visits each trigram that has a count, in no particular order.
pub fn Table.each(self, visit: fn(Trigram, Count)) {
  for bucket in @buckets {
    for slot in bucket {
      if slot != 0 { visit(trigram_in(slot), count_in(slot)) }
    }
  }
}

// The highest code that any trigram has.
pub inline fn Table.highest_letter(self) -> Letter {
  mask: u32 = letter_codes - 1
  var lanes = [u32(0); bucket_size]
  for bucket in @buckets {
    for lane in 0..bucket_size {
      trigram = trigram_in(bucket[lane])
      highest = max(trigram >> (2 * letter_bits), (trigram >> letter_bits) & mask)
      lanes[lane] = max(lanes[lane], max(highest, trigram & mask))
    }
  }

  var highest: u32 = 0
  for lane in lanes { highest = max(highest, lane) }
  u8(highest)
}

pub fn Table.slots(self) -> List<u32> {
  var slots = List<u32>()
  slots.reserve(@slot_count())
  for bucket in @buckets { slots.extend(bucket) }
  slots
}

// Rebuilds a table from its `slots`. Returns none unless a lookup would find each of them alone.
pub simd fn Table.from_slots(slots: [u32]) -> Table? {
  var counts = Table.new(try SlotCount.of(slots.size))
  for at, edit bucket in counts.buckets {
    bucket.copy_from(slots[at * bucket_size..(at + 1) * bucket_size])
  }

  if counts.is_each_at_home() and not counts.has_repeats() { counts } else { none }
}

// Whether each slot is empty, or has a count and is in one of its trigram's buckets.
inline fn Table.is_each_at_home(self) -> Bool {
  half = @buckets.size >> 1
  shift = u32(half).leading_zeros()  // Since it's a power of two, shifting does what `homes` does.
  var faults = [u32(0); bucket_size]
  for at, bucket in @buckets {
    multiplier = if at < half { left_multiplier } else { right_multiplier }
    home = u32(if at < half { at } else { at - half })
    for lane in 0..bucket_size {
      slot = bucket[lane]
      is_right = (((trigram_in(slot) *% multiplier) >> 1) >> shift == home) & (count_in(slot) != 0)
      faults[lane] |= if is_right { 0 } else { slot }
    }
  }

  faults == [u32(0); bucket_size]
}

inline fn Table.has_repeats(self) -> Bool {
  var seen = [u64(0); trigram_codes / 64], repeats: u64 = 0
  for bucket in @buckets {
    if bucket == [u32(0); bucket_size] { continue }
    for slot in bucket {
      trigram = trigram_in(slot)
      bit = u64(slot != 0) << (trigram & 63)
      repeats |= seen[trigram >> 6] & bit
      seen[trigram >> 6] |= bit
    }
  }

  repeats != 0
}
