// A hash index for keys that its owner stores, packed together, in the order that they were added.
//
// It's quicker and smaller than a Set, but its hashes have no secret seed. So a search only looks
// at a few groups, and a key that finds those full goes in a Map. Keys that were made to collide
// then cost a little more each, and can't make loading quadratic.

// Keys count from 0, in the order that they were added.
pub type Id = u32

const group_size = 8
const groups_to_search = 8

// A byte of `tags` is 0 if its place is vacant. Otherwise it has its top bit and 7 bits of a hash.
const low_bits: u64 = 0x0101_0101_0101_0101
const top_bits: u64 = 0x8080_8080_8080_8080

pub type Index<K: Key + Copy + Owned> {
  hashes: List<u32>,
  // A word for each group. Their count is a power of two, and each fills from its low byte.
  tags: List<u64>,
  ids: List<Id>,
  crowded_out: Map<K, Id>,
}

pub fn Index.new() -> Index<K> {
  Index { hashes: [], tags: [0], ids: List.filled(group_size, Id(0)), crowded_out: Map() }
}

// Constants for an owner's hash function. They're the first digits of pi's fraction.
pub const salts: [u64; 4] = [
  0x243f_6a88_85a3_08d3,
  0x1319_8a2e_0370_7344,
  0xa409_3822_299f_31d0,
  0x082e_fa98_ec4e_6c89,
]

// Folds two words into one, in which every bit depends on both.
pub inline fn mix(a: u64, b: u64) -> u64 { (a *% b) ^ a.mul_high(b) }

pub inline fn finish(hash: u64) -> u32 { u32((hash *% salts[0]) >> 32) }

inline fn tag_of(hash: u32) -> u64 { u64(hash >> 25) | 0x80 }

// Sets the top bit of each byte that has this tag, and rarely of another that isn't vacant.
inline fn places_with(tags: u64, tag: u64) -> u64 {
  differences = tags ^ (tag * low_bits)
  (differences -% low_bits) & ~differences & top_bits
}

// The key itself is only made if it may have been crowded out.
pub inline fn Index.find(self, hash: u32, key: fn() -> K, has_key: fn(Id) -> Bool) -> Id? {
  last = @tags.size - 1
  var group = Int(hash) & last
  @ids.prefetch(group * group_size)
  for step in 1..=groups_to_search {
    tags = @tags[group]
    var places = places_with(tags, tag_of(hash))
    while places != 0 {
      id = @ids[group * group_size + places.trailing_zeros() / 8]
      if has_key(id) { return id }
      places &= places - 1
    }

    if (tags >> 63) == 0 { return none }
    group = (group + step) & last
  }

  @crowded_out.get(key())
}

// Gives the next id to a key that isn't here yet.
pub inline fn Index.add(edit self, hash: u32, key: fn() -> K) {
  id = Id(@hashes.size)
  @hashes.push(hash)
  if not @place(id, hash) { @crowded_out.put(key(), id) }
}

// Returns false if the groups that a search would look at are full.
inline fn Index.place(edit self, id: Id, hash: u32) -> Bool {
  last = @tags.size - 1
  var group = Int(hash) & last
  for step in 1..=groups_to_search {
    vacant = ~@tags[group] & top_bits
    if vacant != 0 {
      at = vacant.trailing_zeros() / 8
      @tags[group] |= tag_of(hash) << (at * 8)
      @ids[group * group_size + at] = id
      return true
    }

    group = (group + step) & last
  }

  false
}

// Takes out the latest key, and leaves the index just as it was before that was added.
fn Index.remove_last(edit self, key: read K) {
  hash = @hashes.pop() else panic("the index has a key")
  if @crowded_out.swap_remove(key) is not none { return }

  last = @tags.size - 1
  var group = Int(hash) & last
  for step in 1..=groups_to_search {
    for at in 0..(@tags[group] & top_bits).count_ones() {
      if @ids[group * group_size + at] == @hashes.size {
        @tags[group] &= ~(u64(0xff) << (at * 8))
        @ids[group * group_size + at] = 0
        return
      }
    }

    group = (group + step) & last
  }

  panic("a key is where a search would look for it")
}

// How many groups this many keys should have.
fn groups_for(count: Size) -> Int { 1 << max((count - 1) / (group_size - 1), 0).bit_width() }

// Gives the index the size that suits its keys. Until then, it only grows if it has to.
pub inline fn Index.settle(edit self, key_at: fn(Id) -> K) {
  if @hashes.size > @tags.size * (group_size - 1) { @rebuild(groups_for(@hashes.size), key_at) }
}

// Prepares for more keys. A settled index only grows here for at least an eighth of its size, which
// pays for shrinking it again if they're taken out.
pub inline fn Index.make_room(edit self, more: Size, key_at: fn(Id) -> K) {
  if @hashes.size + more > @ids.size { @rebuild(groups_for(@hashes.size + more), key_at) }
}

// Goes back to how the index was when it last settled, with this many keys.
pub fn Index.truncate(edit self, count: Size, key_at: fn(Id) -> K) {
  if @tags.size == groups_for(count) {
    while @hashes.size > count { @remove_last(key_at(Id(@hashes.size - 1))) }
  } else {
    @hashes.truncate(count)
    @rebuild(groups_for(count), key_at)
  }
}

fn Index.rebuild(edit self, groups: Size, key_at: fn(Id) -> K) {
  // The old lists go first, so that the two sizes are never alive together.
  (@tags, @ids, @crowded_out) = ([], [], Map())
  @tags = List.filled(groups, u64(0))
  @ids = List.filled(groups * group_size, Id(0))
  for at in 0..@hashes.size {
    id = Id(at)
    if not @place(id, @hashes[at]) { @crowded_out.put(key_at(id), id) }
  }
}
