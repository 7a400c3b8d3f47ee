// A hash index for keys that its owner stores, packed together, in the order that they were added.
//
// It's quicker and smaller than a Set, but its hashes have no secret seed. So a search only looks
// at a few groups, and a key that finds those full goes in a Map. Keys that were made to collide
// then cost a little more each, and can't make loading quadratic.

part proofs/index

import ./growth { cut_back, free_list_room, free_map_room }

// Keys count from 0, in the order that they were added.
pub type Id = u32

const group_size = 8
const groups_to_search = 8

// A byte of `tags` is 0 if its place is vacant. Otherwise it has its top bit and 7 bits of a hash.
const low_bits: u64 = 0x0101_0101_0101_0101
const top_bits: u64 = 0x8080_8080_8080_8080

pub type Index<K: Key + Copy + Owned> {
  pub readonly hashes: List<u32>,
  // A word for each group. Their count is a power of two, and each fills from its low byte.
  tags: List<u64>,
  ids: List<Id>,
  crowded_out: Map<K, Id>,
}

// The owner's keys, in the order of their ids. Only proofs make one of these.
pub data Keys<K: Key + Copy + Owned> { all: List<K> }

pub spec fn Keys.first(self, count: Int) -> Keys<K> {
  require 0 <= count <= @all.size

  Keys { all: @all[..count] }
}

// Whether the index is just what adding these keys in order would give, at its present size. So it
// keeps no trace of how it got there.
pub spec fn Index.is_for(self, keys: Keys<K>) -> Bool {
  opaque

  claim if result {
    keys.all.size == @hashes.size <= 1 << 32 and are_distinct(keys.all)
  }

  keys.all.size == @hashes.size <= 1 << 32
    and are_distinct(keys.all)
    and @has_first(keys.all.size, keys)
}

pub spec fn are_distinct<T: Exact + Equal>(items: [T]) -> Bool {
  every j in 0..items.size {
    every i in 0..j { items[i] != items[j] }
  }
}

// Whether it has the size that suits its keys.
pub spec fn Index.is_settled(self) -> Bool { @is_sized_for(@hashes.size) }

pub spec fn Index.is_sized_for(self, count: Int) -> Bool { @group_count() == groups_needed(count) }

pub spec fn Index.group_count(self) -> Int { @tags.size }

pub proof fn same_index<K: Key + Copy + Owned>(a: Index<K>, b: Index<K>, keys: Keys<K>) {
  require a.is_for(keys), b.is_for(keys), a.hashes == b.hashes, a.is_settled(), b.is_settled()
  claim a == b
}

pub fn Index.new() -> Index<K> {
  claim result.is_for(Keys { all: [] }) and result.is_settled()

  Index { hashes: [], tags: [0], ids: List.filled(group_size, Id(0)), crowded_out: Map() }
}

// Constants for an owner's hash function. They're the first digits of pi's fraction.
pub const salts: [u64; 4] = [
  0x243f_6a88_85a3_08d3,
  0x1319_8a2e_0370_7344,
  0xa409_3822_299f_31d0,
  0x082e_fa98_ec4e_6c89,
]

// Folds two words into one, in which every bit depends on both.
pub inline fn mix(a: u64, b: u64) -> u64 { (a *% b) ^ a.mul_high(b) }

pub inline fn finish(hash: u64) -> u32 { u32((hash *% salts[0]) >> 32) }

inline fn tag_of(hash: u32) -> u64 { u64(hash >> 25) | 0x80 }

// Sets the top bit of each byte that has this tag, and rarely of another that isn't vacant.
inline fn places_with(tags: u64, tag: u64) -> u64 {
  proved require 0x80 <= tag <= 0xff
  claim (result & ~(tags & top_bits)) == 0
  claim every at in 0..group_size {
    if tag_at(tags, at) == tag { has_place(result, at) }
  }

  differences = tags ^ (tag * low_bits)
  (differences -% low_bits) & ~differences & top_bits
}

// The key itself is only made if it may have been crowded out.
pub inline fn Index.find(
  self,
  hash: u32,
  key: fn() -> K,
  has_key: fn(Id) -> Bool,
  keys: ProofOnly<Keys<K>>,
) -> Id? {
  proved require @is_for(keys)
  proved require every id, each in keys.all { has_key(Id.wrap(id)) == (each == key()) }
  proved require every id, each in keys.all {
    if each == key() { @hashes[id] == hash }
  }

  claim if result is some(id) { id < keys.all.size and keys.all[id] == key() }
  claim if result is none { not keys.all.has(key()) }

  spec grid = grid_of(@hashes, @tags.size)
  proof {
    unfold @is_for(keys)
    grid_is_sound(@hashes, @tags.size)
  }

  last = @tags.size - 1
  var group = Int(hash) & last
  @ids.prefetch(group * group_size)
  for done in 0..groups_to_search {
    invariant group == probe(hash, done, @tags.size)
    invariant every id, each in keys.all {
      if each == key() { grid.passed[id] >= done }
    }

    tags = @tags[group]
    var places = places_with(tags, tag_of(hash))
    proof packed_word(tags)
    while places != 0 {
      invariant (places & ~(tags & top_bits)) == 0
      invariant every id, each in keys.all {
        if each == key() and grid.passed[id] == done { has_place(places, grid.places[id]) }
      }

      proof lowest_place(tags, places)
      id = @ids[group * group_size + places.trailing_zeros() / 8]
      if has_key(id) { return id }
      places &= places - 1
    }

    if (tags >> 63) == 0 { return none }
    group = (group + done + 1) & last
  }

  @crowded_out.get(key())
}

// Gives the next id to a key that isn't here yet, which is the last of `keys`.
pub inline fn Index.add(edit self, hash: u32, key: fn() -> K, keys: ProofOnly<Keys<K>>) {
  spec earlier = keys.first(keys.all.size - 1)
  proved require keys.all.last() == key() and @is_for(earlier) and not earlier.all.has(key())
  claim @is_for(keys)
  claim @hashes == old @hashes + [hash] and @group_count() == (old self).group_count()

  id = Id(@hashes.size)
  @hashes.push(hash)
  if not @place(id, hash, keys) { @crowd_out(id, key(), keys) }
}

// Returns false if the groups that a search would look at are full.
inline fn Index.place(edit self, id: Id, hash: u32, keys: ProofOnly<Keys<K>>) -> Bool {
  proved require id < keys.all.size == @hashes.size and are_distinct(keys.all)
  proved require @has_first(id, keys) and hash == @hashes[id]
  claim if result {
    @has_first(id + 1, keys)
  } else {
    identical(self, old self) and @has_no_room(id)
  }

  claim @hashes == old @hashes and @tags.size == old @tags.size

  spec grid = grid_of(@hashes[..id], @tags.size)
  proof grid_is_sound(@hashes[..id], @tags.size)
  proof one_more_hash(@hashes, id, @tags.size)
  last = @tags.size - 1
  var group = Int(hash) & last
  for done in 0..groups_to_search {
    invariant group == probe(hash, done, @tags.size)
    invariant full_groups(grid.tags, hash, 0) == full_groups(grid.tags, hash, done)

    vacant = ~@tags[group] & top_bits
    proof packed_word(@tags[group])
    if vacant != 0 {
      at = vacant.trailing_zeros() / 8
      @tags[group] |= tag_of(hash) << (at * 8)
      @ids[group * group_size + at] = id
      return true
    }

    group = (group + done + 1) & last
  }

  false
}

fn Index.crowd_out(edit self, id: Id, take key: K, keys: ProofOnly<Keys<K>>) {
  proved require id < keys.all.size == @hashes.size and are_distinct(keys.all)
  proved require @has_first(id, keys) and @has_no_room(id) and key == keys.all[id]
  claim @has_first(id + 1, keys)
  claim @hashes == old @hashes and @tags.size == old @tags.size

  @crowded_out.put(key, id)
}

// Takes out the latest key, and leaves the index just as it was before that was added.
fn Index.remove_last(edit self, key: read K, keys: ProofOnly<Keys<K>>) {
  proved require 0 < @hashes.size <= keys.all.size and are_distinct(keys.all)
  proved require @has_first(@hashes.size, keys) and key == keys.all[@hashes.size - 1]
  claim @hashes == (old @hashes)[..old @hashes.size - 1] and @tags.size == old @tags.size
  claim @has_first(@hashes.size, keys)

  hash = @hashes.pop() else panic("the index has a key")
  spec grid = grid_of(@hashes, @tags.size)
  proof grid_is_sound(@hashes, @tags.size)
  proof one_more_hash(old @hashes, @hashes.size, @tags.size)
  prove (old @hashes)[..old @hashes.size] == old @hashes and @hashes[..@hashes.size] == @hashes
  if @crowded_out.swap_remove(key) is not none { return }

  prove full_groups(grid.tags, hash, 0) < groups_to_search
  last = @tags.size - 1
  var group = Int(hash) & last
  for step in 1..=groups_to_search {
    invariant 0 <= group <= last

    for at in 0..(@tags[group] & top_bits).count_ones() {
      if @ids[group * group_size + at] == @hashes.size {
        proof is_undone(grid, @hashes, hash, group, at)
        @tags[group] &= ~(u64(0xff) << (at * 8))
        @ids[group * group_size + at] = 0
        return
      }
    }

    group = (group + step) & last
  }

  panic("a key is where a search would look for it")
}

// How many groups this many keys should have.
fn groups_for(count: Size) -> Int {
  claim result == groups_needed(count) and result > 0

  1 << max((count - 1) / (group_size - 1), 0).bit_width()
}

// Gives the index the size that suits its keys. Until then, it only grows if it has to.
pub inline fn Index.settle(edit self, key_at: fn(Id) -> K, keys: ProofOnly<Keys<K>>) {
  proved require @is_for(keys) and every id, key in keys.all { key_at(Id.wrap(id)) == key }
  claim @is_for(keys) and @hashes == old @hashes
  claim every fewer in 0..=keys.all.size {
    if (old self).is_sized_for(fewer) { @is_settled() }
  }

  if @hashes.size > @tags.size * (group_size - 1) {
    @rebuild(groups_for(@hashes.size), key_at, keys)
  }
}

// Prepares for more keys. A settled index only grows here for at least an eighth of its size, which
// pays for shrinking it again if they're taken out.
pub inline fn Index.make_room(
  edit self,
  more: Size,
  key_at: fn(Id) -> K,
  keys: ProofOnly<Keys<K>>,
) {
  proved require @is_for(keys) and every id, key in keys.all { key_at(Id.wrap(id)) == key }
  claim @is_for(keys) and @hashes == old @hashes
  claim @group_count() == (old self).group_count() or @is_sized_for(keys.all.size + more)

  if @hashes.size + more > @ids.size { @rebuild(groups_for(@hashes.size + more), key_at, keys) }
}

// Goes back to how the index was when it last settled, with this many keys.
pub fn Index.truncate(edit self, count: Size, key_at: fn(Id) -> K, keys: ProofOnly<Keys<K>>) {
  proved require @is_for(keys) and every id, key in keys.all { key_at(Id.wrap(id)) == key }
  proved require count <= keys.all.size
  claim @is_for(keys.first(count)) and @hashes == (old @hashes)[..count] and @is_settled()

  if @tags.size == groups_for(count) {
    (size_before, crowded_before) = (@hashes.size, @crowded_out.size)
    while @hashes.size > count { @remove_last(key_at(Id(@hashes.size - 1)), keys) }
    free_list_room(edit @hashes, size_before)
    free_map_room(edit @crowded_out, crowded_before)
  } else {
    cut_back(edit @hashes, count)
    @rebuild(groups_for(count), key_at, proof_only(keys.first(count)))
  }
}

fn Index.rebuild(edit self, groups: Size, key_at: fn(Id) -> K, keys: ProofOnly<Keys<K>>) {
  proved require groups > 0 and keys.all.size == @hashes.size <= 1 << 32 and are_distinct(keys.all)
  proved require every id, key in keys.all { key_at(Id.wrap(id)) == key }
  claim @is_for(keys) and @hashes == old @hashes and @tags.size == groups

  // The old lists go first, so that the two sizes are never alive together.
  (@tags, @ids, @crowded_out) = ([], [], Map())
  @tags = List.filled(groups, u64(0))
  @ids = List.filled(groups * group_size, Id(0))
  for at in 0..@hashes.size {
    id = Id(at)
    if not @place(id, @hashes[at], keys) { @crowd_out(id, key_at(id), keys) }
  }
}
