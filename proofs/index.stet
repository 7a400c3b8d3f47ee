// A model of where the index puts each key, and why a search finds it there.
part of index

spec fn tag_at(tags: u64, at: Int) -> u64 {
  if 0 <= at < group_size { (tags >> (at * 8)) & 0xff } else { 0 }
}

spec fn has_place(places: u64, at: Int) -> Bool { has_bit(places, at * 8 + 7) }

spec fn used(tags: u64) -> Int { (tags & top_bits).count_ones() }

// Whether a group is filled from its low byte, and is 0 after that.
spec fn is_packed(tags: u64) -> Bool {
  opaque

  every at in 0..8 { has_place(tags, at) or tags >> (at * 8) == 0 }
}

spec fn with_tag(tags: u64, hash: u32) -> u64 { tags | (tag_of(hash) <<% (used(tags) * 8)) }

proof fn packed_word(tags: u64) {
  spec vacant = ~tags & top_bits

  require is_packed(tags)

  claim 0 <= used(tags) <= group_size
  claim (used(tags) == group_size) == (vacant == 0) and (vacant == 0) == (tags >> 63 != 0)
  claim if vacant != 0 { vacant.trailing_zeros() / 8 == used(tags) }
  claim if vacant != 0 { tags >> (used(tags) * 8) == 0 }

  unfold is_packed(tags)
}

proof fn lowest_place(tags: u64, places: u64) {
  spec lowest = places.trailing_zeros() / 8

  require is_packed(tags), places != 0, (places & ~(tags & top_bits)) == 0

  claim 0 <= lowest < used(tags)
  claim every at in 0..8 {
    if at != lowest and has_place(places, at) { has_place(places & (places - 1), at) }
  }

  unfold is_packed(tags)
}

proof fn tag_goes_in(tags: u64, tag: u8, at: Int) {
  spec after = tags | (u64(tag) <<% (at * 8))

  require 0 <= at < group_size, tag >= 0x80, tags >> (at * 8) == 0

  claim every other in 0..8 {
    tag_at(after, other) == if other == at { u64(tag) } else { tag_at(tags, other) }
  }

  claim after & ~(u64(0xff) <<% (at * 8)) == tags
}

proof fn one_more_tag(tags: u64, hash: u32) {
  spec after = with_tag(tags, hash)

  require is_packed(tags), used(tags) < group_size

  claim is_packed(after) and used(after) == used(tags) + 1
  claim every at in 0..8 {
    tag_at(after, at) == if at == used(tags) { tag_of(hash) } else { tag_at(tags, at) }
  }

  claim after & ~(u64(0xff) <<% (used(tags) * 8)) == tags

  unfold is_packed(tags)
  unfold is_packed(after)
  packed_word(tags)
  tag_goes_in(tags, u8(tag_of(hash)), used(tags))
}

spec fn groups_needed(count: Int) -> Int {
  1 << (max((count - 1) / (group_size - 1), 0).clamp(0, 1 << 56)).bit_width()
}

// The group that a search looks at once it has passed this many.
spec fn probe(hash: u32, passed: Int, groups: Int) -> Int {
  require groups > 0
  claim 0 <= result < groups

  if passed <= 0 {
    Int(hash) & (groups - 1)
  } else {
    (probe(hash, passed - 1, groups) + passed) & (groups - 1)
  }
}

// How many full groups a key passes, given that it has passed some.
spec fn full_groups(tags: [u64], hash: u32, passed: Int) -> Int {
  require tags.size > 0, 0 <= passed <= groups_to_search
  decreases groups_to_search - passed
  claim passed <= result <= groups_to_search
  claim every each in passed..result { used(tags[probe(hash, each, tags.size)]) >= group_size }
  claim if result < groups_to_search { used(tags[probe(hash, result, tags.size)]) < group_size }

  if passed == groups_to_search or used(tags[probe(hash, passed, tags.size)]) < group_size {
    return passed
  }

  full_groups(tags, hash, passed + 1)
}

// For each key, `passed` counts the full groups before its own, and `places` says where it is in
// that.
spec data Grid {
  tags: List<u64>,
  ids: List<Id>,
  left_out: List<Int> = [],
  passed: List<Int> = [],
  places: List<Int> = [],
}

spec fn Grid.with_key(self, hash: u32) -> Grid {
  require @tags.size > 0, @ids.size == @tags.size * group_size

  id = @passed.size
  passed = full_groups(@tags, hash, 0)
  group = probe(hash, passed, @tags.size)
  at = used(@tags[group])
  noted = Grid { ..self, passed: @passed + [passed], places: @places + [at] }
  if passed == groups_to_search { return Grid { ..noted, left_out: @left_out + [id] } }
  Grid {
    ..noted,
    tags: @tags.with_item_at(group, with_tag(@tags[group], hash)),
    ids: @ids.with_item_at(group * group_size + at, Id.wrap(id)),
  }
}

spec fn grid_of(hashes: [u32], groups: Int) -> Grid {
  opaque

  require groups > 0
  claim result.tags.size == groups and result.ids.size == groups * group_size
  claim result.passed.size == hashes.size and result.places.size == hashes.size
  claim every id in result.left_out { 0 <= id < hashes.size }

  hash = hashes.last() else return Grid {
    tags: range_list(0, groups).map(_ => u64(0)),
    ids: range_list(0, groups * group_size).map(_ => Id(0)),
  }

  grid_of(hashes[..hashes.size - 1], groups).with_key(hash)
}

// Whether the index has placed just the first `count` keys.
spec fn Index.has_first(self, count: Int, keys: Keys<K>) -> Bool {
  if not (0 <= count <= min(@hashes.size, keys.all.size) and count <= 1 << 32 and @tags.size > 0) {
    return false
  }

  grid = grid_of(@hashes[..count], @tags.size)
  entries = @crowded_out.entry_list()
  @tags == grid.tags
    and @ids == grid.ids
    and entries.size == grid.left_out.size
    and every at, id in grid.left_out {
      0 <= id < count and entries[at].value == id and identical(entries[at].key, keys.all[id])
    }
}

spec fn Index.has_no_room(self, id: Id) -> Bool {
  id < @hashes.size and @tags.size > 0 and full_groups(@tags, @hashes[id], 0) == groups_to_search
}

// Used places hold ids that have been given out, and vacant ones hold 0.
spec fn Grid.is_tidy(self) -> Bool {
  @ids.size == @tags.size * group_size
    and (every tags in @tags { is_packed(tags) })
    and every place, id in @ids {
      if place % 8 < used(@tags[place / 8]) { id < @passed.size } else { id == 0 }
    }
}

// Whether a search for a key's hash gets as far as its place, or else to the keys that were left
// out.
spec fn Grid.leads_to(self, id: Int, hash: u32) -> Bool {
  require 0 <= id < @passed.size == @places.size,
    @tags.size > 0,
    @ids.size == @tags.size * group_size

  (passed, at) = (@passed[id], @places[id])
  group = probe(hash, passed, @tags.size)
  0 <= passed <= groups_to_search
    and (every each in 0..passed { used(@tags[probe(hash, each, @tags.size)]) >= group_size })
    and if passed == groups_to_search {
      @left_out.has(id)
    } else {
      0 <= at < min(used(@tags[group]), group_size)
        and tag_at(@tags[group], at) == tag_of(hash)
        and @ids[group * group_size + at] == id
    }
}

proof fn one_more_hash(hashes: [u32], count: Int, groups: Int) {
  require groups > 0, 0 <= count < hashes.size
  claim grid_of(hashes[..count + 1], groups)
    == grid_of(hashes[..count], groups).with_key(hashes[count])
}

proof fn stays_tidy(grid: Grid, hash: u32) {
  require grid.tags.size > 0, grid.is_tidy(), grid.passed.size < 1 << 32
  claim grid.with_key(hash).is_tidy()

  passed = full_groups(grid.tags, hash, 0)
  if passed < groups_to_search {
    one_more_tag(grid.tags[probe(hash, passed, grid.tags.size)], hash)
  }
}

proof fn leads_to_new_key(grid: Grid, hash: u32) {
  require grid.tags.size > 0, grid.is_tidy(), grid.passed.size == grid.places.size < 1 << 32
  claim grid.with_key(hash).leads_to(grid.passed.size, hash)

  passed = full_groups(grid.tags, hash, 0)
  if passed < groups_to_search {
    one_more_tag(grid.tags[probe(hash, passed, grid.tags.size)], hash)
  }
}

proof fn still_leads_to(grid: Grid, hash: u32, id: Int, its_hash: u32) {
  require grid.tags.size > 0, grid.is_tidy(), 0 <= id < grid.passed.size == grid.places.size
  require grid.leads_to(id, its_hash)
  claim grid.with_key(hash).leads_to(id, its_hash)

  passed = full_groups(grid.tags, hash, 0)
  if passed < groups_to_search {
    one_more_tag(grid.tags[probe(hash, passed, grid.tags.size)], hash)
  }
}

proof fn grid_is_sound(hashes: [u32], groups: Int) {
  require groups > 0, hashes.size <= 1 << 32
  decreases hashes.size
  claim grid_of(hashes, groups).is_tidy()
  claim every id, hash in hashes { grid_of(hashes, groups).leads_to(id, hash) }

  if hashes.last() is some(latest) {
    earlier = hashes[..hashes.size - 1]
    grid = grid_of(earlier, groups)
    grid_is_sound(earlier, groups)
    stays_tidy(grid, latest)
    leads_to_new_key(grid, latest)
    prove every id, hash in earlier { grid.with_key(latest).leads_to(id, hash) } by {
      still_leads_to(grid, latest, id, hash)
    }
  }
}

// The latest key's id is only in one used place, and clearing that gives the earlier grid.
proof fn is_undone(grid: Grid, hashes: [u32], hash: u32, group: Int, at: Int) {
  spec after = grid.with_key(hash)

  require grid.tags.size > 0, grid.is_tidy(), grid.passed.size == hashes.size < 1 << 32
  require 0 <= group < grid.tags.size, 0 <= at < used(after.tags[group]), at < group_size
  require after.ids[group * group_size + at] == hashes.size

  claim after.tags.with_item_at(group, after.tags[group] & ~(u64(0xff) <<% (at * 8))) == grid.tags
  claim after.ids.with_item_at(group * group_size + at, 0) == grid.ids

  passed = full_groups(grid.tags, hash, 0)
  if passed < groups_to_search {
    one_more_tag(grid.tags[probe(hash, passed, grid.tags.size)], hash)
  }
}
