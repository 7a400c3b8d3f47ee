// A set of names, kept end to end in one text. A name's id is its position.
import ./growth { capacity_for, cut_back, cut_back_text }
import ./index { Id, Index, Keys, are_distinct, finish, mix, salts, same_index }

pub type Names { spellings: Spellings, index: Index<Text> }
  claim @index.is_for(@spellings.keys())
  claim every id, name in @spellings.list() { @index.hashes[id] == hash_of(name) }

// A name runs from its bound to the next one.
type Spellings { text: Text = "", bounds: List<Size> = [0] }
  claim @bounds.size > 0 and @bounds[0] == 0 and @bounds[@bounds.size - 1] == @text.size
  claim every bound in @bounds { @text.is_boundary(bound) }
  claim every j, bound in @bounds {
    every i in 0..j { @bounds[i] <= bound }
  }

spec fn Spellings.list(self) -> List<Text> {
  opaque

  claim result.size == @bounds.size - 1
  claim every id, name in result { name == @text[@bounds[id]..@bounds[id + 1]] }

  range_list(0, @bounds.size - 1).map(id => @text[@bounds[id]..@bounds[id + 1]])
}

spec fn Spellings.keys(self) -> Keys<Text> { Keys { all: @list() } }

inline fn Spellings.at(self, id: Id) -> Str { @text[@bounds[id]..@bounds[Int(id) + 1]] }

inline fn Spellings.add(edit self, name: Str) {
  claim @list() == (old self).list() + [name]

  @text.reserve(capacity_for(@text.size + name.size) - @text.size)
  @text.add(name)
  @bounds.push(@text.size)
}

inline fn Spellings.is_at(self, id: Id, name: Str) -> Bool {
  claim id < @list().size and result == (@list()[id] == name)

  are_equal(@text.bytes[@bounds[id]..@bounds[Int(id) + 1]], name)
}

// A name of the usual length is compared in four pieces, with no loop.
inline fn are_equal(a: [u8], b: [u8]) -> Bool {
  claim result == (a == b)

  size = a.size
  if size != b.size { return false }
  if size < 32 or size > 64 { return a == b }

  var differences: u64 = 0
  for piece in 0..4 {
    invariant (differences == 0)
      == (a[..8 * piece] == b[..8 * piece]
        and a[size - 32..size - 32 + 8 * piece] == b[size - 32..size - 32 + 8 * piece])

    at = 8 * piece
    proof loads_same(a, at, b, at)
    proof loads_same(a, size - 32 + at, b, size - 32 + at)
    differences |= a.load_le64(at) ^ b.load_le64(at)
    differences |= a.load_le64(size - 32 + at) ^ b.load_le64(size - 32 + at)
  }

  differences == 0
}

pub fn Names.new() -> Names {
  claim result.list().is_empty() and result.is_settled()

  Names { spellings: Spellings {}, index: Index.new() }
}

// The names, in the order of their ids.
pub spec fn Names.list(self) -> List<Text> {
  claim are_distinct(result) and result.size <= 1 << 32

  @spellings.list()
}

pub spec fn Names.id_of(self, name: Text) -> Int? {
  opaque

  claim if result is some(id) { 0 <= id < @list().size and @list()[id] == name }
  claim every id, each in @list() {
    if each == name { result == id }
  }

  @list().find_where(each => each == name)
}

// Whether these are the ids of the wanted names, in order.
pub spec fn is_ids_of(names: [Text], ids: [Id], wanted: [Text]) -> Bool {
  ids.size == wanted.size and every at, id in ids { id < names.size and names[id] == wanted[at] }
}

pub spec fn are_ids_of(names: [Text], rows: [List<Id>], wanted: [List<Text>]) -> Bool {
  rows.size == wanted.size and every at, ids in rows { is_ids_of(names, ids, wanted[at]) }
}

pub spec fn Names.is_settled(self) -> Bool { @index.is_settled() }

// Whether `keep` would settle the index, once there are this many names.
pub spec fn Names.can_settle_at(self, count: Int) -> Bool {
  any fewer in 0..=count { @index.is_sized_for(fewer) }
}

// Settled names keep no trace of any that were taken out.
pub proof fn same_names(a: Names, b: Names) {
  require a.list() == b.list(), a.is_settled(), b.is_settled()
  claim a == b

  same_spellings(a.spellings, b.spellings, a.list().size)
  same_index(a.index, b.index, a.spellings.keys())
}

proof fn same_spellings(a: Spellings, b: Spellings, count: Int) {
  require a.list() == b.list(), 0 <= count <= a.list().size
  claim a.bounds[..count + 1] == b.bounds[..count + 1]
  claim a.text.bytes[..a.bounds[count]] == b.text.bytes[..b.bounds[count]]

  if count > 0 { same_spellings(a, b, count - 1) }
}

pub inline fn Names.size(self) -> Size { @spellings.bounds.size - 1 }

pub inline fn Names.at(self, id: Id) -> Str {
  claim id < @list().size and result == @list()[id]

  @spellings.at(id)
}

pub fn Names.find(self, name: Str) -> Id? {
  claim if result is some(id) { id < @list().size and @list()[id] == name }
  claim if result is none { not @list().has(name) }

  @index.find(
    hash_of(name),
    () => name,
    id => @spellings.is_at(id, name),
    proof_only(@spellings.keys()),
  )
}

// Returns false if the name is here already.
pub fn Names.add(edit self, name: Str) -> Bool {
  claim result == not (old self).list().has(name)
  claim @list() == if result { (old self).list() + [name] } else { (old self).list() }
  claim every count: Int { @can_settle_at(count) == (old self).can_settle_at(count) }

  hash = hash_of(name)
  found =
    @index.find(hash, () => name, id => @spellings.is_at(id, name), proof_only(@spellings.keys()))
  if found is not none { return false }
  @spellings.add(name)
  @index.add(hash, () => name, proof_only(@spellings.keys()))
  true
}

// Returns a name's id, and adds the name if it's new. This makes its own room.
pub fn Names.intern(edit self, name: Str) -> Id {
  claim (old self).list().is_prefix_of(@list())
  claim result < @list().size and @list()[result] == name
  claim if (old self).can_settle_at((old self).list().size) { @can_settle_at(@list().size) }

  if @find(name) is some(id) { return id }
  @make_room(1)
  _ = @add(name)
  Id(@size() - 1)
}

// Adding names begins with `make_room`, and ends with `keep` or `truncate`.
pub inline fn Names.make_room(edit self, more: Size) {
  claim @list() == (old self).list()
  claim if (old self).can_settle_at(@list().size) { @can_settle_at(@list().size + more) }

  @index.make_room(more, id => @spellings.at(id), proof_only(@spellings.keys()))
}

pub inline fn Names.keep(edit self) {
  claim @list() == (old self).list()
  claim if (old self).can_settle_at(@list().size) { @is_settled() }

  @index.settle(id => @spellings.at(id), proof_only(@spellings.keys()))
}

pub fn Names.truncate(edit self, count: Size) {
  proved require count <= @list().size
  claim @list() == (old self).list()[..count] and @is_settled()

  @index.truncate(count, id => @spellings.at(id), proof_only(@spellings.keys()))
  cut_back_text(edit @spellings.text, @spellings.bounds[count])
  cut_back(edit @spellings.bounds, count + 1)
}

// Reads pieces that overlap, so that names of about the same length take the same branches.
inline fn hash_of(name: [u8]) -> u32 {
  size = name.size
  var hash = u64(size) *% salts[0]
  if size > 32 {
    for at in 0..size - 32 by 32 { hash = mix_32(hash, name, at, at + 16) }
    hash = mix_32(hash, name, size - 32, size - 16)
  } else if size >= 16 {
    hash = mix_32(hash, name, 0, size - 16)
  } else if size >= 8 {
    hash = mix(name.load_le64(0) ^ salts[1], name.load_le64(size - 8) ^ hash)
  } else {
    hash = mix(name.load_le64_padded() ^ salts[1], hash)
  }

  finish(hash)
}

// Mixes in the 16 bytes at each of two places.
inline fn mix_32(hash: u64, name: [u8], first: Size, second: Size) -> u64 {
  mix(name.load_le64(first) ^ salts[1], name.load_le64(first + 8) ^ hash)
    ^ mix(name.load_le64(second) ^ salts[2], name.load_le64(second + 8) ^ salts[3])
}
