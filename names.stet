// A set of names, kept end to end in one text. A name's id is its position.
import ./growth { capacity_for }
import ./index { Id, Index, finish, mix, salts }

pub type Names { spellings: Spellings, index: Index<Text> }

// A name runs from its bound to the next one.
type Spellings { text: Text = "", bounds: List<Size> = [0] }

inline fn Spellings.at(self, id: Id) -> Str { @text[@bounds[id]..@bounds[Int(id) + 1]] }

inline fn Spellings.add(edit self, name: Str) {
  @text.reserve(capacity_for(@text.size + name.size) - @text.size)
  @text.add(name)
  @bounds.push(@text.size)
}

inline fn Spellings.is_at(self, id: Id, name: Str) -> Bool {
  are_equal(@text.bytes[@bounds[id]..@bounds[Int(id) + 1]], name)
}

// A name of the usual length is compared in four pieces, with no loop.
inline fn are_equal(a: [u8], b: [u8]) -> Bool {
  size = a.size
  if size != b.size { return false }
  if size < 32 or size > 64 { return a == b }

  var differences: u64 = 0
  for at in 0..32 by 8 {
    differences |= a.load_le64(at) ^ b.load_le64(at)
    differences |= a.load_le64(size - 32 + at) ^ b.load_le64(size - 32 + at)
  }

  differences == 0
}

pub fn Names.new() -> Names { Names { spellings: Spellings {}, index: Index.new() } }

pub inline fn Names.size(self) -> Size { @spellings.bounds.size - 1 }

pub inline fn Names.at(self, id: Id) -> Str { @spellings.at(id) }

pub fn Names.find(self, name: Str) -> Id? {
  @index.find(hash_of(name), () => name, id => @spellings.is_at(id, name))
}

// Returns false if the name is here already.
pub fn Names.add(edit self, name: Str) -> Bool {
  hash = hash_of(name)
  if @index.find(hash, () => name, id => @spellings.is_at(id, name)) is not none { return false }
  @index.add(hash, () => name)
  @spellings.add(name)
  true
}

// Adding names begins with `make_room`, and ends with `keep` or `truncate`.
pub inline fn Names.make_room(edit self, more: Size) {
  @index.make_room(more, id => @spellings.at(id))
}

pub inline fn Names.keep(edit self) { @index.settle(id => @spellings.at(id)) }

pub fn Names.truncate(edit self, count: Size) {
  @index.truncate(count, id => @spellings.at(id))
  @spellings.text.truncate(@spellings.bounds[count])
  @spellings.bounds.truncate(count + 1)
}

// Reads pieces that overlap, so that names of about the same length take the same branches.
inline fn hash_of(name: [u8]) -> u32 {
  size = name.size
  var hash = u64(size) *% salts[0]
  if size > 32 {
    for at in 0..size - 32 by 32 { hash = mix_32(hash, name, at, at + 16) }
    hash = mix_32(hash, name, size - 32, size - 16)
  } else if size >= 16 {
    hash = mix_32(hash, name, 0, size - 16)
  } else if size >= 8 {
    hash = mix(name.load_le64(0) ^ salts[1], name.load_le64(size - 8) ^ hash)
  } else {
    hash = mix(name.load_le64_padded() ^ salts[1], hash)
  }

  finish(hash)
}

// Mixes in the 16 bytes at each of two places.
inline fn mix_32(hash: u64, name: [u8], first: Size, second: Size) -> u64 {
  mix(name.load_le64(first) ^ salts[1], name.load_le64(first + 8) ^ hash)
    ^ mix(name.load_le64(second) ^ salts[2], name.load_le64(second + 8) ^ salts[3])
}
