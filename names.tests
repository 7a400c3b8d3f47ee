test "names are found as they are in a Set" (added: List<Text>, others: List<Text>) {
  var names = Names.new(), plain = Set<Text>()
  names.make_room(added.size)
  for name in added { expect names.add(name) == plain.add(name) }
  names.keep()

  expect List.filled_by(names.size(), id => copy names.at(Id(id))) == plain.keys()
  for name in added + others { expect names.find(name) == plain.position(name).map(Id) }
}

test "each byte of a name counts, whatever its length" {
  for size in 1..100 {
    same = "a".repeat(size)
    changed = List.filled_by(size, at => "{same[..at]}b{same[at + 1..]}") + [same]
    expect Set.of(changed.map(name => hash_of(name))).size == size + 1

    var names = Names.new()
    expect names.add(same)
    expect changed.count(name => names.spellings.is_at(0, name)) == 1
  }
}

test "names that were chosen to collide are still found, and can be taken out again" {
  rivals = List.filled_by(4000, n => "n{n}").filter(name => hash_of(name) % 32 == 0)[..100].list()
  var names = Names.new()
  names.make_room(90)
  for name in rivals[..90] { expect names.add(name) }
  names.keep()

  before = copy names
  names.make_room(10)
  for at, name in rivals { expect names.add(name) == (at >= 90) }
  for at, name in rivals { expect names.find(name) == Id(at) }
  names.truncate(90)
  expect names == before and names.find(rivals[95]) is none
}

test "interning gives each name one id, and can be undone" (kept: List<u8>, undone: List<u8>) {
  var names = Names.new(), plain = Set<u8>()
  for n in kept {
    plain.add(n)
    expect Int(names.intern("{n}")) == plain.position(n)
  }

  names.keep()
  before = copy names
  for n in undone { _ = names.intern("{n}") }
  names.truncate(before.size())
  expect names == before
}
