test "names are found as they are in a Set" (added: List<Text>, others: List<Text>) {
  var names = Names.new(), plain = Set<Text>()
  names.make_room(added.size)
  for name in added { expect names.add(name) == plain.add(name) }
  names.keep()

  expect List.filled_by(names.size(), id => copy names.at(Id(id))) == plain.keys()
  for name in added + others { expect names.find(name) == plain.position(name).map(Id) }
}

test "each byte of a name counts, whatever its length" {
  for size in 1..100 {
    same = "a".repeat(size)
    changed = List.filled_by(size, at => "{same[..at]}b{same[at + 1..]}") + [same]
    expect Set.of(changed.map(name => hash_of(name))).size == size + 1

    var names = Names.new()
    expect names.add(same)
    expect changed.count(name => names.spellings.is_at(0, name)) == 1
  }
}
