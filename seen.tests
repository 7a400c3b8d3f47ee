test "it has just what a Set would, in whatever order the ids come" (ids: List<u8>) {
  var seen = Seen.new(), plain = Set<Id>()
  for id in ids + ids { expect seen.add(id) == plain.add(id) }
}
