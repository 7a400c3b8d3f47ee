# Notes

## Open questions about the spec
None.

## Rules that must always hold
1. A test succeeds exactly when the class declares or inherits the interface.
2. The position that a test yields leads to that interface's methods, and never to another's.
3. An interface keeps its number for good, and no other interface has it.
4. A class that's already loaded gives the same answers, whatever is loaded later.
5. Circular inheritance is refused. A refused load changes nothing, whatever the reason.
6. A test is one mask and one comparison, however large the hierarchy is.
7. Tables stay small.
8. The array is never longer than the limit that the runtime set, if it set one.
9. A load is refused as too large exactly when it would leave the array longer than the limit, and
   has no other fault but missing or ambiguous methods. The loads that a limit lets through give the
   same numbers, tables and positions as they would with no limit.
10. Under a limit, a load's peak memory is in proportion to the limit and the declarations, with
    their methods' names. It doesn't grow with the tables that it would have built, or with all the
    positions of all the classes. Refusals don't pile up memory.
11. A named position has the body of its method's only candidate, and no later load changes that.
    With no candidate the method is missing, and with more it's ambiguous. The order of parents
    breaks no tie.
    - Of the class and its ancestors, take those that define the name, and drop each that another of
      them descends from. Those left are the candidates.
    - Only if there are none, take the class's interfaces that list the name, and drop each that
      another of them extends. The candidates are those left that have a default.
12. In a class that isn't abstract, every named position has a body. A load is refused for a missing
    or ambiguous method exactly when it would break this, and has no other fault.
13. Names change no number, table or position. Those are as with the same counts.
14. Running a script again, however often, leaves the registry no larger. A repeat takes no slots
    and doesn't count again towards the limit on methods.
15. A load's new declarations get the same numbers, tables, positions and bodies as if its repeats
    had been left out.
16. Loading an unchanged program again takes, at most, about as long as its first load.
17. A repeat is only said to differ in a part in which it really does.
18. Refusing a huge load leaves the registry holding about as much memory as before, whatever the
    reason. A small refusal stays cheap, however large the registry is.

## Other rules
- Names may point forward only within one load. A name that's neither in that load nor in an earlier
  one is refused, and isn't kept waiting for a later load.
- A repeat is a class or an interface whose name is already loaded as the same kind. A load that
  doesn't allow repeats refuses it as declared twice. One that does refuses it if it differs from
  what's loaded, and gives the first of these parts that differs:
  - Parents: it has other ancestors, or names a parent that isn't loaded.
  - Interfaces, for a class: it has other interfaces, names one that isn't loaded, or its blocks
    don't begin with those of the parent that it names first.
  - Methods: it has other names, order, defaults or count, or it's a class that lacks a body and no
    longer says that it's abstract.
- A repeat may differ in any other way, such as the order of its interfaces, or naming one that it
  inherits anyway. The first declaration is the one that's kept, with its positions.
- A repeat is said to differ even if it's also circular, names something unknown or lacks a body.
  But one that lists a method twice, or has both a count and names, is refused for that.
- A name that's declared twice within one load is refused as declared twice, even where repeats are
  allowed, and even if it also differs.
- Each interface names the methods that it adds, or says how many there are. Its position is the
  index of the first of them in the class's method table, which the runtime keeps.
- A declaration that lists a method twice is refused, and so is an interface with both names and a
  count above zero. Like the other faults in declarations, those come before being too large.
- An interface may list a name again that it inherits, and that gets its own position.
- An abstract class's methods are inherited like any other's.
- A refusal for a missing or ambiguous method names just one faulty class and method of the load.
  For a missing one, it names an interface that requires the method and wasn't dropped.
- If an interface doesn't list a method and several that it extends do, `method` gives the one
  that's fewest steps away, and then the one that's named first. They all lead to the same body.
- A class may have several parents.
- A `Class` or an `Interface` from another registry isn't caught, since that would take a second
  comparison in every test.
- Classes and interfaces have separate names, so one of each may share a name. Names are compared
  byte for byte, and methods match by name alone.
- Naming a parent or an interface twice in one declaration is the same as naming it once, and costs
  about the same.
- The limit on methods is one for all interfaces together. A position is a u32, so a load is refused
  if they would have more than 2^32 - 1 methods, named or not.
- An interface with no methods takes no room, so its position may be the next one's too, or the end
  of the method table.
- The limit on slots is set when a registry is made, and may be 0. It counts the array's whole
  length, with the gaps between tables.
- A refusal as too large names the class at which the load was found not to fit. That needn't be the
  one with the largest table.
- A table's start is a u32. Needing more than 2^32 slots (32 GB), if no limit refuses that first, is
  a panic, as running out of memory is.
- Nothing can be unloaded.
