# Notes

## Open questions about the spec
None.

## Rules that must always hold
1. A test succeeds exactly when the class declares or inherits the interface.
2. The position that a test yields leads to that interface's methods, and never to another's.
3. An interface keeps its number for good, and no other interface has it.
4. A class that's already loaded gives the same answers, whatever is loaded later.
5. Circular inheritance is refused. A refused load changes nothing, whatever the reason.
6. A test is one mask and one comparison, however large the hierarchy is.
7. Tables stay small.
8. The array is never longer than the runtime's limit, if it set one. A load is refused as too large
   exactly when it would break this, and has no other fault but missing or ambiguous methods. The
   loads that fit give the same numbers, tables and positions as they would with no limit.
9. Under a limit, a load's peak memory is in proportion to the limit and the declarations, with
   their methods' names. It doesn't grow with the tables that it would have built, or with all the
   positions of all the classes. With or without a limit, any refusal leaves the registry holding
   about as much memory as before, and a small one is cheap, however large the registry is.
10. A named position has the body of its method's only candidate, and no later load changes that.
    With no candidate the method is missing, and with more it's ambiguous. The order of parents
    breaks no tie.
    - Of the class and its ancestors, abstract or not, take those that define the name, and drop
      each that another of them descends from. Those left are the candidates.
    - Only if there are none, take the class's interfaces that list the name, and drop each that
      another of them extends. The candidates are those left that have a default.
11. In a class that isn't abstract, every named position has a body. A load is refused for a missing
    or ambiguous method exactly when it would break this, and has no other fault.
12. An interface gets the same number, tables and positions whether it names its methods or only
    counts them.
13. A repeat is a class or an interface whose name is already loaded as the same kind. A load's new
    declarations get the same numbers, tables, positions and bodies as if its repeats had been left
    out. So running a script again, however often, leaves the registry no larger, and counts towards
    neither the limit on slots nor the one on methods.
14. Loading an unchanged program again takes, at most, about as long as its first load.
15. A repeat is only said to differ in a part in which it really does.

## Other rules
- Where repeats are allowed, a repeat is refused for the first of these parts that differs, even if
  it's also circular, names something unknown or lacks a body. But a name that one load has twice is
  refused as declared twice, and a faulty list of methods is refused for that. Any other change is
  accepted, such as reordering interfaces or naming an inherited one, and the first declaration is
  the one that's kept, with its positions.
  - Parents: it has other ancestors, or names a parent that isn't loaded.
  - Interfaces, for a class: it has other interfaces, names one that isn't loaded, or its blocks
    don't begin with those of the parent that it names first.
  - Methods: it has other names, order, defaults or count, or it's a class that lacks a body and no
    longer says that it's abstract.
- A list of methods is faulty if it has a name twice, or if its interface also has a count above
  zero.
- An interface may list a name again that it inherits, and that gets its own position. An interface
  with no methods takes no room, so its position may be the next one's too, or the end of the method
  table.
- A refusal for a missing or ambiguous method names just one faulty class and method of the load.
  For a missing one, it names an interface that requires the method and wasn't dropped.
- A refusal as too large names the class at which the load was found not to fit. That needn't be the
  one with the largest table. The limit may be 0.
- If an interface doesn't list a method and several that it extends do, `method` gives the one
  that's fewest steps away, and then the one that's named first. They all lead to the same body.
- Classes and interfaces have separate names, so one of each may share a name. Names are compared
  byte for byte, and methods match by name alone.
- Naming a parent or an interface twice in one declaration is the same as naming it once, and costs
  about the same.
- A position and a table's start are each a u32. So a load is refused if all the interfaces together
  would have more than 2^32 - 1 methods, named or not. Needing more than 2^32 slots (32 GB), if no
  limit refuses that first, is a panic, as running out of memory is.
