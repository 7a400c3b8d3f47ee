# Notes

## Open questions about the spec
None.

## Rules that must always hold
1. A test succeeds exactly when the class declares or inherits the interface.
2. The position that a test yields leads to that interface's methods, and never to another's.
3. An interface keeps its number for good, and no other interface has it.
4. A class that's already loaded gives the same answers, whatever is loaded later.
5. Circular inheritance is refused. A refused load changes nothing, whatever the reason.
6. A test is one mask and one comparison, however large the hierarchy is.
7. Tables stay small.
8. The array is never longer than the limit that the runtime set, if it set one.
9. A load is refused as too large exactly when it has no other fault, and would leave the array
   longer than the limit. The loads that a limit lets through give the same numbers, tables and
   positions as they would with no limit.
10. Under a limit, a load's peak memory is in proportion to the limit and the declarations, and not
    to the tables that it would have built. Refusals don't pile up memory.

## Other rules
- Names may point forward only within one load. A name that's neither in that load nor in an earlier
  one is refused, and isn't kept waiting for a later load.
- Each interface says how many methods it adds. Its position is the index of the first of them in
  the class's method table, which the runtime keeps.
- A class may have several parents.
- A `Class` or an `Interface` from another registry isn't caught, since that would take a second
  comparison in every test.
- Classes and interfaces have separate names, so one of each may share a name. Names are compared
  byte for byte.
- Naming a parent or an interface twice in one declaration is the same as naming it once.
- The limit on methods is one for all interfaces together. A position is a u32, so a load is refused
  if they would have more than 2^32 - 1 methods.
- An interface with no methods takes no room, so its position may be the next one's too, or the end
  of the method table.
- The limit on slots is set when a registry is made, and may be 0. It counts the array's whole
  length, with the gaps between tables.
- A refusal as too large names the class at which the load was found not to fit. That needn't be the
  one with the largest table.
- A table's start is a u32. Needing more than 2^32 slots (32 GB), if no limit refuses that first, is
  a panic, as running out of memory is.
- Nothing can be unloaded.
