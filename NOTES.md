# Notes

## Open questions about the spec
- **How can inheritance be circular, if declarations come as they load?** A load takes several
  declarations, which may name each other in any order. A name that's neither in that load nor in
  an earlier one is refused, and isn't kept waiting for a later load.
- **What is "the position of that interface's methods"?** Each interface says how many methods it
  adds. Its position is the index of the first of them in the class's method table, which the
  runtime keeps.
- **May a class have several parents?** Yes, since some scripting languages allow it.
- **What if a class's table can't be tiny?** It loads anyway. Its interfaces' numbers may be fixed
  already, and then one mask can need a huge table, so a hostile script can use up the memory.
  README.md has figures. The alternative is a limit that the runtime sets, and a refusal beyond it.
- **Should a `Class` or an `Interface` from another registry be caught?** It isn't, and a test on
  one can succeed wrongly. Catching it would take a second comparison in every test.
- **Should the limit on methods be for each class?** It's for all interfaces together, so one with
  2^32 - 1 methods blocks every later one that has any. A position only needs a class's to fit.

## Rules that must always hold
1. A test succeeds exactly when the class declares or inherits the interface.
2. The position that a test yields leads to that interface's methods, and never to another's.
3. An interface keeps its number for good, and no other interface has it.
4. A class that's already loaded gives the same answers, whatever is loaded later.
5. Circular inheritance is refused, and a refused load changes nothing.
6. A test is one mask and one comparison, however large the hierarchy is.
7. Tables stay small.

## Other rules
- Classes and interfaces have separate names, so one of each may share a name. Names are compared
  byte for byte.
- Naming a parent or an interface twice in one declaration is the same as naming it once.
- A position is a u32, so a load is refused if all the interfaces together would have more than
  2^32 - 1 methods.
- An interface with no methods takes no room, so its position may be the next one's too, or the end
  of the method table.
- A table's start is a u32. Needing more than 2^32 slots (32 GB) is a panic, as running out of
  memory is.
- Nothing can be unloaded.
