# Reviews

## 2027-01-09, at cc8536d
I found no wrong answer, panic or trace of a refused load. The three bugs are about time and memory.
Times are from a built program, and varied by up to two times between runs.

### What I tried
- A program that imports the package, against a model written separately from the rules. It ran
  about 20,000 drawn series of loads, with limits, circles, forward names, several parents, up to
  200 method names, unchanged repeats, and names that are empty, long or not ASCII. Tests, bodies,
  `method` and the kinds of refusal all agreed. Numbers, tables and blocks matched those of a
  registry with no limit, no method names, no repeats and no refused loads.
- Time and array size for up to 250,000 classes, in strides, grids, windows, trees and chains, as
  one load and as many. Also 100,000 refusals in a row, and peak memory under limits.
- The demo, and README.md's example in a new project, through `stet add` and `stet release`.

### Bugs, worst first
1. **Loading a program again can miss the ticket's 10 seconds several times over.**
   - Input: interfaces I0 to I19999, in 50 groups of 400. The first of each group extends the other
     399. C0 is empty. Each of C1 to C99999 extends C0, and Ck implements the first three
     interfaces of group k mod 50. Load it, and then call `load_allowing_repeats` with it 20 times.
   - Right: all within 10 s. It's the ticket's case 8: 100,000 classes and 20,000 interfaces, each
     class with a parent and a few interfaces.
   - Seen: 0.2 s for the first load, and 17 to 26 s for the repeats. With groups of 1,000 they took
     about 30 s, or 62 s if each group is a chain and the classes name its last three. Each repeat
     takes three to five times as long as the load that built the tables.
2. **Naming a parent twice turns milliseconds into minutes.** It takes a very deep hierarchy.
   - Input: W lists the method m. C0 implements W and defines m. Each of C1 to C99999 extends the
     one before, and names it twice, as in `extends: ["C6", "C6"]`. It's one load.
   - Right: about 12 ms, as when each parent is named once. NOTES.md says that those are the same.
   - Seen: accepted after 346 s. A chain of 40,000 took 33 s, against 5 ms.
3. **Interfaces take more memory than README.md says to allow.**
   - Input: a limit of 0, and one load of the interfaces I0 to I4199999, with no methods or parents.
   - Right: about 356 MB, from "Limiting memory": 80 bytes a declaration, and 20 MB.
   - Seen: the peak rose by 480 MB during the load, not counting the caller's own list. That's about
     115 bytes each. With 1,000,000 it rose by 119 MB. Empty classes stay within the figure.

### For the owner to decide
These may be deliberate, but could hurt a user. I saw each of them.
- **A script that's been edited can't be loaded again.** List defines size and get. If it comes back
  with a helper that no interface lists, or with those two swapped, the whole load is refused with
  "class List is declared twice". The ticket's point 2 accepts any repeat by its name, and the
  message doesn't say that List changed. This is the open question in NOTES.md.
- **A limit doesn't stop a script from taking the runtime's memory through `named_positions`.** One
  interface has a name of 100,000 bytes and 10,000 default methods, and one class implements it.
  That's 270 KB of declarations, and it loads under a limit of 1,000 in 2 ms. Calling
  `named_positions` on the class, as README.md's example does, then takes 2 GB. Rule 10 only covers
  the load. Likewise, `blocks` can ask for a method table of 4,294,967,295 positions under a limit
  of 1, if an interface gives that count.
- **A limit doesn't stop a script from stalling the runtime.** W lists 20,000 default methods, C0
  implements it, and M is empty. Each of C1 to C9999 extends the one before and M. That's 340 KB,
  and its load takes 75 s under a limit of 1,000, for an array of 2 slots. With one method it takes
  2 s. README.md says that time isn't bounded, but not that depth and methods multiply.
- **A class with two interfaces can be too large for an empty array.** Load I0 to I16384 under a
  limit of 16,384. A class that implements I0 and I16384 is refused, though its table has two slots,
  while one with I0 and I16383 leaves the array with a length of 2. NOTES.md does count the gaps.
- **A call through `method` doesn't check the interface that you asked for.** Sequence extends
  Sized, and Bag implements only Sized. `method("Sequence", "size")` gives Sized, so README.md's way
  of calling succeeds on a Bag. A runtime that takes that as its check for Sequence lets Bag in.
- **An `Interface` from a copy of the registry can pass a test that it shouldn't.** Copy an empty
  registry. Load Sized, and a List that implements it, into one, and Hashable into the other. The
  first then says that List supports Hashable, with no panic. NOTES.md accepts this.
