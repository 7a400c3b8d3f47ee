# Reviews

## 2027-01-09, at cc8536d
I found no wrong answer, panic or trace of a refused load. The three bugs are about time and memory.
Times are from a built program, and varied by up to two times between runs.

### What I tried
- A program that imports the package, against a model written separately from the rules. It ran
  about 20,000 drawn series of loads, with limits, circles, forward names, several parents, up to
  200 method names, unchanged repeats, and names that are empty, long or not ASCII. Tests, bodies,
  `method` and the kinds of refusal all agreed. Numbers, tables and blocks matched those of a
  registry with no limit, no method names, no repeats and no refused loads.
- Time and array size for up to 250,000 classes, in strides, grids, windows, trees and chains, as
  one load and as many. Also 100,000 refusals in a row, and peak memory under limits.
- The demo, and README.md's example in a new project, through `stet add` and `stet release`.

### Bugs, worst first
1. **Loading a program again can miss the ticket's 10 seconds several times over.**
   - Input: interfaces I0 to I19999, in 50 groups of 400. The first of each group extends the other
     399. C0 is empty. Each of C1 to C99999 extends C0, and Ck implements the first three
     interfaces of group k mod 50. Load it, and then call `load_allowing_repeats` with it 20 times.
   - Right: all within 10 s. It's the ticket's case 8: 100,000 classes and 20,000 interfaces, each
     class with a parent and a few interfaces.
   - Seen: 0.2 s for the first load, and 17 to 26 s for the repeats. With groups of 1,000 they took
     about 30 s, or 62 s if each group is a chain and the classes name its last three. Each repeat
     takes three to five times as long as the load that built the tables.
2. **Naming a parent twice turns milliseconds into minutes.** It takes a very deep hierarchy.
   - Input: W lists the method m. C0 implements W and defines m. Each of C1 to C99999 extends the
     one before, and names it twice, as in `extends: ["C6", "C6"]`. It's one load.
   - Right: about 12 ms, as when each parent is named once. NOTES.md says that those are the same.
   - Seen: accepted after 346 s. A chain of 40,000 took 33 s, against 5 ms.
3. **Interfaces take more memory than README.md says to allow.**
   - Input: a limit of 0, and one load of the interfaces I0 to I4199999, with no methods or parents.
   - Right: about 356 MB, from "Limiting memory": 80 bytes a declaration, and 20 MB.
   - Seen: the peak rose by 480 MB during the load, not counting the caller's own list. That's about
     115 bytes each. With 1,000,000 it rose by 119 MB. Empty classes stay within the figure.

### For the owner to decide
These may be deliberate, but could hurt a user. I saw each of them.
- **A script that's been edited can't be loaded again.** List defines size and get. If it comes back
  with a helper that no interface lists, or with those two swapped, the whole load is refused with
  "class List is declared twice". The ticket's point 2 accepts any repeat by its name, and the
  message doesn't say that List changed. This is the open question in NOTES.md.
- **A limit doesn't stop a script from taking the runtime's memory through `named_positions`.** One
  interface has a name of 100,000 bytes and 10,000 default methods, and one class implements it.
  That's 270 KB of declarations, and it loads under a limit of 1,000 in 2 ms. Calling
  `named_positions` on the class, as README.md's example does, then takes 2 GB. Rule 10 only covers
  the load. Likewise, `blocks` can ask for a method table of 4,294,967,295 positions under a limit
  of 1, if an interface gives that count.
- **A limit doesn't stop a script from stalling the runtime.** W lists 20,000 default methods, C0
  implements it, and M is empty. Each of C1 to C9999 extends the one before and M. That's 340 KB,
  and its load takes 75 s under a limit of 1,000, for an array of 2 slots. With one method it takes
  2 s. README.md says that time isn't bounded, but not that depth and methods multiply.
- **A class with two interfaces can be too large for an empty array.** Load I0 to I16384 under a
  limit of 16,384. A class that implements I0 and I16384 is refused, though its table has two slots,
  while one with I0 and I16383 leaves the array with a length of 2. NOTES.md does count the gaps.
- **A call through `method` doesn't check the interface that you asked for.** Sequence extends
  Sized, and Bag implements only Sized. `method("Sequence", "size")` gives Sized, so README.md's way
  of calling succeeds on a Bag. A runtime that takes that as its check for Sequence lets Bag in.
- **An `Interface` from a copy of the registry can pass a test that it shouldn't.** Copy an empty
  registry. Load Sized, and a List that implements it, into one, and Hashable into the other. The
  first then says that List supports Hashable, with no panic. NOTES.md accepts this.

## 2027-01-09, a second review, at 9a26f87
The code is as it was for the review above, so its bugs are still open. I found no wrong answer or
panic either. The two new bugs are about the size of the tables, and the time to build them.

### What I tried
- 120,000 drawn loads against a separate model of NOTES.md, checking each refusal's whole message:
  its declaration, circle, method, interface and candidates. About 20,000 had an edited repeat, and
  a fifth of those were accepted. All agreed.
- Programs whose smallest tables are known, in several orders, as one load and as many. Also the
  ticket's case 8 with interfaces that extend each other, and with inherited bodies.
- 70,000 names that were made to have one hash, through loads, repeats and refusals. They took about
  three times as long as ordinary names.
- The last two positions that fit in a u32, limits of 0, 1, 2^32 and 2^56, an array that grows to 80
  million slots a class at a time, and small loads after a large one. All were fine.
- bench/main.stet before and after the ticket. A load that doesn't allow repeats is as fast.

### Bugs, worst first
1. **The first load of the ticket's case 8 can take over 10 seconds and several gigabytes.** Unlike
   bug 1 above, this needs no repeats, and no interface has more than 14 ancestors.
   - Input: interfaces I0 to I19999, where Ik extends I((k - 1) / 4). Classes C0 to C99999, where Ck
     extends C((k - 1) / 2). I0 and C0 extend nothing. Each class in turn implements three
     interfaces. For each, set x = x * 48271 mod 2147483647, starting from x = 1, and take
     I(x mod 20000). It's one load, with no methods.
   - Right: this and 20 repeats within 10 s, since it's 100,000 classes and 20,000 interfaces, each
     class with a parent and a few interfaces. Tables should also stay small (rule 7).
   - Seen: 17 s for the first load alone, and an array of 847 million slots (6.8 GB) for 22 million
     entries. A class with 230 interfaces has 65,536 slots, though there are only 20,000 interfaces
     in all. If Ik extends I((k - 1) / 2), it takes 37 s and 16 GB. If the interfaces extend
     nothing, it takes 0.7 s and 138 MB.
   - README.md warns of such tables only for numbers "that can no longer be chosen", and here all of
     them could be. I don't know how small a single mask can make these tables.
2. **Letting the registry choose numbers can make the array six times as large as not letting it.**
   - Input: 64 chains of 512 classes. Class Cc.d extends Cc.(d - 1), if d > 0, and implements one
     new interface, Ic.d. For each d in turn, and within that each c, load the class together with
     its interface. Loading the 64 pairs of each d as one module gives the same size.
   - Right: about 11.2 million slots. The registry gives 11,184,832 if the same interfaces load
     first, in the same order, and so just get the lowest free numbers. SPEC.md says that numbers
     are chosen to keep tables small, and README.md advises loading interfaces with their classes.
   - Seen: 65,145,728 slots (521 MB, against 89 MB). A class with 495 interfaces has 32,768 slots in
     place of 512. C27.244 adds one interface to its parent's table of 512 slots, and gets 4,096.
     Under a limit of 20,000,000, 9,173 of the loads are refused, as too large or for a parent that
     was. With 128 chains of 256 the array is seven times as large. With 256 chains of 32 classes
     that each add 8 interfaces, it's three times.

### For the owner to decide
I saw each of these. They take unusual input, but README.md gives no warning of them.
- **`method` takes time for all of an interface's ancestors, even if it lists the method itself.**
  In a chain of 100,000 interfaces that each list one method, the load takes 30 ms. Looking each
  method up once, on its own interface, takes 92 s. In a chain of 10,000 it takes 0.7 s.
- **Interfaces that name all of their ancestors slow down every class that has them.** I0 to I999
  each extend all the earlier ones, and 100,000 classes implement just I999. The load takes 25 s.
  If each extends only the one before, which means the same, it takes 0.7 s.
- **A refused load's memory stays with the registry.** Under a limit of 1,000, I loaded 2,000,000
  interfaces with names of about 27 bytes, and a class with an unknown parent. That was refused, and
  left 109 MB more in use. The same with 2,000,000 classes left another 76 MB. The registry was
  still empty, and dropping it freed the memory. README.md says that refusals don't add up, and to
  allow 20 MB that the allocator holds on to.
