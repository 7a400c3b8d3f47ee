// Chains of classes, in which each class extends the one before and adds new interfaces.
import itables { ClassDeclaration }
import ./workloads { Module, bare_interfaces, names }

// Class Cc.d is at depth d of chain c. Its module has just it and the interfaces that it adds.
pub fn link(chain: Int, depth: Int, added: Size) -> Module {
  own = names("I{chain}.{depth}.", added)
  Module {
    interfaces: bare_interfaces(own),
    classes: [
      ClassDeclaration {
        name: "C{chain}.{depth}",
        extends: if depth == 0 { [] } else { ["C{chain}.{depth - 1}"] },
        implements: own,
      },
    ],
  }
}

// The chains grow side by side, so all the classes of one depth come before those of the next.
pub fn side_by_side(count: Size, length: Size, added: Size = 1) -> List<Module> {
  List.filled_by(count * length, at => link(at % count, at / count, added))
}

// One chain as one load. Its tables grow with the square of its length.
pub fn single(length: Size) -> Module { workloads.joined(side_by_side(1, length)) }

// Makes one load of each few modules.
pub fn in_groups(modules: [Module], size: Size) -> List<Module> {
  modules.chunks(size).map(group => workloads.joined(group))
}
