// Chains of classes, in which each class extends the one before and adds new interfaces.
import itables { ClassDeclaration, InterfaceDeclaration }
import ./workloads { Module }

// Class Cc.d is at depth d of chain c. Its module has just it and the interfaces that it adds.
pub fn link(chain: Int, depth: Int, added: Size) -> Module {
  names: List<Text> = List.filled_by(added, at => "I{chain}.{depth}.{at}")
  Module {
    interfaces: names.map(name => InterfaceDeclaration { name }),
    classes: [
      ClassDeclaration {
        name: "C{chain}.{depth}",
        extends: if depth == 0 { [] } else { ["C{chain}.{depth - 1}"] },
        implements: names,
      },
    ],
  }
}

// The chains grow side by side, so all the classes of one depth come before those of the next.
pub fn side_by_side(count: Size, length: Size, added: Size = 1) -> List<Module> {
  List.filled_by(count * length, at => link(at % count, at / count, added))
}

// Makes one load of each few modules.
pub fn in_groups(modules: [Module], size: Size) -> List<Module> {
  modules.chunks(size).map(group => workloads.joined(group))
}
