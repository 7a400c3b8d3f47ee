// Drawn programs for comparing the times of two loads. Their classes may have thousands of
// ancestors or interfaces, though each declaration is short.
import itables { ClassDeclaration, InterfaceDeclaration, MethodDeclaration }
import random
import ./workloads { Module, bare_interfaces, names }

const class_count = 10_000
const group_count = 4

// How the other classes descend from C0.
pub type Descent = siblings | chain | tree | tree_and_mixin

pub data Family {
  descent: Descent,
  // C0 has this many interfaces of its own, and the mixin has as many again.
  inherited: Size,
  // Each other class names this many groups. A group is one interface and its ancestors.
  named: Size,
  group_size: Size,
  is_group_a_chain: Bool,
  // Whether C0 has an interface that names a method, and a body for it.
  has_method: Bool,
}

pub fn draw(edit rng: random.Rng) -> Family {
  Family {
    descent: Descent.all[rng.below(Descent.all.size)],
    inherited: if rng.chance(0.5) { rng.below(4) } else { rng.below(2000) },
    named: if rng.chance(0.4) { 0 } else { rng.between(1, 3) },
    group_size: 1 << rng.below(10),
    is_group_a_chain: rng.chance(0.5),
    has_method: rng.chance(0.5),
  }
}

pub fn Family.module(self) -> Module {
  var rng = random.new(1)
  (of_root, of_mixin) = (names("Root.", @inherited), names("Mixed.", @inherited))
  methods: List<Text> = if @has_method { ["m"] } else { [] }
  Module {
    interfaces: bare_interfaces(of_root + of_mixin)
      + [
        InterfaceDeclaration {
          name: "W",
          methods: methods.map(name => MethodDeclaration { name }),
        },
      ]
      + List.filled_by(group_count, group => @group(group)).join([]),
    classes: [
      ClassDeclaration { name: "Mixin", implements: of_mixin },
      ClassDeclaration { name: "C0", implements: of_root + ["W"], methods },
    ]
      + List.filled_by(class_count, at => ClassDeclaration {
        name: "C{at + 1}",
        extends: match @descent {
          :siblings => ["C0"]
          :chain => ["C{at}"]
          :tree => ["C{rng.below(at + 1)}"]
          :tree_and_mixin => ["C{rng.below(at + 1)}", "Mixin"]
        },
        implements: List.filled_by(@named, _ => "Group{rng.below(group_count)}.{@group_size - 1}"),
      }),
  }
}

// The last of these extends all the others, directly or through a chain.
fn Family.group(self, group: Int) -> List<InterfaceDeclaration> {
  all = names("Group{group}.", @group_size)
  List.filled_by(all.size, at => InterfaceDeclaration {
    name: all[at],
    extends: if @is_group_a_chain {
      copy all[..at].last_items(1)
    } else if at == all.size - 1 {
      copy all[..at]
    } else {
      []
    },
  })
}
