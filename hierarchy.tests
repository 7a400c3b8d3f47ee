import ./checks
import ./declarations { ClassDeclaration, InterfaceDeclaration }
import ./loaded { Loaded }

// Top has the id 0, and so on.
const interfaces: List<InterfaceDeclaration> = [
  InterfaceDeclaration { name: "Top" },
  InterfaceDeclaration { name: "Left", extends: ["Top"] },
  InterfaceDeclaration { name: "Right", extends: ["Top"] },
  InterfaceDeclaration { name: "Bottom", extends: ["Left", "Right"] },
  InterfaceDeclaration { name: "Apart" },
]

fn hierarchy_of(classes: [ClassDeclaration]) -> Hierarchy {
  var hierarchy = Hierarchy.new()
  var loaded = Loaded {}, checked = Batch {}
  checks.record(edit loaded, edit checked, interfaces, classes)
  hierarchy.add(checked, loaded.interface_parents)
  hierarchy
}

test "an interface that's reached by two routes is listed once" {
  hierarchy = hierarchy_of([ClassDeclaration { name: "A", implements: ["Bottom", "Bottom"] }])
  expect hierarchy.layout(0) == [3, 1, 2, 0]
}

test "a class starts with its first parent's interfaces" {
  hierarchy = hierarchy_of([
    ClassDeclaration { name: "Child", extends: ["A", "B"], implements: ["Apart", "Top"] },
    ClassDeclaration { name: "A", implements: ["Right"] },
    ClassDeclaration { name: "B", implements: ["Left"] },
  ])

  expect hierarchy.layout(1) == [2, 0] and hierarchy.layout(0) == [2, 0, 1, 4]
}

test "classes with the same interfaces share a layout" {
  hierarchy = hierarchy_of([
    ClassDeclaration { name: "A", implements: ["Left"] },
    ClassDeclaration { name: "Child", extends: ["A"] },
    ClassDeclaration { name: "Repeats", extends: ["A"], implements: ["Top"] },
    ClassDeclaration { name: "Unrelated", implements: ["Left"] },
    ClassDeclaration { name: "Bare" },
  ])

  expect hierarchy.layout_of_class == [0, 0, 0, 0, 1] and hierarchy.layout(4).is_empty()
}

test "laying out stops at the class whose interfaces pass the limit" {
  var loaded = Loaded {}, checked = Batch {}
  checks.record(edit loaded, edit checked, interfaces, [
    ClassDeclaration { name: "A", implements: ["Left"] },
    ClassDeclaration { name: "Same", implements: ["Left"] },
    ClassDeclaration { name: "B", implements: ["Right"] },
    ClassDeclaration { name: "C", implements: ["Apart"] },
  ])

  var hierarchy = Hierarchy.new()
  expect hierarchy.add(checked, loaded.interface_parents, 3) fails NoRoom { class: 2 }
  expect hierarchy.layouts.size() == 2

  hierarchy.undo(Hierarchy.new().checkpoint(), proof_only(Hierarchy.new()))
  hierarchy.add(checked, loaded.interface_parents, 5)
  expect hierarchy.layout_of_class == [0, 0, 1, 2]
}

// Each of these classes has a layout of its own, so the index has to grow now and then.
fn Hierarchy.add_distinct(edit self, edit loaded: Loaded, from: Int, to: Int) {
  names: List<Text> = List.filled_by(to - from, at => "{from + at}")
  var checked = Batch {}
  checks.record(
    edit loaded,
    edit checked,
    names.map(name => InterfaceDeclaration { name }),
    names.map(name => ClassDeclaration { name, implements: [name] }),
  )

  loaded.keep()
  @add(checked, loaded.interface_parents)
}

test "a load that's undone leaves no trace" (kept: u8, undone: u8) {
  var hierarchy = Hierarchy.new(), loaded = Loaded {}
  hierarchy.add_distinct(edit loaded, 0, kept)
  hierarchy.keep()
  before = copy hierarchy

  hierarchy.add_distinct(edit loaded, kept, Int(kept) + undone)
  hierarchy.undo(before.checkpoint(), proof_only(before))
  expect hierarchy == before
}
