import ./declarations { MethodDeclaration }

fn interface(name: Str, extends: List<Text> = [], method_count: u32 = 0) -> InterfaceDeclaration {
  InterfaceDeclaration { name, extends, method_count }
}

fn class(name: Str, extends: List<Text> = [], implements: List<Text> = []) -> ClassDeclaration {
  ClassDeclaration { name, extends, implements }
}

fn earlier_load() -> Loaded {
  var loaded = Loaded {}, batch = Batch {}
  record(edit loaded, edit batch, [interface("Old", method_count: 5)], [class("Base")])
  loaded.keep()
  loaded
}

fn lists(rows: Rows) -> List<List<Id>> { List.filled_by(rows.size(), at => copy rows.at(at)) }

// Checks a load that follows one of the interface Old and the class Base.
fn verdict(interfaces: [InterfaceDeclaration], classes: [ClassDeclaration]) -> Text {
  var loaded = earlier_load(), batch = Batch {}
  record(edit loaded, edit batch, interfaces, classes) catch refused {
    expect loaded == earlier_load() and batch == Batch {}
    return "{refused}"
  }

  "accepted"
}

test "a declaration may name a later one, or one from an earlier load" {
  var loaded = earlier_load(), batch = Batch {}
  interfaces = [interface("I", ["J", "Old"]), interface("J")]
  classes = [class("A", ["B"], ["J"]), class("B", ["Base"], ["Old"])]
  record(edit loaded, edit batch, interfaces, classes)
  expect lists(loaded.interface_parents) == [[], [2, 0], []]
  expect lists(batch.parents) == [[2], [0]] and lists(batch.interfaces) == [[2], [0]]
  expect batch.order == [1, 0]
}

test "a name can't be declared twice, but a class and an interface may share one" {
  expect verdict([interface("Old")], []) == "interface Old is declared twice"
  expect verdict([interface("I"), interface("I")], []) == "interface I is declared twice"
  expect verdict([], [class("Base")]) == "class Base is declared twice"
  expect verdict([], [class("A"), class("A")]) == "class A is declared twice"
  expect verdict([interface("Base")], [class("Old", ["Base"], ["Base"])]) == "accepted"
}

test "a name has to be known, and of the right kind" {
  expect verdict([], [class("A", ["Old"])]) == "class A extends an unknown class, Old"
  expect verdict([], [class("A", [], ["Base"])]) == "class A names an unknown interface, Base"
  expect verdict([interface("I", ["Base"])], []) == "interface I names an unknown interface, Base"
}

test "a cycle is refused with its path" {
  expect verdict([interface("I", ["I"])], []) == "interface I inherits from itself: I -> I"
  ring = [class("Tail", ["A"]), class("A", ["Base", "B"]), class("B", ["C"]), class("C", ["A"])]
  expect verdict([], ring) == "class A inherits from itself: A -> B -> C -> A"
}

test "a parent that's named twice is on a cycle's path once" {
  expect verdict([], [class("A", ["B", "B"]), class("B", ["A", "A"])])
    == "class A inherits from itself: A -> B -> A"
}

test "a diamond isn't a cycle" {
  diamond = [interface("I", ["J", "K"]), interface("J", ["Old"]), interface("K", ["Old", "Old"])]
  expect verdict(diamond, []) == "accepted"
}

test "the methods of all interfaces have to fit in a position" {
  most = interface("I", method_count: u32.max_value() - 5)
  expect verdict([most], []) == "accepted"
  expect verdict([most, interface("J", method_count: 1)], [])
    == "interface J brings the total of methods above 4294967295"
}

fn listing(name: Str, methods: [Str], method_count: u32 = 0) -> InterfaceDeclaration {
  InterfaceDeclaration {
    name,
    method_count,
    methods: methods.map(method => MethodDeclaration { name: method }),
  }
}

test "a declaration can't list a method twice, or have both a count and names" {
  twice = ClassDeclaration { name: "A", methods: ["get", "set", "get"] }
  expect verdict([], [twice]) == "class A lists the method get twice"
  expect verdict([listing("I", ["get", "get"])], []) == "interface I lists the method get twice"
  expect verdict([listing("I", ["get", "set"], 2)], [])
    == "interface I has both a count of methods and their names"
  expect verdict([listing("I", ["get", "Get", ""]), listing("J", ["get"])], []) == "accepted"
}

test "named methods count toward the total" {
  most = interface("I", method_count: u32.max_value() - 6)
  expect verdict([most, listing("J", ["get"])], []) == "accepted"
  expect verdict([most, listing("J", ["get", "set"])], [])
    == "interface J brings the total of methods above 4294967295"
}
