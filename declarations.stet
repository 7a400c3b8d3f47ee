// What a runtime loads, and why a load can be refused.

pub data InterfaceDeclaration {
  name: Text,
  // The methods that it adds. Those of the interfaces that it extends aren't counted.
  method_count: u32 = 0,
  extends: List<Text> = [],
}

pub data ClassDeclaration { name: Text, extends: List<Text> = [], implements: List<Text> = [] }

pub type Kind = class | interface

// Names the declaration that's at fault.
pub data Refusal { kind: Kind, name: Text, reason: Reason }

pub type Reason =
  | duplicate
  | unknown_class(Text)
  | unknown_interface(Text)
  // The path starts at the declaration. Each name extends the next, and the last extends the first.
  | circular(List<Text>)
  // A position is a u32, so all the interfaces together can have at most 2^32 - 1 methods.
  | too_many_methods

Refusal is Shown {
  fn text(self) -> Text {
    problem = match @reason {
      :duplicate => "is declared twice"
      :unknown_class(parent) => "extends an unknown class, {parent}"
      :unknown_interface(other) => "names an unknown interface, {other}"
      :circular(path) => "inherits from itself: {path.join(" -> ")} -> {@name}"
      :too_many_methods => "brings the total of methods above {u32.max_value()}"
    }

    "{@kind.name} {@name} {problem}"
  }
}
