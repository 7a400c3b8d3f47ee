// What a runtime loads, and why a load can be refused.
import ./index { are_distinct }

// Give either a count or a list of the methods that it adds, without those of the interfaces that
// it extends. A listed method's offset in the interface's block is its index in the list.
pub data InterfaceDeclaration {
  name: Text,
  method_count: u32 = 0,
  extends: List<Text> = [],
  methods: List<MethodDeclaration> = [],
}

// A method with no default body is required.
pub data MethodDeclaration { name: Text, has_default: Bool = false }

pub data ClassDeclaration {
  name: Text,
  extends: List<Text> = [],
  implements: List<Text> = [],
  // The methods that it defines, whether or not an interface lists them.
  methods: List<Text> = [],
  // An abstract class loads even if some of its methods are missing or ambiguous.
  is_abstract: Bool = false,
}

// How many positions an interface takes. In a sound declaration, one of these terms is 0.
pub inline fn block_size(declared: InterfaceDeclaration) -> Int {
  declared.method_count + declared.methods.size
}

pub type Kind = class | interface

// The class or interface that supplies a method's body, and the method's index in that one's list.
pub data Body { kind: Kind, name: Text, index: u32 }

// Names the declaration that's at fault.
pub data Refusal { kind: Kind, name: Text, reason: Reason }

// The parts in which a repeat can differ from what's loaded. Only a class has interfaces.
pub type Part = parents | interfaces | methods

pub type Reason =
  | duplicate
  // Repeats are allowed, but this one doesn't agree with what's loaded. It's the first such part.
  | differs(Part)
  | unknown_class(Text)
  | unknown_interface(Text)
  // The path starts at the declaration. Each name extends the next, and the last extends the first.
  | circular(List<Text>)
  // A position is a u32, so all the interfaces together can have at most 2^32 - 1 methods.
  | too_many_methods
  | duplicate_method(Text)
  // An interface has both a list of methods and a count above zero.
  | count_and_names
  // The load has none of the faults above, but would leave the array with more slots than this
  // limit.
  | too_large(Size)
  // These two are judged last. The interface is one that requires the method, and the bodies are
  // two of its candidates.
  | missing_method(method: Text, interface: Text)
  | ambiguous_method(method: Text, first: Body, second: Body)

Refusal is Shown {
  fn text(self) -> Text {
    problem = match @reason {
      :duplicate => "is declared twice"
      :differs(part) => "differs from the one that's loaded, in its {part.name}"
      :unknown_class(parent) => "extends an unknown class, {parent}"
      :unknown_interface(other) => "names an unknown interface, {other}"
      :circular(path) => "inherits from itself: {path.join(" -> ")} -> {@name}"
      :too_many_methods => "brings the total of methods above {u32.max_value()}"
      :duplicate_method(method) => "lists the method {method} twice"
      :count_and_names => "has both a count of methods and their names"
      :too_large(limit) => "would take the tables past their slot limit of {limit}"
      :missing_method(method, interface) => "is missing the method {method} of {interface}"
      :ambiguous_method(method, first, second) =>
        "could take the method {method} from {first.name} or {second.name}"
    }

    "{@kind.name} {@name} {problem}"
  }
}

// Whether each declaration on a path extends the next, and the last extends the first. A
// declaration is given by its position in `names` and `extends`.
pub spec fn is_circle(names: [Text], extends: [List<Text>], path: [u32]) -> Bool {
  path.size > 0
    and (every at in path { at < names.size and at < extends.size })
    and (every step in 1..path.size { extends[path[step - 1]].has(names[path[step]]) })
    and extends[path[path.size - 1]].has(names[path[0]])
}

pub spec fn is_circular(names: [Text], extends: [List<Text>]) -> Bool {
  any path: List<u32> { is_circle(names, extends, path) }
}

pub spec fn are_known(names: [Text], lists: [List<Text>]) -> Bool {
  every list in lists {
    every name in list { names.has(name) }
  }
}

// Whether no declaration lists a method twice, and no interface has both a count and names.
pub spec fn have_sound_methods(
  interfaces: [InterfaceDeclaration],
  classes: [ClassDeclaration],
) -> Bool {
  (every declared in interfaces {
    (declared.method_count == 0 or declared.methods.is_empty())
      and are_distinct(declared.methods.map(method => method.name))
  }) and every declared in classes { are_distinct(declared.methods) }
}

// Whether a fault makes a load unsound. Those are all found before any class is laid out.
pub spec fn is_unsound(reason: Reason) -> Bool {
  reason is not (:too_large(_) | :missing_method(_, _) | :ambiguous_method(_, _, _))
}

// Whether it's one of those that checks.stet finds, which doesn't compare repeats.
pub spec fn is_from_checks(reason: Reason) -> Bool {
  is_unsound(reason) and reason is not :differs(_)
}

// Whether a refusal names one of these declarations.
pub spec fn is_among(
  refusal: Refusal,
  interfaces: [InterfaceDeclaration],
  classes: [ClassDeclaration],
) -> Bool {
  match refusal.kind {
    :interface => any declared in interfaces { declared.name == refusal.name }
    :class => any declared in classes { declared.name == refusal.name }
  }
}
