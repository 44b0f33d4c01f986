// What Go's parser and type checker can say about a module. golang.go answers the port. It sees
// only the bytes that it's given and Go's standard library, and decides nothing about what's
// missing.
import grants
import ./flow { Flow }

// The path starts at the module's root, as in order/status.go.
pub data File { path: Text, source: List<u8> }

// Each problem is a line such as "a.go:3:9: undefined: x".
pub data DoesNotCompile { problems: List<Text> }

// The name has the package's folder, as in internal/order.Status.
pub data ClosedSet { name: Text, declared: Declared }

pub type Declared = constants(List<Constant>) | types(List<Implementer>)

// A key identifies a member within its set. A constant's key is its exact value.
pub data Constant { name: Text, key: Text }

// A named type that implements an interface with a private method, itself or through a pointer.
pub data Implementer {
  name: Text,
  is_home: Bool,  // it's at the top level, beside the interface or its private method
  is_exported: Bool,
  is_embedded: Bool,  // in some struct
  value: Form?,       // none if only the pointer implements it
  pointer: Form,
}

// T or *T, which a type switch tells apart.
pub data Form {
  key: Text,
  is_stored: Bool,  // the module puts it in a sealed interface, or in one that can feed this one
  is_named: Bool,   // a case, an assertion or `var _ I = …` expects it in a sealed interface
}

// Every switch on a closed set, in the order of the files and of their source.
pub data Survey {
  paths: Set<Text>,  // the files that are checked in this build, whether or not they have a switch
  sets: List<ClosedSet>,
  flows: List<Flow>,
  switches: List<Switch>,
}

pub data Switch {
  path: Text,
  line: Size,
  column: Size,
  function: Text,    // the top-level one that it's in, as in Order.Bill, or else what's declared
  set: Size,         // an index into the survey's sets
  cases: Set<Text>,  // the keys of the members that a case matches
  has_default: Bool,
  flow: Size,   // an index into the survey's flows
  point: Size,  // where the switch is in that flow
}

// Where new cases and their imports can go in a switch's file, and how to write them.
pub data Opening {
  is_generated: Bool,
  cases_at: Size,              // the offset at which a token or a comment starts
  imports_at: Size,            // the offset at which one ends
  prefix: Text,                // what a case has before a member, such as "s == " or "string("
  suffix: Text,                // and after it
  spellings: List<Spelling?>,  // for each key, or none if Go has no name for the member there
}

// Each import is one that the file has to gain, as in `order2 "example.com/shop/order"`.
pub data Spelling { code: Text, imports: List<Text> }

// A module that has been parsed and type-checked.
pub foreign type Module

pub port Go {
  // The paths that these files import. A file that the build leaves out imports nothing.
  imports_of(files: [File], tags: [Text]) readonly -> List<Text>

  // The value of a Go string literal. Any other word is returned as it is.
  unquote(word: Str) readonly -> Text

  Module.load(goroot: grants.Readable, import_path: Str, files: [File], tags: [Text]) -> Module
    fails DoesNotCompile

  // The sets that are declared at the top level of a package, sorted by name.
  Module.sets(edit self) -> List<ClosedSet>

  Module.survey(edit self) -> Survey

  // The index is that of a switch in the latest survey.
  Module.opening(edit self, index: Size, keys: [Text]) -> Opening
}
