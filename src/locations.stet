// Where a value is in a record. A location shares its parent's steps, so going down one level costs
// the same however long the way there was.
pub type Location = top | inside(Frozen<Child>)

pub data Child { parent: Location, step: Text }

pub fn Location.member(self, name: Str) -> Location {
  :inside(Frozen.of(Child { parent: self, step: name }))
}

pub fn Location.item(self, index: Int) -> Location {
  :inside(Frozen.of(Child { parent: self, step: "{index}" }))
}

// Returns the location as a JSON Pointer (RFC 6901), such as /servers/2/password.
pub fn Location.pointer(self) -> Text {
  claim if self is :top { result == "" }

  :inside(child) = self else return ""
  var pointer = child.parent.pointer()
  pointer.add("/{child.step.replace("~", "~0").replace("/", "~1")}")
  pointer
}

expect Location.top.pointer() == ""
expect Location.top.member("a/~b").item(2).pointer() == "/a~1~0b/2"
