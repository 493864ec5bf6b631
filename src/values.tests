fn agrees(before: Str, after: Str, path: Str) -> Bool {
  agree_at(json.parse(before).tree(), json.parse(after).tree(), patterns.parse(path))
}

// The claims take `normal_form` on trust, so these say what it counts as the same.
test agrees {
  `[1]`, `[1.0]`, "/*"                             => true
  `[100]`, `[1e2]`, "/*"                           => true
  `[{"a":1,"b":2}]`, `[{"b":2,"a":1}]`, "/*"       => true
  `[1]`, `["1"]`, "/*"                             => false
  `[9007199254740992]`, `[9007199254740993]`, "/*" => false
  `["a"]`, `["A"]`, "/*"                           => false
  `["a"]`, `["a "]`, "/*"                          => false
  `["\u00e9"]`, `["e\u0301"]`, "/*"                => false
  `[[1,2]]`, `[[2,1]]`, "/*"                       => false
  `[{"a":null}]`, `[{}]`, "/*"                     => false
  `[[]]`, `[{}]`, "/*"                             => false
}

test "a list's size counts only if the path leads to something in it" {
  expect not agrees(`[{"a":1}]`, `[{"a":1},{}]`, "/a")
  expect agrees(`[{"b":1}]`, each(`[{"b":1},{}]`, `{"b":2}`, "7"), "/a")
}
