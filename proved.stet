// The promises that compare several calls. Those about one call are in writeback.stet.
import json { Tree }
import ./src/concealment { View, differ_only_in_hidden, is_exactly }
import ./src/marks { PlaceId }
import ./src/receipts
import ./src/rules { Rule }
import ./src/scopes { Scope }

// Whichever seed is drawn, the copy tells nothing of a secret but that it's set, and nothing of an
// omitted field, not even that it's there.
pub proof fn copy_shows_nothing_hidden(first: Tree, second: Tree, rules: [Rule], seed: [u8]) {
  require differ_only_in_hidden(first, second, Scope.at_top(rules))

  claim if receipts.redact(first, rules, seed) returns one
      and receipts.redact(second, rules, seed) returns other {
    is_exactly(one.outgoing, other.outgoing) and one.tag_name == other.tag_name
  }

  concealment.names_ignore_hidden(first, second, Scope.at_top(rules), marks.usual_tag_name)
  if receipts.redact(first, rules, seed) returns one
      and receipts.redact(second, rules, seed) returns other {
    view = receipts.view_of(one.receipt, first)
    concealment.copies_ignore_hidden(first, second, one.outgoing, other.outgoing, view)
  }
}
