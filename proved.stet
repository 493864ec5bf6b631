// The promises that follow from the claims in writeback.stet. Nothing calls these functions.
import json { Tree }
import ./src/concealment { differ_only_in_hidden, is_exactly }
import ./src/faithfulness { History }
import ./src/hiding { OutgoingCopy }
import ./src/marks
import ./src/receipts { Receipt }
import ./src/redirection { Bond, Way }
import ./src/refusals { Refused }
import ./src/rules { Rule }
import ./src/scopes { Scope }
import ./src/staleness { Part }
import ./src/unedited
import ./src/values
import ./writeback

// An unedited copy is never refused, and restores the original exactly.
pub fn unedited_copy_is_restored(record: Tree, rules: [Rule]) -> ProofOnly<Bool> fails Refused {
  claim succeeds and result

  redacted = writeback.redact(record, rules) catch _ {
    return proof_only(values.normal_form(record) is none)
  }

  spec sent = OutgoingCopy { tree: redacted.outgoing, tag_name: redacted.tag_name }
  spec part = Part { edited: sent.tree, history: History.at_top(sent, record, rules) }
  proof unedited.is_restored_exactly(part, receipts.view_of(redacted.receipt, record))
  restored = writeback.restore(redacted.receipt, redacted.outgoing, record)
  proof_only(is_exactly(record, restored))
}

// While a hidden value is kept, each value that it's bound to is saved as it was in the original.
pub fn kept_value_is_not_redirected(
  receipt: Receipt,
  edited: Tree,
  original: Tree,
  bond: ProofOnly<Bond>,
  way: Way,
  own: Str,
  other: Str,
) -> Tree fails Refused {
  spec history = History.at_top(receipts.sent_copy(receipt, original), original, receipt.rules)
  spec whole = Part { edited, history }

  claim if succeeds and bond.is_among(receipt.rules) {
    bond.holds_at(way, own, other, whole, result)
  }

  saved = writeback.restore(receipt, edited, original)
  proof if bond.is_among(receipt.rules) {
    redirection.honoring_is_enough(whole, saved, bond, way, own, other)
  }

  saved
}

// Whichever seed is drawn, the copy tells nothing of a secret but that it's set, and nothing of an
// omitted field, not even that it's there.
pub proof fn copy_shows_nothing_hidden(first: Tree, second: Tree, rules: [Rule], seed: [u8]) {
  require differ_only_in_hidden(first, second, Scope.at_top(rules))

  claim if receipts.redact(first, rules, seed) returns one
      and receipts.redact(second, rules, seed) returns other {
    is_exactly(one.outgoing, other.outgoing) and one.tag_name == other.tag_name
  }

  concealment.names_ignore_hidden(first, second, Scope.at_top(rules), marks.usual_tag_name)
  if receipts.redact(first, rules, seed) returns one
      and receipts.redact(second, rules, seed) returns other {
    view = receipts.view_of(one.receipt, first)
    concealment.copies_ignore_hidden(first, second, one.outgoing, other.outgoing, view)
  }
}
