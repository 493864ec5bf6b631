// The promises that follow from the claims in writeback.stet. Nothing calls these functions.
import json { Tree }
import ./src/definitions/bound_values { Bond, Neighbor, Way }
import ./src/definitions/equality { is_exactly }
import ./src/definitions/item_keys { have_keys, key_in }
import ./src/definitions/kept_values { Part }
import ./src/definitions/outgoing_copies { differ_only_in_hidden }
import ./src/definitions/restored_records { History }
import ./src/definitions/retagged_copies { has_every_tag }
import ./src/definitions/scopes { Scope }
import ./src/keying
import ./src/lemmas/about_bindings
import ./src/lemmas/about_equality
import ./src/lemmas/about_secrecy
import ./src/lemmas/about_unedited_copies
import ./src/marks
import ./src/merge/outlines { outline }
import ./src/redact/hiding { OutgoingCopy }
import ./src/redact/receipts { Receipt, Redacted }
import ./src/refusals { Refused }
import ./src/restore/retagging
import ./src/rules { Cursor, Rule }
import ./src/values
import ./writeback

// An unedited copy is never refused, and restores the original exactly.
pub fn unedited_copy_is_restored(record: Tree, rules: [Rule], revision: Str) -> ProofOnly<Bool>
    fails Refused {
  claim succeeds and result

  redacted = writeback.redact(record, rules, revision) catch _ {
    return proof_only(values.normal_form(record) is none)
  }

  spec sent = OutgoingCopy { tree: redacted.outgoing, tag_name: redacted.tag_name }
  spec view = receipts.view_of(redacted.receipt, record)
  proof about_unedited_copies.is_restored_exactly(sent, record, rules, view)
  restored = writeback.restore(redacted.receipt, redacted.outgoing, record, revision)
  proof_only(is_exactly(record, restored))
}

// Whatever has been stored since, merging an unedited copy is never refused, and saves just that.
pub fn unedited_copy_saves_the_stored_record(
  record: Tree,
  rules: [Rule],
  revision: Str,
  stored: Tree,
  stored_revision: Str,
) -> ProofOnly<Bool> fails Refused {
  require stored_revision != revision
  claim succeeds and result

  redacted = writeback.redact(record, rules, revision) catch _ {
    return proof_only(values.normal_form(record) is none)
  }

  spec sent = OutgoingCopy { tree: redacted.outgoing, tag_name: redacted.tag_name }
  spec view = receipts.view_of(redacted.receipt, record)
  proof about_unedited_copies.is_restored_exactly(sent, record, rules, view)
  proof about_equality.is_exactly_itself(sent.tree)
  Redacted { outgoing, receipt, .. } = redacted
  saved = writeback.merge(receipt, outgoing, record, revision, stored, stored_revision)
  proof_only(saved == stored)
}

// Once the revision has moved on, restoring with an earlier receipt saves nothing. Its answer is
// always the same, so it tells nothing of what was saved in between.
pub fn earlier_receipt_is_refused(
  record: Tree,
  rules: [Rule],
  revision: Str,
  edited: Tree,
  later_record: Tree,
  later_revision: Str,
) -> Bool {
  require later_revision != revision
  claim result

  redacted = writeback.redact(record, rules, revision) catch _ { return true }
  _ = writeback.restore(redacted.receipt, edited, later_record, later_revision) catch refusal {
    return refusal == Refused { reason: :record_changed, path: "" }
  }

  false
}

// While a hidden value is kept, each value that it's bound to is saved as it was in the original.
pub fn kept_value_is_not_redirected(
  receipt: Receipt,
  edited: Tree,
  original: Tree,
  revision: Str,
  bond: ProofOnly<Bond>,
  way: Way,
  own: Str,
  other: Str,
) -> Tree fails Refused {
  spec shown = receipts.sent_copy(receipt, original, revision)
  spec answered = retagging.retag(edited, shown, receipt.rules).tree()
  spec whole = Part { edited: answered, history: History.at_top(shown, original, receipt.rules) }

  claim if succeeds and bond.is_among(receipt.rules) {
    bond.holds_at(way, own, other, whole, result)
  }

  saved = writeback.restore(receipt, edited, original, revision)
  proof if bond.is_among(receipt.rules) {
    about_bindings.honoring_is_enough(whole, saved, bond, way, own, other)
  }

  saved
}

// While a hidden field is kept, so is each field beside it that it's bound to, however its rule
// ends.
pub fn kept_field_has_its_neighbors(
  receipt: Receipt,
  edited: Tree,
  original: Tree,
  revision: Str,
  neighbor: Neighbor,
  way: Way,
  own: Str,
  other: Str,
) -> Tree fails Refused {
  spec shown = receipts.sent_copy(receipt, original, revision)
  spec answered = retagging.retag(edited, shown, receipt.rules).tree()
  spec whole = Part { edited: answered, history: History.at_top(shown, original, receipt.rules) }

  claim if succeeds and neighbor.is_among(receipt.rules) {
    neighbor.holds_at(way, own, other, whole, result)
  }

  saved = writeback.restore(receipt, edited, original, revision)
  proof about_bindings.honoring_keeps_neighbors(whole, saved, neighbor, way, own, other)
  saved
}

// Whichever seed is drawn, the copy tells nothing of a secret but that it's set, and nothing of an
// omitted field, not even that it's there. Nor does it tell anything of the revision.
pub proof fn copy_shows_nothing_hidden(
  first: Tree,
  second: Tree,
  rules: [Rule],
  first_revision: Str,
  second_revision: Str,
  seed: [u8],
) {
  require differ_only_in_hidden(first, second, Scope.at_top(rules))

  claim if receipts.redact(first, rules, first_revision, seed) returns one
      and receipts.redact(second, rules, second_revision, seed) returns other {
    is_exactly(one.outgoing, other.outgoing) and one.tag_name == other.tag_name
  }

  about_secrecy.names_ignore_hidden(first, second, Scope.at_top(rules), marks.usual_tag_name)
  if receipts.redact(first, rules, first_revision, seed) returns one
      and receipts.redact(second, rules, second_revision, seed) returns other {
    view = receipts.view_of(one.receipt, first)
    about_secrecy.copies_ignore_hidden(first, second, one.outgoing, other.outgoing, view)
  }
}

// A merge compares changes in outlines, which tell no more of a record than its copy does.
pub proof fn outline_shows_nothing_hidden(first: Tree, second: Tree, rules: [Rule]) {
  require differ_only_in_hidden(first, second, Scope.at_top(rules))

  claim is_exactly(outline(first, Cursor.at_top(rules)), outline(second, Cursor.at_top(rules)))

  one = outline(first, Cursor.at_top(rules))
  other = outline(second, Cursor.at_top(rules))
  about_secrecy.outlines_ignore_hidden(first, second, one, other, Scope.at_top(rules))
}

// An item whose key wasn't edited is never taken for another, wherever it's moved. And it's always
// found, if the list was sent with a visible key of its own on each item.
pub proof fn untagged_item_is_itself(
  edited: [Tree],
  sent: [Tree],
  cursor: Cursor,
  tag_name: Str,
  key_name: Str,
  index: Int,
  origin: Int,
) {
  require 0 <= index < edited.size, 0 <= origin < sent.size
  require cursor.scope.key_name() == key_name, edited[index].member_named(tag_name) is none
  require key_in(edited[index], key_name) == key_in(sent[origin], key_name)

  claim match keying.match_untagged(edited, sent, cursor, tag_name)[index] {
    some(found) => found == origin
    none => cursor.scope.member(key_name).has(:secret) or not have_keys(sent, key_name)
  }
}

// If keys stand in for all the missing tags, both calls answer as they do with those tags.
pub proof fn keys_get_the_answer_of_their_tags(
  receipt: Receipt,
  edited: Tree,
  tagged: Tree,
  earlier: Tree,
  revision: Str,
  stored: Tree,
  later: Str,
) {
  require later != revision
  require receipts.sent_copy(receipt, earlier, revision) returns sent
    and retagging.retag(edited, sent, receipt.rules).tree() == tagged
    and has_every_tag(tagged, Scope.at_top(receipt.rules), sent.tag_name)

  claim if writeback.restore(receipt, tagged, earlier, revision) returns expected {
    writeback.restore(receipt, edited, earlier, revision) returns saved and saved == expected
  }

  claim if writeback.restore(receipt, tagged, earlier, revision) fails expected {
    writeback.restore(receipt, edited, earlier, revision) fails refusal and refusal == expected
  }

  claim if writeback.merge(receipt, tagged, earlier, revision, stored, later) returns expected {
    writeback.merge(receipt, edited, earlier, revision, stored, later) returns saved
      and saved == expected
  }

  claim if writeback.merge(receipt, tagged, earlier, revision, stored, later) fails expected {
    writeback.merge(receipt, edited, earlier, revision, stored, later) fails refusal
      and refusal == expected
  }
}
