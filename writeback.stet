// Hides the secrets in a JSON record, and puts them back when an edited copy of it returns.

pub module

import json { Tree }
import ./src/definitions/added_names { adds_no_namesake }
import ./src/definitions/blank_objects { has_empty_object, loses_no_blank }
import ./src/definitions/kept_values { Part }
import ./src/definitions/merged_records { is_fair_merge }
import ./src/definitions/moved_items { moves_no_untagged_item }
import ./src/definitions/outgoing_copies { is_copy }
import ./src/definitions/refusal_grounds { is_grounded }
import ./src/definitions/refusal_paths { shows_nothing_hidden }
import ./src/definitions/restored_records { History, is_faithful }
import ./src/definitions/retagged_copies { Identity, has_every_tag, is_retagged }
import ./src/definitions/scopes { Scope }
import ./src/definitions/stray_marks { adds_no_digits, adds_no_mark, adds_no_mark_to_either }
import ./src/lemmas/about_paths
import ./src/marks
import ./src/merge/merging
import ./src/patterns
import ./src/redact/receipts
import ./src/refusals
import ./src/restore/restoring
import ./src/restore/retagging
import ./src/rules
import ./src/values

// Says what to hide, or which member is a list item's key. Make one with `Rule.secret`, `Rule.omit`
// or `Rule.key`.
pub type Rule = rules.Rule

// A rule's path couldn't be read.
pub type BadPath = patterns.BadPath
pub type Mistake = patterns.Mistake

// What `restore` and `merge` need to know about an outgoing copy. It can be stored as JSON. Keep it
// from the viewer, who could otherwise change its rules, or test guesses at the secrets against it.
pub type Receipt = receipts.Receipt

// The copy for the viewer, `outgoing`, and its `receipt`.
pub type Redacted = receipts.Redacted

// Why a call failed, and where. It holds no hidden value, so it can be sent to the viewer.
pub type Refused = refusals.Refused
pub type Reason = refusals.Reason

// Makes a copy of `record` that's safe to show, and a receipt for it. Each call has its own
// placeholders, which no other receipt accepts.
//
// `revision` names this version of the record, as "settings/7@41" does. Change it at every save,
// and never use one again, for this record or another. A hash of the record won't do.
pub fn redact(record: Tree, rules: [Rule], revision: Str) -> Redacted fails Refused uses Random {
  // The copy has each visible value in its place, and only marks that come from the seed besides.
  claim if succeeds {
    view = receipts.view_of(result.receipt, record)
    result.receipt.rules == rules
      and is_copy(result.outgoing, record, view)
      and result.tag_name == view.tag_name
  }

  // It's this very copy that `restore` compares an edit with.
  claim if succeeds {
    sent = receipts.sent_copy(result.receipt, record, revision)
    sent.tree == result.outgoing and sent.tag_name == result.tag_name
  }

  claim if fails refusal {
    values.normal_form(record) is none and refusal == Refused { reason: :too_large, path: "" }
  }

  receipts.redact(record, rules, revision, marks.new_seed())
}

// Returns the record to save, which is `edited` with the hidden values of `original` put back.
// Pass the record and its revision as they're stored now, so that an edit of an outdated copy is
// refused. In a list that has a key rule, an item's key stands in for a tag that's missing.
pub fn restore(receipt: Receipt, edited: Tree, original: Tree, revision: Str) -> Tree
    fails Refused {
  spec shown = receipts.sent_copy(receipt, original, revision)
  spec history = History.at_top(shown, original, receipt.rules)
  spec answered = retagging.retag(edited, shown, receipt.rules).tree()
  spec whole = Part { edited: answered, history }

  // The copy that's answered is the edited one with each tag that a key stands in for. If no tag is
  // missing, it's the edited one itself.
  claim if receipts.fits(receipt, original, revision) {
    is_retagged(answered, edited, Identity.at_top(shown, receipt.rules))
      and if has_every_tag(edited, history.scope, shown.tag_name) { answered == edited }
  }

  // No placeholder is saved.
  claim if succeeds { adds_no_mark(result, original) }
  claim if succeeds { adds_no_digits(result, history) }

  // At any other revision there's just one answer, whatever the record and the edit hold.
  claim if not receipts.was_made_at(receipt, revision) {
    fails Refused { reason: :record_changed, path: "" }
  }

  // Nothing is saved over a record that doesn't have the receipt's fingerprint.
  claim if not receipts.fits(receipt, original, revision) {
    fails Refused { reason: :record_changed | :too_large, path: "" }
  }

  // Just the edits are saved. Each hidden value that's kept is in its own place in its own item,
  // going by a copy whose items are in step with the original's.
  claim if succeeds {
    view = receipts.view_of(receipt, original)
    is_faithful(result, answered, history)
      and is_copy(shown.tree, original, view)
      and shown.tag_name == view.tag_name
  }

  // No hidden value is kept after a field that it's bound to has changed.
  claim if succeeds { whole.honors_bindings(result) }

  // No untagged item has come from another list, and no added name gets past a rule by its case.
  claim if succeeds { moves_no_untagged_item(answered, history.sent_place()) }
  claim if succeeds { adds_no_namesake(answered, history.sent_place()) }

  // No omitted field is lost with an object that looked empty.
  claim if succeeds { loses_no_blank(answered, history) }

  // An edit is refused only for a fault that it really has, and the refusal says which and where.
  claim if fails refusal and receipts.fits(receipt, original, revision) {
    is_grounded(refusal, answered, history)
  }

  // A refusal's path is empty, or has only what the viewer sent or saw, and what the rules spell.
  claim if fails refusal {
    refusal.path == "" or shows_nothing_hidden(refusal, edited, history)
  }

  sent = receipts.sent_copy(receipt, original, revision)
  retagged = retagging.retag(edited, sent, receipt.rules)
  proof about_paths.grounded_refusals_show_nothing(
    retagged.tree(),
    edited,
    Identity.at_top(sent, receipt.rules),
    history,
  )
  restoring.restore(retagged.tree(), sent, original, receipt.rules)
}

// Returns the record to save, which has both the viewer's changes and those that were stored since
// their copy was made. `earlier` is the record that the copy was made from, and `stored` is the one
// that's stored now. Changes that can't both be kept are refused as a `conflict`.
pub fn merge(
  receipt: Receipt,
  edited: Tree,
  earlier: Tree,
  earlier_revision: Str,
  stored: Tree,
  stored_revision: Str,
) -> Tree fails Refused {
  spec is_outdated = not receipts.was_made_at(receipt, stored_revision)

  // At the receipt's own revision, it's `restore`.
  claim if not is_outdated and restore(receipt, edited, stored, stored_revision) returns saved {
    succeeds and result == saved
  }

  claim if not is_outdated and restore(receipt, edited, stored, stored_revision) fails first {
    fails refusal and refusal == first
  }

  // Otherwise a refusal against the earlier record stands, and any other is a conflict, unless
  // it's for a blank object that has since been given an omitted field.
  claim if is_outdated and restore(receipt, edited, earlier, earlier_revision) fails first {
    fails refusal and refusal == first
  }

  claim if is_outdated and restore(receipt, edited, earlier, earlier_revision) returns _ {
    if fails refusal {
      refusal.reason == :conflict
        or refusal.reason == :locked_field
          and has_empty_object(receipts.sent_copy(receipt, earlier, earlier_revision).tree)
    }
  }

  // No visible change is lost, and each hidden value is one that's stored now in that very place of
  // that very item, or one that the viewer typed there.
  claim if succeeds and is_outdated {
    shown = receipts.sent_copy(receipt, earlier, earlier_revision)
    scope = Scope.at_top(receipt.rules)
    answered = retagging.retag(edited, shown, receipt.rules).tree()
    is_retagged(answered, edited, Identity.at_top(shown, receipt.rules))
      and is_fair_merge(result, shown.tree, answered, earlier, stored, scope, shown.tag_name)
  }

  // No placeholder is saved.
  claim if succeeds { adds_no_mark_to_either(result, earlier, stored) }

  if receipt.is_for(stored_revision) { return restore(receipt, edited, stored, stored_revision) }

  sent = receipts.sent_copy(receipt, earlier, earlier_revision)
  retagged = retagging.retag(edited, sent, receipt.rules)

  // Bindings and stray marks are judged on the restored record, so it has to be made. It isn't
  // used, since the hidden values in it may be out of date.
  _ = restoring.restore(retagged.tree(), sent, earlier, receipt.rules)
  merging.merge(retagged.tree(), sent, earlier, stored, receipt.rules)
}
