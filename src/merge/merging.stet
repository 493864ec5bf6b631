// Merges an edit with the changes that were stored after its copy was made.
import json { Tree }
import ../definitions/blank_objects { has_empty_object }
import ../definitions/merged_records { is_fair_merge }
import ../definitions/scopes { Scope }
import ../definitions/stray_marks { adds_no_mark_to_either }
import ../lookalikes { lookalikes_in }
import ../redact/hiding { OutgoingCopy }
import ../refusals { Refused }
import ../rules { Cursor, Rule }
import ../values
import ./filled_blanks
import ./outlines { outline, without_tags }
import ./planning { Comparison }
import ./plans { Sides }
import ./rebinding

// `sent` has to be the copy that `rules` made of `earlier`, and `edited` an edit of it that can be
// restored. The first problem is reported: a `conflict` between the two sides' changes, then one
// with a binding, and then a blank object that has since been given an omitted field:
// `locked_field`.
pub fn merge(edited: Tree, sent: OutgoingCopy, earlier: Tree, stored: Tree, rules: [Rule]) -> Tree
    fails Refused {
  claim if fails refusal {
    refusal.reason == :conflict or refusal.reason == :locked_field and has_empty_object(sent.tree)
  }

  claim if succeeds {
    is_fair_merge(result, sent.tree, edited, earlier, stored, Scope.at_top(rules), sent.tag_name)
  }

  claim if succeeds { adds_no_mark_to_either(result, earlier, stored) }

  if values.are_alike(sent.tree, edited) { return stored }

  cursor = Cursor.at_top(rules)
  earlier_outline = outline(earlier, cursor)
  stored_outline = outline(stored, cursor)
  mine = without_tags(edited, sent.tag_name)
  top = Comparison {
    sent: sent.tree,
    edited,
    mine,
    earlier: earlier_outline,
    stored: stored_outline,
    cursor,
    location: :top,
    tag_name: sent.tag_name,
  }

  plan = top.plan()
  sides = Sides { mine, stored }
  saved = plan.carry_out(sides) else panic("both sides have a record")
  rebinding.check_bindings(plan, sides, saved, rules)
  filled_blanks.refuse_any(plan, sides, sent.tree, rules)
  confirm_no_placeholder(saved, earlier, stored)
  saved
}

// A merge takes from the edited copy only what the viewer changed, and that's been searched
// already. It's searched again because a placeholder that was saved would destroy its secret.
fn confirm_no_placeholder(merged: Tree, earlier: Tree, stored: Tree) {
  claim adds_no_mark_to_either(merged, earlier, stored)

  found = lookalikes_in(merged)
  if not found.is_empty()
      and not lookalikes_in(earlier).union(lookalikes_in(stored)).has_all(found) {
    panic("a merge takes no placeholder from the edited copy")
  }
}
