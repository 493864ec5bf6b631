// Decides whether an edit may be saved. This is where to read why one is refused, and which fault
// is reported if it has several. refusal_grounds.stet defines each fault for the claims.
import json { Tree }
import ../definitions/added_names { adds_no_namesake }
import ../definitions/blank_objects { loses_no_blank }
import ../definitions/kept_values { Part }
import ../definitions/moved_items { moves_no_untagged_item }
import ../definitions/refusal_grounds { is_grounded }
import ../definitions/restored_records { History, is_faithful }
import ../definitions/sent_places { SentPlace }
import ../definitions/stray_marks { adds_no_digits, adds_no_mark }
import ../redact/hiding { OutgoingCopy }
import ../refusals { Refused }
import ../rules { Rule }
import ./dropped_blanks
import ./namesakes
import ./strays
import ./transfers
import ./unhiding

// Returns `edited` with the hidden values of `original` put back. Two steps come before this one:
// `receipts.sent_copy` makes `sent` again, and refuses a record or a revision that has changed, and
// `retagging.retag` gives `edited` each tag that a key stands in for.
pub fn restore(edited: Tree, sent: OutgoingCopy, original: Tree, rules: [Rule]) -> Tree
    fails Refused {
  spec history = History.at_top(sent, original, rules)

  claim if succeeds {
    is_faithful(result, edited, history)
      and Part { edited, history }.honors_bindings(result)
      and moves_no_untagged_item(edited, history.sent_place())
      and adds_no_namesake(edited, history.sent_place())
      and loses_no_blank(edited, history)
      and adds_no_mark(result, original)
      and adds_no_digits(result, history)
  }

  claim if fails refusal { is_grounded(refusal, edited, history) }

  prove history.sent_place() == SentPlace.at_top(sent, rules)

  // 1. One walk through the edit puts the hidden values back, and stops at the first of these:
  //    - Entering a list: a `duplicate_item`, and then an `untagged_item` while another has gone.
  //    - At each member: the tag of a `foreign_item`, or an omitted name, a `forbidden_field`.
  //    - Leaving a value: a bound field that has changed, for a `stale_secret` or `locked_field`.
  restored = unhiding.unhide(edited, sent, original, rules)

  // 2. An `untagged_item` that has come from another list. This is before the checks below, since
  //    its members and placeholders would seem to have been added.
  transfers.refuse_any(edited, sent, rules)

  // 3. An added name that a rule spells in another case: `forbidden_field`.
  namesakes.refuse_any(edited, sent, rules)

  // 4. A blank object that holds an omitted field, and didn't come back: `locked_field`.
  dropped_blanks.refuse_any(edited, sent, original, rules)

  // 5. A mark that's left once the hidden values are back: `misplaced_placeholder`.
  strays.refuse_any(restored, edited, sent, original, rules)
  restored
}
