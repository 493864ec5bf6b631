// Every ground on which an edit may be refused, and where the refusal may point. restoring.stet has
// the order in which they're checked.
import json { Tree }
import ../locations { Location }
import ../patterns { Step }
import ../refusals { Reason, Refused }
import ../rules { RuleIndex }
import ./added_names { adds_namesake }
import ./blank_objects { loses_blank }
import ./kept_values { Part }
import ./moved_items { moves_untagged_item }
import ./restored_records { History, is_faithful }
import ./rosters { Roster, are_unambiguous }
import ./scopes { past_item, past_member }
import ./stray_marks { leaves_stray_mark }

// Whether the edit really has the fault that the refusal names, at the refusal's path.
pub spec fn is_grounded(refusal: Refused, edited: Tree, history: History) -> Bool {
  opaque
  any at: Location {
    refusal.path == at.pointer() and has_fault(edited, history, refusal.reason, at)
  }
}

// There's one ground here for each of restoring's five checks.
pub spec fn has_fault(edited: Tree, history: History, reason: Reason, at: Location) -> Bool {
  has_unhiding_fault(Part { edited, history }, reason, at) or match reason {
    :untagged_item => moves_untagged_item(edited, history.sent_place(), at)
    :forbidden_field => adds_namesake(edited, history.sent_place(), at)
    :locked_field => loses_blank(edited, history, at)
    :misplaced_placeholder => leaves_stray_mark(edited, history, at)
    else => false
  }
}

pub spec fn names_unhiding_fault(refusal: Refused, part: Part) -> Bool {
  any at: Location {
    refusal.path == at.pointer() and has_unhiding_fault(part, refusal.reason, at)
  }
}

// Whether this part, or one inside it, has a fault that keeps its hidden values from being put
// back: an item that can't be followed, a member that can't be written, or a broken binding.
pub spec fn has_unhiding_fault(part: Part, reason: Reason, at: Location) -> Bool {
  decreases part.weight()

  edited = part.edited else return false

  // The viewer can't be blamed if two items were sent with one mark.
  if edited is :list(_) and not are_unambiguous(part.history.roster().marks()) { return false }
  edited is :list(items)
      and has_bad_item(items, part.history.roster(), part.history.location, reason, at)
    or has_bad_member(edited, part.history, reason, at)
    or (any saved: Tree {
      is_faithful(saved, edited, part.history) and breaks_binding(part, saved, reason, at)
    })
    or (any index: Int {
      part.item(index) is some(item) and has_unhiding_fault(item, reason, at)
    })
    or any name: Text {
      part.member(name) is some(member) and has_unhiding_fault(member, reason, at)
    }
}

pub spec fn has_bad_item(
  edited: [Tree],
  roster: Roster,
  list: Location,
  reason: Reason,
  at: Location,
) -> Bool {
  any index, item in edited {
    at == list.item(index) and match reason {
      :duplicate_item => roster.is_repeat(edited, index)
      :untagged_item => roster.may_have_lost_tag(edited, item)
      else => false
    }
  }
}

pub spec fn has_bad_member(edited: Tree, history: History, reason: Reason, at: Location) -> Bool {
  :object(fields) = edited else return false
  match reason {
    :foreign_item => at == history.location
      and edited.member_named(history.tag_name) is some(tag)
      and not history.accepts_tag(tag)
    :forbidden_field => any name in fields.names {
      at == history.location.member(name) and name != history.tag_name and history.scope.omits(name)
    }
    else => false
  }
}

pub spec fn breaks_binding(part: Part, saved: Tree, reason: Reason, at: Location) -> Bool {
  any rule: RuleIndex {
    any field in part.bound_fields(rule) {
      match reason {
        :stale_secret => part.is_stale(saved, field, rule, :placeholder(at))
        :locked_field => part.is_stale(saved, field, rule, :omission) and is_along(field, part, at)
        else => false
      }
    }
  }
}

// Whether `at` is on the way that `field` leads: into the edited copy, and then by its own names.
pub spec fn is_along(field: [Step], part: Part, at: Location) -> Bool {
  decreases part.weight()

  if part.edited is none { return false }
  at == past_names(part.history.location, field)
    or (any index: Int {
      part.item(index) is some(item) and past_item(field) is some(rest) and is_along(rest, item, at)
    })
    or any name: Text {
      part.member(name) is some(member)
        and past_member(field, name) is some(rest)
        and is_along(rest, member, at)
    }
}

pub spec fn past_names(location: Location, field: [Step]) -> Location {
  decreases field.size

  if field.first() is some(:name(name)) {
    past_names(location.member(name), field[1..])
  } else {
    location
  }
}
