// Refuses a merge that drops a blank object, if an omitted field has been stored in it since the
// copy was made. Restoring has already refused the edit if the field was there before.
import json { Tree }
import ../blanks
import ../definitions/blank_objects { has_empty_object }
import ../locations { Location }
import ../refusals { Refused, refused }
import ../rules { Cursor, Rule }
import ./outlines { outline }
import ./plans { Plan, Sides }

pub fn refuse_any(plan: Plan, sides: Sides, sent: Tree, rules: [Rule]) fails Refused {
  claim if fails refusal { refusal.reason == :locked_field and has_empty_object(sent) }

  if blanks.has_empty_object(sent) { check_plan(plan, sides, Cursor.at_top(rules), :top) }
}

fn check_plan(plan: Plan, sides: Sides, cursor: Cursor, location: Location) fails Refused {
  claim if fails refusal { refusal.reason == :locked_field }

  stored = sides.stored else return
  if not cursor.may_reach(:omitted) { return }
  match plan {
    :whole(:stored) => {}
    // The viewer's value is taken only where the stored one looks as it did in their copy.
    :whole(:mine) => if blanks.is_lost(outline(stored, cursor), stored, sides.mine, cursor) {
      fail refused(:locked_field, location)
    }
    :members(plans) => for name, inner in plans {
      check_plan(inner, sides.member(name), cursor.member(name), location.member(name))
    }
    :items(planned) => for item in planned {
      position = item.slot.mine else continue
      check_plan(item.plan, sides.item(item.slot), cursor.items(), location.item(position))
    }
  }
}
