// What a blank object is, and when dropping one loses an omitted field. The first two definitions
// have the names of the functions in blanks.stet that they judge.
import json { Tree }
import ../locations { Location }
import ./restored_records { History }
import ./rosters { are_unambiguous }
import ./scopes { has_hidden }
import ./trees { member_in, names_in, weight_of }

// Whether it's an object with no members, or with only blank objects.
pub spec fn is_blank(shown: Tree) -> Bool {
  claim if result { has_empty_object(shown) }

  shown is :object(fields) and every member in fields.values { is_blank(member) }
}

// Whether there's an object with no members, at any depth.
pub spec fn has_empty_object(shown: Tree) -> Bool {
  match shown {
    :null | :bool(_) | :number(_) | :text(_) => false
    :list(list) => any item in list { has_empty_object(item) }
    :object(fields) => fields.values.size == 0
      or any member in fields.values { has_empty_object(member) }
  }
}

// Whether a value was sent as a blank object, though the original hides something in it.
pub spec fn conceals_omitted_field(history: History) -> Bool {
  is_blank(history.sent) and has_hidden(history.original, history.scope)
}

pub spec fn loses_no_blank(edited: Tree?, history: History) -> Bool {
  every at: Location { not loses_blank(edited, history, at) }
}

// Whether a blank object that hides something was sent `at` a place where no object came back,
// though all that held it did.
pub spec fn loses_blank(edited: Tree?, history: History, at: Location) -> Bool {
  decreases weight_of(edited)

  if edited is some(:object(_)) {
    return any name in names_in(history.sent) {
      name != history.tag_name and loses_blank(member_in(edited, name), history.of_member(name), at)
    }
  }

  at == history.location and conceals_omitted_field(history)
    or edited is some(:list(list))
      and are_unambiguous(history.roster().marks())
      and any index, item in list { loses_blank(item, history.of_item(item, index), at) }
}
