// What was sent at each place of an edited copy, for the rules that don't depend on the original.
import json { Tree }
import ../locations { Location }
import ../redact/hiding { OutgoingCopy }
import ../rules { Rule }
import ./rosters { Roster }
import ./scopes { Scope }
import ./trees { item_in, items_in, member_in }

// `sent` is none within a value that the viewer added.
pub spec data SentPlace { sent: Tree?, scope: Scope, location: Location, tag_name: Text }

pub spec fn SentPlace.at_top(sent: OutgoingCopy, rules: [Rule]) -> SentPlace {
  SentPlace { sent: sent.tree, scope: Scope.at_top(rules), location: :top, tag_name: sent.tag_name }
}

pub spec fn SentPlace.member(self, name: Str) -> SentPlace {
  sent = member_in(@sent, name)
  SentPlace { ..self, sent, scope: @scope.member(name), location: @location.member(name) }
}

pub spec fn SentPlace.item(self, index: Int, origin: Int?) -> SentPlace {
  sent = item_in(@sent, origin)
  SentPlace { ..self, sent, scope: @scope.items(), location: @location.item(index) }
}

pub spec fn SentPlace.roster(self) -> Roster {
  Roster { sent: items_in(@sent else :null), scope: @scope.items(), tag_name: @tag_name }
}
