// Lemmas that let a check skip an edit, or a part of one, that can't have its fault.
import json { Tree }
import ../definitions/added_names { adds_namesake }
import ../definitions/sent_places { SentPlace }
import ../locations { Location }

// If a copy has no namesake even when each member counts as added, it has none.
pub proof fn sent_members_only_excuse(edited: Tree, place: SentPlace, at: Location) {
  claim if adds_namesake(edited, place, at) {
    adds_namesake(edited, SentPlace { ..place, sent: none }, at)
  }
}
