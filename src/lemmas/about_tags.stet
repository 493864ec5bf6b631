// Lemmas about copies from which no tag is missing.
import json { Tree }
import ../definitions/outgoing_copies { View, is_copy }
import ../definitions/retagged_copies { Identity, has_every_tag, is_retagged }
import ../definitions/scopes { Scope }

pub proof fn tagged_copy_needs_no_key(edited: Tree, identity: Identity) {
  require has_every_tag(edited, identity.scope, identity.tag_name), identity.lost_tag is none
  claim is_retagged(edited, edited, identity)
}

pub proof fn no_tag_is_needed_beyond_keys(value: Tree, scope: Scope, tag_name: Str) {
  require not scope.may_reach(:key)
  claim has_every_tag(value, scope, tag_name)
}

pub proof fn outgoing_copy_has_every_tag(shown: Tree, original: Tree, view: View) {
  require is_copy(shown, original, view)
  claim has_every_tag(shown, view.scope, view.tag_name)
}
