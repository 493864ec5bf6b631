// Lemmas that a record's copy and its outline are the same whatever its hidden values are.
import json { Tree }
import ../definitions/equality { is_exactly }
import ../definitions/merged_records { is_outline }
import ../definitions/outgoing_copies { View, differ_only_in_hidden, is_copy, shows_name }
import ../definitions/scopes { Scope }

pub proof fn names_ignore_hidden(first: Tree, second: Tree, scope: Scope, name: Str) {
  require differ_only_in_hidden(first, second, scope)
  claim shows_name(first, scope, name) == shows_name(second, scope, name)
}

pub proof fn copies_ignore_hidden(
  first: Tree,
  second: Tree,
  first_copy: Tree,
  second_copy: Tree,
  view: View,
) {
  require differ_only_in_hidden(first, second, view.scope)
  require is_copy(first_copy, first, view), is_copy(second_copy, second, view)
  claim is_exactly(first_copy, second_copy)
}

pub proof fn outlines_ignore_hidden(
  first: Tree,
  second: Tree,
  first_outline: Tree,
  second_outline: Tree,
  scope: Scope,
) {
  require differ_only_in_hidden(first, second, scope)
  require is_outline(first_outline, first, scope), is_outline(second_outline, second, scope)
  claim is_exactly(first_outline, second_outline)
}
