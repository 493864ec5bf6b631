// Lemmas about trees that are exactly the same.
import json { Tree }
import ../definitions/equality { agree, agree_in_member, is_exactly }
import ../definitions/scopes { past_item, past_member }
import ../definitions/trees { items_in, mentions }
import ../patterns { Step }

pub proof fn is_exactly_itself(value: Tree) { claim is_exactly(value, value) }

pub proof fn equals_agree(before: Tree, after: Tree, path: [Step]) {
  require is_exactly(before, after)
  decreases before.weight()
  claim agree(before, after, path)
    and every name: Text { agree_in_member(before, after, path, name) }

  if past_item(path) is some(inside) {
    prove every index, item in items_in(before) { agree(item, items_in(after)[index], inside) } by {
      equals_agree(item, items_in(after)[index], inside)
    }
  }

  prove every name: Text { agree_in_member(before, after, path, name) } by {
    if past_member(path, name) is some(rest)
        and before.member_named(name) is some(was)
        and after.member_named(name) is some(now) {
      equals_agree(was, now, rest)
    }
  }
}

pub proof fn equals_mention_the_same(first: Tree, second: Tree, text: Str) {
  require is_exactly(first, second)
  claim mentions(first, text) == mentions(second, text)
}
