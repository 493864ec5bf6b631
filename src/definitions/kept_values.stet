// Which hidden values an edit keeps, and when keeping one breaks a binding. These definitions are
// for claims, and use none of the code that they judge.
import json { Tree }
import ../patterns { Step }
import ../restore/bindings { Means }
import ../rules { RuleIndex }
import ./equality { agree, agree_in_member, is_same }
import ./restored_records { History }
import ./scopes { past_item, past_member }
import ./trees { items_in }

// One part of an edit. `edited` is none for an omitted field, which the viewer keeps unseen.
pub spec data Part { edited: Tree?, history: History }

pub spec fn Part.weight(self) -> Int {
  if @edited is some(value) { value.weight() } else { 0 }
}

pub spec fn Part.item(self, index: Int) -> Part? {
  claim if result is some(item) { 0 <= item.weight() < @weight() }

  edited = try items_in(try @edited).get(index)
  Part { edited, history: @history.of_item(edited, index) }
}

pub spec fn Part.member(self, name: Str) -> Part? {
  claim if result is some(member) { 0 <= member.weight() < @weight() }

  object = try @edited
  if object is not :object(_) { return none }
  history = @history.of_member(name)
  if @history.scope.omits(name) {
    return Part {
      edited: none,
      history: History { ..history, original: try @history.omitted_value(name) },
    }
  }

  if name == @history.tag_name { return none }
  Part { edited: some(try object.member_named(name)), history }
}

// How this part is kept, if it's itself a hidden value.
pub spec fn Part.means(self) -> Means? {
  edited = @edited else return :omission
  if @history.is_placeholder(edited) { :placeholder(@history.location) } else { none }
}

// Whether a value that the rule hides is kept within this part, by these means.
pub spec fn Part.keeps(self, rule: RuleIndex, means: Means) -> Bool {
  decreases @weight()

  @means() == means and @history.scope.hides_part_of(rule, @history.original)
    or (any index: Int { @item(index) is some(item) and item.keeps(rule, means) })
    or any name: Text { @member(name) is some(member) and member.keeps(rule, means) }
}

// Nothing is kept within a value that the viewer added. This lemma is here because `about`, which
// lends it to every proof, has to name a definition in its own module.
pub proof fn adding_keeps_nothing(part: Part, rule: RuleIndex, means: Means) {
  decreases part.weight()

  about part.keeps(rule, means)
  claim if part.edited is not none and part.history.sent is :null { not part.keeps(rule, means) }
}

// A change counts whether it's in the record or only in what the viewer sees, as when they type a
// secret again.
pub spec fn Part.has_changed(self, saved: Tree) -> Bool {
  @edited is some(edited)
    and not (is_same(@history.sent, edited) and is_same(@history.original, saved))
}

// So does moving another hidden value into the place of one, even if the two are equal.
pub spec fn Part.has_changed_in(self, saved: Tree, field: [Step], name: Str) -> Bool {
  @edited is some(edited)
    and not (agree_in_member(@history.sent, edited, field, name)
      and agree_in_member(@history.original, saved, field, name)
      and not is_displaced_in(
        @history.original, @history.sent, edited, field, @history.tag_name, name,
      ))
}

// Whether such a value is kept, though something that `field` leads to from here has changed. In a
// list that holds the value, only its own item counts.
pub spec fn Part.is_stale(self, saved: Tree, field: [Step], rule: RuleIndex, means: Means) -> Bool {
  decreases (@weight(), 1)
  claim if result { @keeps(rule, means) }

  rest = past_item(field) else return @keeps(rule, means) and @has_changed(saved)
  (any index, saved_item in items_in(saved) {
    @item(index) is some(item) and item.is_stale(saved_item, rest, rule, means)
  }) or any name: Text { @is_stale_in(name, saved, field, rule, means) }
}

// The same, for a value within the member `own`.
pub spec fn Part.is_stale_in(
  self,
  own: Str,
  saved: Tree,
  field: [Step],
  rule: RuleIndex,
  means: Means,
) -> Bool {
  decreases (@weight(), 0)
  claim if result { @member(own) is some(member) and member.keeps(rule, means) }

  member = @member(own) else return false
  if not member.keeps(rule, means) { return false }
  (any other: Text { other != own and @has_changed_in(saved, field, other) })
    or past_member(field, own) is some(rest)
      and saved.member_named(own) is some(value)
      and member.is_stale(value, rest, rule, means)
}

// Whether no hidden value is kept, at any depth, after a field that it's bound to has changed.
pub spec fn Part.honors_bindings(self, saved: Tree) -> Bool {
  decreases (@weight(), 1)

  @edited is none or @honors_bindings_here(saved) and @honors_bindings_inside(saved)
}

pub spec fn Part.honors_bindings_inside(self, saved: Tree) -> Bool {
  decreases (@weight(), 0)

  (every index, value in items_in(saved) {
    if @item(index) is some(item) { item.honors_bindings(value) }
  })
    and every name: Text {
      if @member(name) is some(member) and saved.member_named(name) is some(value) {
        member.honors_bindings(value)
      }
    }
}

// Whether no binding is broken whose path parts from its rule's here.
pub spec fn Part.honors_bindings_here(self, saved: Tree) -> Bool {
  every rule: RuleIndex {
    every field in @bound_fields(rule) { @honors(saved, field, rule) }
  }
}

pub spec fn Part.honors(self, saved: Tree, field: [Step], rule: RuleIndex) -> Bool {
  every means: Means { not @is_stale(saved, field, rule, means) }
}

pub spec fn Part.bound_fields(self, rule: RuleIndex) -> [List<Step>] {
  @history.scope.bound_fields(rule, @history.original is :list(_))
}

// Whether `path` passes a place that no longer has the mark that it was sent with, and from there
// leads to something that the copy didn't show as it is.
pub spec fn is_displaced(
  original: Tree,
  sent: Tree,
  edited: Tree,
  path: [Step],
  tag_name: Str,
) -> Bool {
  decreases (original.weight(), 1)

  has_lost_tag = sent.member_named(tag_name) is some(tag) and edited.member_named(tag_name) != tag
  has_lost_placeholder = sent is :text(_) and edited != sent
  if has_lost_tag or has_lost_placeholder { return not agree(original, sent, path) }
  (any index, item in items_in(original) {
    past_item(path) is some(rest)
      and items_in(sent).get(index) is some(shown)
      and items_in(edited).get(index) is some(now)
      and is_displaced(item, shown, now, rest, tag_name)
  })
    or any name: Text {
      is_displaced_in(original, sent, edited, path, tag_name, name)
    }
}

pub spec fn is_displaced_in(
  original: Tree,
  sent: Tree,
  edited: Tree,
  path: [Step],
  tag_name: Str,
  name: Str,
) -> Bool {
  decreases (original.weight(), 0)

  past_member(path, name) is some(rest)
    and original.member_named(name) is some(was)
    and sent.member_named(name) is some(shown)
    and edited.member_named(name) is some(now)
    and is_displaced(was, shown, now, rest, tag_name)
}
