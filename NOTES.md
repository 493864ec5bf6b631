# Notes

## Rules that must always hold
1. If I change nothing, the record comes back exactly as it was, or from a merge exactly as it's stored now.
2. A hidden value stays with its own list item and never ends up on another, however I move, add or delete items, in restoring or in merging. An item is known by its tag, or else by its key. So whichever tags my page drops, that holds for an item that stays in its list with its key, if each item above it does too.
3. A hidden value isn't kept once a field that it's bound to has changed, in restoring or in merging. That holds however the items were moved and however the paths are spelled, even for a field beside it when its rule ends with `*`.
4. A placeholder is never saved as though it were a real value, wherever I paste it.
5. I never see a hidden value, in the copy or in a refusal, and I can't test a guess at one, even by saving it in between. Whether and where a merge is refused depends only on whether a hidden value is there, and never on what it is.
6. I can't write a field that I can't see. Nor can I get past a secret or omitting rule, or one of its bindings, by adding a name that it spells in another case.
7. My edits are saved as I made them, or I'm told why not. A merge never silently loses a visible change, mine or theirs.
8. Moving items never makes me enter again a secret that's bound only to fields of its own item.
9. Nothing of a secret that I replaced is saved, and a merge never brings back a hidden value that they replaced or removed.
10. Once the revision has moved on, restoring with an earlier receipt saves nothing and tells me nothing about the record, whatever I saved in between.
11. An item that comes back with a tag goes by that alone. Where a key stands in for a tag, I get the answer that I'd have got with that tag.
12. An untagged item that I move to another list under the same key rule doesn't lose its omitted fields without warning, so long as that list wasn't sent with its key.
13. I don't lose an omitted field by dropping an object that looked empty, in restoring or in merging, even if the field was stored after my copy was made.

## Other rules that a user would notice
Hidden values:
- A secret that's null binds nothing, unless it's inside another hidden value. An empty string is hidden like any other value.
- A secret is replaced whole, with any omitted fields inside it. Those then lock nothing, and the new value still can't set one.
- A field that's both secret and omitted is omitted. A list's items can't be omitted, though the list can.
- New text that looks like a placeholder is refused even if a hidden value has that very text.
- Restoring saves members in the order that they came back in, with omitted ones at their old positions.

Items and keys:
- A list that's directly inside another is known by the first tag or placeholder among its items.
- A new item needs no tag, unless it has a key that was sent in its list, or an item that could have omitted fields is also deleted: any from its list, or one with its key from another under the same key rule. An object that's typed over a secret list item deletes that item and adds another.
- An item's own key stands in for its tag even if others in its list have none, or share one. A tag that's null isn't missing, and is refused as `foreign_item`.
- If a list's first key rule doesn't fit its items, the next isn't tried. Two lists are under the same key rule only if it's the first for both.

Bindings:
- Adding or removing a bound field is a change, and null isn't the same as absent. Text is compared exactly, and a value that has grown to 1 GiB counts as changed. The order of members and the spelling of numbers don't count, there or in telling whether the stored record has changed.
- A field inside a hidden value binds only if it's present, in restoring and in merging, so a refusal may show that it's there.
- For a binding, a `locked_field` path has the position of the hidden value's own item, and stops before a `*` that covers several values.

Merging:
- The tags are part of my copy. An item whose tag I change to `new`, or drop with no key to stand in for it, is deleted and another is added, however alike they are.
- If we both add an object or a list in the same place, it's one value that we both changed, and isn't merged part by part.
- Removing or replacing a whole list isn't a change inside it, but emptying it is.
- A key that they change deletes one item and adds another. One that I change counts as a key that I bring in. With tags, I may repeat a key or leave one out, and the list then has no keys at the next merge.
- Moving an item isn't an edit inside it, so the other side may delete it.
- A merge can't tell which item of a list without keys is mine, so a stored hidden value in one is a conflict at the list.

Stored receipts and rules:
- A receipt doesn't expire. It restores for as long as the record and its revision are unchanged, and merges for as long as the server has that record.
- A receipt that was stored without a revision can be read, and is always refused as `record_changed`.
- A rule that an older version stored as JSON binds in both places if it ends with `*`. If it doesn't say that a bound path is beside its hidden field, the path is read both ways, and a change to either is refused. That matters only if the path begins with `*`, or the rule ends with one.
