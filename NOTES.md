# Notes

## Open questions
- Should a merge be refused if my page drops a blank object whose omitted field was stored only after my copy was made? For now it is, as `locked_field`, since the field would be lost though I touched nothing. Deleting an item, or an object that isn't blank, still discards such a field.

## Rules that must always hold
1. If I change nothing, the record comes back exactly as it was, or from a merge exactly as it's stored now.
2. A hidden value stays with its own list item, however I move, add or delete items. It never ends up on another. An item is known by its tag, or else by its key.
3. A hidden value isn't kept once a field that it's bound to has changed, however the items were moved and however the paths are spelled.
4. A placeholder is never saved as though it were a real value, wherever I paste it.
5. I never see a hidden value, in the copy or in a refusal, and I can't test a guess at one or write a field that I can't see.
6. My edits are saved as I made them, or I'm told why not.
7. Moving items never makes me enter again a secret that's bound only to fields of its own item.
8. Nothing of a secret that I replaced is saved.
9. Once the revision has moved on, restoring with an earlier receipt saves nothing and tells me nothing about the record, whatever I saved in between.
10. A hidden value is never kept after a field beside it that it's bound to has changed, even if its rule ends with `*`.
11. A merge never silently loses a visible change, mine or theirs.
12. A merge never moves a hidden value to another item, brings back one that they replaced or removed, or gets around a binding.
13. Whether and where a merge is refused never depends on what a hidden value is, only on whether it's there. So I can't test a guess by saving it in between.
14. Where a key stands in for a tag, I get the answer that I'd have got with that tag.
15. If every item comes back with a tag, my items go by their tags alone.
16. Whichever tags my page drops, an item that stays in its list with its key never gets another item's hidden values, if the same goes for each item above it.
17. I can't get past a secret or omitting rule, or one of its bindings, by adding a name that it spells in another case.
18. An untagged item that I move to another list under the same key rule doesn't lose its omitted fields without warning, so long as that list wasn't sent with its key.
19. I don't lose an omitted field by dropping an object that looked empty, in restoring or in merging.

## Other rules that a user would notice
- List items may carry a tag that the record doesn't have. Each object in a list that a rule reaches gets one, and the page has to send it back unless a key stands in for it.
- An item's own key stands in for its tag even if others in its list have none, or share one. A tag that's null isn't missing, and is refused as `foreign_item`.
- Changing a bound field refuses the edit, and never drops the hidden value. The viewer can type a secret again, or remove it.
- Omitted fields go with the item or object that held them, so a viewer may delete something that holds fields they can't see, unless it's a blank object.
- A secret that's null is shown as null, and binds nothing, unless it's inside another hidden value. An empty string is hidden like any other value.
- A secret that's missing from the edited copy is removed. One that's replaced is replaced whole, with any omitted fields inside it. Those then lock nothing, and the new value still can't set one.
- A field that's both secret and omitted is omitted. A list's items can't be omitted, though the list can.
- A placeholder that's copied elsewhere is refused, and never copies its secret, even within one item.
- A member is known by its name, so renaming one deletes it and adds another. Its secrets have to be typed again, and its omitted fields are lost, unless it's a blank object and so is refused.
- A list that's directly inside another has no identity of its own. It has no tag, and is known by the first tag or placeholder among its items.
- A new item needs no tag, unless it has a key that was sent in its list, or an item that could have omitted fields is also deleted: any from its list, or one with its key from another under the same key rule.
- Two lists are under the same key rule only if it's the one that counts for both, which is the first to name a key there.
- An object that's typed over a secret list item deletes that item and adds another. So where the items have omitted fields, it's refused as `untagged_item` until it has the tag `new`.
- A refusal may show that a hidden field is there: an omitted field locks what it's bound to, or a blank object that holds it, only if it's present. In restoring and in merging, that goes for a field inside a hidden value too.
- Adding or removing a bound field is a change, and null isn't the same as absent. Text is compared exactly, and a value that has grown to 1 GiB counts as changed. The order of members and the spelling of numbers don't count, there or in telling whether the stored record has changed.
- If one secret is bound to another, typing that other one is a change even if it's the same, so that a guess can't be tested.
- If a bound path leads to hidden values in another list's items, moving those items is a change even if the values are equal, for the same reason.
- The tags within a bound value are part of it, so replacing one of its items with a new one is a change, however alike they are.
- New text that has `__redacted_` or `_redacted__` in it, in either case, counts as a placeholder, even if a hidden value has that very text. So does text with the 24 digits of one of this copy's placeholders or tags.
- For a binding, a `locked_field` path is spelled as the binding is, but with the position of the hidden value's own item, and stops before a `*` that covers several values.
- Restoring saves members in the order that they came back in, with omitted ones at their old positions.
- A receipt keeps the rules that it was made with, and restores for as long as the record and its revision are unchanged. It merges for as long as the server has that record. Drop it when the viewer's rights change.
- A receipt that was stored without a revision can be read, and is always refused as `record_changed`.
- A rule that an older version stored as JSON binds in both places too, if it ends with `*`.
- If a rule that's read from JSON doesn't say that a bound path is beside its hidden field, the path is read both ways, and a change to either is refused. That matters only if the path begins with `*`, or the rule ends with one.
- In a merge, the tags are part of my copy. An item whose tag I change to `new`, or drop with no key to stand in for it, is deleted and another is added, however alike they are.
- If we both add an object or a list in the same place, it's one value that we both changed, and isn't merged part by part.
- Removing or replacing a whole list isn't a change inside it, but emptying it is.
- Two changes that look alike are still a conflict if they bring in the same key, or are inside a list without keys in which a rule could hide something.
- Keys are compared as other values are, so `1` and `1.0` are one key, and `"1"` is another. If a list's first key doesn't fit its items, the next isn't tried.
- A key that they change deletes one item and adds another. One that I change counts as a key that I bring in. With tags, I may repeat a key or leave one out, and the list then has no keys at the next merge.
- Moving an item isn't an edit inside it, so the other side may delete it.
- A merge can't tell which item of a list without keys is mine, so a stored hidden value in one is a conflict at the list.
