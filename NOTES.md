# Notes

## Open questions
None.

## Rules that must always hold
1. If I change nothing, the record comes back exactly as it was.
2. A hidden value stays with its own list item, however I move, add or delete items. It never ends up on another.
3. A hidden value isn't kept once a field that it's bound to has changed, however the items were moved and however the paths are spelled.
4. A placeholder is never saved as though it were a real value, wherever I paste it.
5. I never see a hidden value, in the copy or in a refusal, and I can't test a guess at one or write a field that I can't see.
6. My edits are saved as I made them, or I'm told why not.
7. Moving items never makes me enter again a secret that's bound only to fields of its own item.
8. Nothing of a secret that I replaced is saved.
9. Once the revision has moved on, an earlier receipt saves nothing and tells me nothing about the record, whatever I saved in between.
10. A hidden value is never kept after a field beside it that it's bound to has changed, even if its rule ends with `*`.

## Other rules that a user would notice
- List items may carry a tag that the record doesn't have. Each object in a list that a rule reaches gets one, and the page has to send it back.
- Changing a bound field refuses the edit, and never drops the hidden value. The viewer can type a secret again, or remove it.
- Omitted fields go with the item or object that held them, so a viewer may delete something that holds fields they can't see.
- A secret that's null is shown as null, and binds nothing, unless it's inside another hidden value. An empty string is hidden like any other value.
- A secret that's missing from the edited copy is removed. One that's replaced is replaced whole, with any omitted fields inside it. Those then lock nothing, and the new value still can't set one.
- A field that's both secret and omitted is omitted. A list's items can't be omitted, though the list can.
- A placeholder that's copied elsewhere is refused, and never copies its secret, even within one item.
- A member is known by its name, so renaming one deletes it and adds another. Its secrets have to be typed again, and its omitted fields are lost.
- A list that's directly inside another has no identity of its own. It has no tag, and is known by the first item that it still has.
- A new item needs no tag, unless an item is also deleted from a list in which fields are omitted.
- An object that's typed over a secret list item deletes that item and adds another. So where the items have omitted fields, it's refused as `untagged_item` until it has the tag `new`.
- A refusal may show that a hidden field is there: an omitted field locks what it's bound to only if it's present.
- Adding or removing a bound field is a change, and null isn't the same as absent. Text is compared exactly, and a value that has grown to 1 GiB counts as changed. The order of members and the spelling of numbers don't count, there or in telling whether the stored record has changed.
- If one secret is bound to another, typing that other one is a change even if it's the same, so that a guess can't be tested.
- If a bound path leads to hidden values in another list's items, moving those items is a change even if the values are equal, for the same reason.
- The tags within a bound value are part of it, so replacing one of its items with a new one is a change, however alike they are.
- New text that has `__redacted_` or `_redacted__` in it, in either case, counts as a placeholder, even if a hidden value has that very text. One that has lost both of those can't be recognized.
- A `locked_field` path is spelled as the binding is, but with the position of the hidden value's own item, and stops before a `*` that covers several values.
- Members are saved in the order that they came back in, with omitted ones at their old positions.
- A receipt keeps the rules that it was made with, and works for as long as the record and its revision are unchanged. Drop it when the viewer's rights change.
- A receipt that was stored without a revision can be read, and is always refused as `record_changed`.
- A rule that an older version stored as JSON binds in both places too, if it ends with `*`.
- If a rule that's read from JSON doesn't say that a bound path is beside its hidden field, the path is read both ways, and a change to either is refused. That matters only if the path begins with `*`, or the rule ends with one.
