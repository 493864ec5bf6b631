# Notes

## Open questions
- **May the outgoing copy have a member that the record doesn't?** We assume so. Each object in a list that a rule reaches gets an `_item_tag`, which the page has to send back. Without one, swapping two placeholders looks just like swapping two items and editing their other fields.
- **When a bound field changes, is the secret dropped or the edit refused?** We refuse the edit, so that nothing is lost silently. The viewer can type the secret again, or remove it.
- **May a viewer delete something that holds fields they can't see?** We assume so. Omitted fields go with the item or object that held them.

## Rules that must always hold
1. If I change nothing, the record comes back exactly as it was.
2. A hidden value stays with its own list item, however I move, add or delete items. It never ends up on another.
3. A hidden value isn't kept once a field that it's bound to has changed.
4. A placeholder is never saved as though it were a real value, wherever I paste it.
5. I never see a hidden value, in the copy or in a refusal, and I can't write a field that I can't see.
6. My edits are saved as I made them, or I'm told why not.
