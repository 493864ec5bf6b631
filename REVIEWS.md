# Reviews

## 2027-01-08, at 4c6fc73
I found one narrow bug. The first question below is likelier to hurt a user than it is.

### What I tried
All of it went through a built caller, with receipts stored as JSON.
- About 200,000 random merges, against a separate model written from README.md and the tickets. They agreed on what's saved, its order, and whether it's a conflict. No refusal changed when the hidden values did, no answer changed when keys stood in for tags, and nothing panicked.
- By hand: keys that are reused, exchanged, repeated, huge or odd text, moves between lists, rows with mixed tags, escapes in paths, cut placeholders, a record that has its own `_item_tag` or an old copy inside it, and the same edit merged twice.
- Ten shapes of record with 100,000 items or members. Time grew about linearly, to at most 3 s to restore and 7 s to merge. Many rules are slower: with 300 bound secrets in each of 1,000 items, it's 7 s and 19 s.

### Bug: untagged items that stay in their rows get each other's omitted fields
`/rows/*/*/owner` is omitted, and `/rows/*/*/id` is a key. The record is:

    {"rows":[[{"id":1,"host":"a","owner":"ann"},{"id":2}],[{"id":1,"host":"b","owner":"bob"},{"id":3}]]}

Exchange items 2 and 3, with their tags. Drop the tags of the other two, and leave them as and where they are. `restore` saves:

    {"rows":[[{"id":1,"host":"a","owner":"bob"},{"id":3}],[{"id":1,"host":"b","owner":"ann"},{"id":2}]]}

It should refuse, as it does with all four tags (`foreign_item` at `/rows/0/1`). SPEC.md and rule 2 of NOTES.md say that a hidden value never goes to another item, and README.md that an untagged item that stays in its list with its key is never taken for another. A row has no identity of its own, so this copy could also mean that the rows were exchanged and both hosts edited. But that's the guess which the open question in NOTES.md means to avoid. It takes a list directly inside another, a key that two rows share, and a page that keeps only some tags.

### For the owner to decide
I saw each of these. They follow the tickets or the notes, but could hurt a user.

1. **Should moving an untagged item to another list lose its omitted fields without warning?** Omit `/groups/*/users/*/hash`, with the keys `/groups/*/id` and `/groups/*/users/*/id`. The record is `{"groups":[{"id":"g","users":[{"id":1,"hash":"x"}]},{"id":"h","users":[]}]}`. Drop the tags and move the user to h. Both calls save it as `{"id":1}`, and the hash is gone. With tags it's `foreign_item`, and deleting and adding within one list is `untagged_item`. The ticket says to treat an unmatched item as before, so I don't count it as a bug, though it also allows a refusal.
2. **Should an untagged item get the omitted fields of whichever item had its key?** With the ticket's record, delete B and add `{"id":2,"host":"d","password":"s"}`, as a page that numbers a new item by the highest id left would. It's saved with B's owner. If two groups each have a user 1, exchanging those users, or the groups' keys, exchanges their hashes.
3. **Should a merge take a reused stored key for the same item?** If they replace B with another server whose id is 2, the port that I add to B goes to that one. If the two differ only in hidden values, deleting B deletes theirs.
4. **Should a secret that I type overwrite one that they rotated?** It does, with no conflict.
5. **Should a rule that matches nothing be silent?** `/servers/*/password` shows the password in `{"servers":{"host":"a","password":"p"}}`, where the list has become one object. A secret bound to `hots` is kept when `host` changes.
6. **Should a placeholder that has lost both ends be saved?** With its underscores trimmed, `redacted_…_redacted` is saved over the secret, though it has all 24 digits. So is `********`, if a page sends its own mask.
7. **Should renaming a member lose its omitted fields without warning?** With `/s/*/owner` omitted, renaming `/s/a` to `/s/b` drops its owner.
8. **Should rows have an identity?** Without a binding, moving the object of `["a",{"key":"x"}]` over that of `["b",{"key":"y"}]` saves the secret x beside "b". And a page that drops every tag can't save even an unedited copy if its rows hold hidden values. That's the open question in NOTES.md.
9. **Should a merge bring back a deleted item whose key an untagged page has edited?** Where nothing is hidden, it's saved as a new item.
10. **Should a refusal show that an omitted field is there?** Changing the field that it's bound to is `locked_field` only if it is. An earlier ticket allowed that.

## 2027-01-08, at fb15b63
I found no new bug. The one above is still there, and gives the same answer.

### What I tried
All of it went through a built caller that added the package as README.md says.
- About 470,000 random edits and 830,000 merges, on irregular records whose values change type, with bindings of any spelling. In place of a model, I traced each hidden value. None was saved beside a changed bound field, brought back or put under another name, and no placeholder or tag was saved. Reordering members never changed what `restore` saved, or whether it refused. A merge onto an unchanged record saved what `restore` did, or was a conflict. Every path but `locked_field`'s was in the edited copy, and nothing panicked.
- By hand: receipts that are cut short, reformatted, missing a field or hold an impossible rule, paths in other syntaxes, names such as `wildcard` and the empty one, exponents beyond 64 bits, both of README.md's examples and the demo.
- Size: 30,000 items under 90 levels, 100,000 in 95 nested lists, 50,000 short lists, a name of 1 MB, a secret of 50 MB and 300,000 added items. None took over 5 s or 600 MB. Objects 9,990 deep merge at once, and lists that deep take 17 s, much as README.md warns. Time grows with the square of the rules that bind fields of one object: 1,000 merge in 0.5 s, and 8,000 in 31 s.

### For the owner to decide
I saw each of these. None breaks the spec, but each could hurt a user. The numbers go on from those above.

11. **Should a list of secrets be tied to the positions of the list that it's bound to?** The secret `/passwords/*` is bound to `hosts`, in `{"hosts":["a","b"],"passwords":["p","q"]}`. Exchange the placeholders, or delete the first, and it's saved with q in host a's position, since `hosts` hasn't changed. Binding to `passwords` as well refuses both, but README.md doesn't suggest it.
12. **Should a name that differs only in case get past a rule?** With `/password` bound to `host` and `/owner` omitted, adding `"Host":"evil"` and `"Owner":"me"` is saved, with the password. A program that ignores the case of names, as Go's JSON reader does, could take those for the real fields.
13. **Should an object that only looks empty be so easy to lose?** With `/auth/token` omitted, `{"auth":{"token":"t"}}` is shown as `{"auth":{}}`. Some pages leave out an empty object, or send it back as `[]` or null. Both calls then lose the token without warning, though the viewer touched nothing.
14. **Should a page that drops tags be able to lock itself out?** With `/servers/*/owner` omitted and the key `/servers/*/id`, add two items with `"id":0`, or one with no id. That's saved. From then on even an unedited copy is `untagged_item`.
15. **Should `merge` accept another record as the stored one?** Revisions are just text, so it can't tell. Given the receipt and earlier record of `{"id":7,"name":"n","pw":"p"}`, and `{"id":8,"name":"n","pw":"z"}` as stored, it saves my name and typed password into record 8. `restore` refuses that mix-up, and README.md doesn't say that with `merge` the server has to.
16. **Should deleting an item discard an omitted value that they've just set?** With `/s/*/balance` omitted and the key `/s/*/id`, they give item 1 a balance while I delete it. It's deleted, with no conflict. README.md's limit speaks only of a rotated secret.
17. **Should `"_item_tag":"new"` be saved where tags have another name?** If the record shows its own `_item_tag` anywhere, a page that always uses that name has it saved as a member of its new item.
