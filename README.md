# writeback
This package hides the secrets in a JSON record, and puts them back in the right places when an edited copy returns. It's for a settings page that shows passwords as placeholders, leaves out fields that the viewer can't see, and sends the whole record back. It follows list items as they're moved or deleted, and it can merge the edit with changes that were saved meanwhile.

## Hiding and restoring
Add the package with `stet add DIR local/writeback`, where DIR is this folder. Its placeholders are random, so then put the indented line `may use Random` below its entry in your package.stet.

Your server calls `redact` to make a copy for the page, and a receipt for itself. When the page sends the copy back, `restore` returns the record to save, or refuses the edit and says why.

```stet
import json
import local/writeback { Rule }

const rules: List<Rule> = [
  Rule.secret("/servers/*/password", bound_to: ["host"]),
  Rule.omit("/servers/*/owner"),
]

fn main() {
  // A server keeps both of these in its database.
  var stored = `{"servers":[{"name":"mail","host":"a.example","password":"hunter2","owner":"ann"}]}`
  var save_count = 41

  // Send `outgoing` to the page, and keep `receipt` on the server.
  redacted = writeback.redact(json.parse(stored).tree(), rules, "settings/7@{save_count}")
  sent = redacted.outgoing.json()
  Console.print(sent)

  for reply in [sent.replace("a.example", "evil.example"), sent.replace("mail", "post"), sent] {
    edited = json.parse(reply).tree()
    original = json.parse(stored).tree()
    revision = "settings/7@{save_count}"
    restored = writeback.restore(redacted.receipt, edited, original, revision) catch refused {
      Console.print("{refused}")
      continue
    }

    // Every save changes the revision, even one that leaves the record as it was.
    stored = restored.json()
    save_count += 1
    Console.print(stored)
  }
}
```
That prints the following, where each … is 24 random hex digits.
```
{"servers":[{"name":"mail","host":"a.example","password":"__redacted_…_redacted__","_item_tag":"__redacted_…_redacted__"}]}
/servers/0/password has to be entered again, as a field that it's bound to has changed
{"servers":[{"name":"post","host":"a.example","password":"hunter2","owner":"ann"}]}
the record has changed since this copy of it was made
```
There are three kinds of rule:
- `Rule.secret` shows a value of any type as a *placeholder*, which the viewer may keep, replace or remove.
- `Rule.omit` leaves a field out, and the viewer can't write it.
- `Rule.key` hides nothing. It names the member that tells a list's items apart, for merging and for pages that drop tags.

A secret or an omitted field is a *hidden value*. `bound_to` binds it to other fields, and an edit that keeps the value but changes one of those is refused. Each object in a list that a rule reaches is sent with a *tag*, which says which item it is. Tags are never saved.

## What your server and page have to do
- **Test your rules on a real record.** A path needn't match anything, since fields may be optional, so a misspelled name hides or binds nothing. Nor does `/servers/*/password`, if `servers` is just one server's object.
- **Keep the receipt private,** in the session of the viewer that it was made for. `json.encode` and `json.decode<Receipt>` store and read it. It has the rules, the revision, a random seed and a hash of the record, and no secrets. It keeps those rules, so drop it when the viewer's rights change.
- **Pass the record and its revision as they're stored now,** and save the result with a new revision in the same transaction.
- **Change the revision at every save, and never use one again,** for this record or another. It's any text, even the empty one, and is compared exactly. The record needs no field for it, and it isn't put in the copy, a refusal or the saved record. **A hash of the record won't do:** a viewer could save a guess over a secret, and learn that it was right because an earlier receipt still works.
- **Send each item's `_item_tag` back with it,** unless a key stands in for it. Give `"_item_tag": "new"` to an item that the page adds or duplicates, or to an object that's typed over a secret list item. If the record itself shows a member of that name, tags get another, which is in `redacted.tag_name`. The page has to use that one, or its `_item_tag` is saved as data.
- **Send each placeholder back as it came.** A page's own mask, such as `********`, replaces the secret.
- **Keep `json.parse`'s limit of 100 levels** on what the page sends. Each list that's directly inside another is read again at every level, so 100 such levels take about ten times as long as one, and 10,000 can take 15 seconds for 50 KB.

## Merging
`restore` refuses an edit once anything else has been saved. If the server still has the record that the copy was made from, it can call `merge` instead, which keeps both sides' changes or refuses with a `conflict`.

```stet
import json
import local/writeback { Rule }

const rules: List<Rule> = [
  Rule.secret("/servers/*/password", bound_to: ["host"]),
  Rule.key("/servers/*/id"),
]

fn main() {
  earlier = json.parse(`{"servers":[{"id":1,"name":"mail","host":"a","password":"old"}]}`).tree()
  redacted = writeback.redact(earlier, rules, "s@1")

  // The viewer renames the server, while a job rotates its password.
  edited = json.parse(redacted.outgoing.json().replace("mail", "post")).tree()
  stored = json.parse(`{"servers":[{"id":1,"name":"mail","host":"a","password":"new"}]}`).tree()

  merged = writeback.merge(redacted.receipt, edited, earlier, "s@1", stored, "s@2")
  Console.print(merged.json())  // {"servers":[{"id":1,"name":"post","host":"a","password":"new"}]}
}
```
A server that merges has three more duties:
- **Keep the earlier record as safely as the stored one,** since it has the secrets in it.
- **Make sure that the stored record is the one that the copy came from,** only later. Revisions are just text, so `merge` can't tell, and would save the viewer's edits and typed secrets into another record.
- **Never use an item's key again.** If an item is deleted and another is stored with its key, the viewer's edits go to that one.

demo/main.stet is a longer example, which stores its receipt and both restores and merges.

## Refusals
`restore` and `merge` fail with the first problem that they find, as `Refused { reason, path }`. A refusal holds no hidden value, and can be sent to the page as text or JSON. Its path is a JSON Pointer into the edited copy, except that a `locked_field` path may name a field that isn't there. For a binding, that path follows the binding's spelling, and so may skip a list's position.

| Reason | What happened |
|-|-|
| `record_changed` | The record or its revision has changed since the copy was made, so load the page again. From `merge`, it means that the earlier record or revision isn't the copy's, or that the record was changed without a new revision. |
| `stale_secret` | This placeholder was kept, but a field that it's bound to has changed. |
| `locked_field` | This field has changed, and an omitted value is bound to it. Or it looked like an empty object but holds an omitted field, and is no longer an object. |
| `misplaced_placeholder` | A placeholder was pasted here, typed into, or taken from another copy, or its item has lost its tag and no key stands in for it. |
| `forbidden_field` | The copy sets a field that's omitted, or adds a name that a rule spells in another case. |
| `duplicate_item` | This item is a copy of an earlier one, going by their tags or keys. |
| `foreign_item` | This item's tag is from another list or another copy. |
| `untagged_item` | This item has no tag, and no key that stands in for one, while another has gone from its list, or one with its key from another list. So omitted fields might be lost by mistake. |
| `conflict` | `merge` can't keep both the edit and what was stored meanwhile. The path is the value's place in the edited copy, or the nearest place above it that the copy has. |
| `too_large` | The record is 1 GiB or more as JSON. This is the only way that `redact` fails. |

## What's proved
These hold for any record, rules and edit, in every call that returns. The claims are in writeback.stet and proved.stet. They know an item by its tag, or else by its key in its own list, and not by what the viewer meant.

**The outgoing copy**
- It has the original's visible values in their places and their order, with a placeholder for each secret that's set. It's the same copy that an edit is later compared with.
- It shows nothing hidden, except whether a secret is null or absent. Given the same random seed, two records that differ only in hidden values get the same copy, whatever their revisions are.

**What `restore` saves**
- While the record and its revision are the same, an unedited copy that has its tags is never refused. It restores the original exactly, down to the order of members and the spelling of numbers.
- The result is just what the viewer sent back, without its tags, and with its own secret for each placeholder that was kept. Nothing that they deleted or replaced comes back.
- The viewer can't write an omitted field. An object keeps its omitted fields unless it counts as new.
- An item gets hidden values only from the original whose tag or placeholder it carries, and no two items get them from the same one.
- No hidden value is kept after a field that it's bound to has changed.
- No placeholder is saved, nor a [damaged one](#damaged-placeholders) that can be recognized, unless the original had that very text.
- No member is added that has a rule's [name in another case](#names-in-another-case).
- No untagged item is saved with the visible key of one that was removed under the same key rule, and could have had omitted fields.
- No omitted field is lost with an [object that looked empty](#objects-that-look-empty), unless that went with an item, or with something else that didn't look empty.

**What `restore` refuses**
- At any revision but the receipt's, it refuses as `record_changed` with an empty path, whatever the record and the edit hold.
- If the record has the receipt's revision and hash, an edit is refused only for a fault that it really has, and the reason names that fault. `redact` refuses only a record that `json.normalize` does, as too large.
- A refusal's path has only names and positions from the edited copy, and names that a binding spells out. A `locked_field` path may also end with a name that the outgoing copy showed.

**Keys that stand in for tags**
- Both calls give an untagged item the tag of the only item that was sent in its list with the same visible key, [where that's allowed](#a-page-that-drops-tags), and change nothing else. If no tag is missing from a list that has a key rule, the copy is judged just as it came back.
- Within one such list, an untagged item whose key wasn't edited is never taken for another. It's always found if each item there was sent with a visible key of its own.
- If every untagged item under a key rule is matched, both calls answer exactly as they would if each had its tag as its last member.

**Merging**
- At the receipt's revision, `merge` answers as `restore` does on the stored record. The rest of this list is about any other revision.
- Whatever `restore` would refuse against the earlier record, `merge` refuses in the same way. Its only other refusal is `conflict`, or `locked_field` if the copy had an object that looked empty.
- An unedited copy that has its tags is never refused, and saves the stored record exactly.
- No visible value that either side changed is lost. A value is saved the viewer's way only if the earlier and stored records look the same there. It's saved as stored only if the viewer didn't change it, or both results look alike and hold no secret.
- A keyed list has each item that both sides kept or either added, once. It loses an item only if one side deleted it and the other made no visible change to it.
- Each hidden value that's saved is one that the viewer typed there, or one that's stored now in that place of that item, going by its key. So none moves to another item, and none that was replaced or removed comes back.

## What's only tested
- A merge keeps the stored omitted fields beside the viewer's edits, and loses none that was stored meanwhile in an object that looked empty.
- A merge never gets around a binding, and accepts no edit inside a list that could hide something and has no keys.
- A merge saves items and members in the right order, so neither side's reordering is lost.
- A merge is refused only for a real conflict or loss, and with the right path, which shows nothing hidden.
- A refusal can't confirm a guess at a hidden value, or tell that two are equal. Whether and where a merge is refused never depends on what one is. This relies on the server never using a revision again.
- An edit that has several faults is refused for the one that's checked first.
- An unedited copy with no tags saves the record exactly, and keys get the answer of their tags in the cases that aren't proved above.
- An item that stays in its list with its key never gets another's hidden values, for lists within items and lists too. A list is still taken for another if the item that holds it is.

The claims share these jobs with the code, so they're only tested too:
- Reading a rule's path, writing a refusal's path or message, and storing a receipt as JSON.
- Telling that two values or keys differ only in the order of members or the spelling of numbers.
- Giving a changed record another hash, and each list, member and copy its own placeholders and tags. Both rely on SHA-256.
- Recognizing the ends of a damaged placeholder, and picking out its digits.
- Telling that two names differ only in case, which is left to the `unicode` package.

The claims don't rule out a panic. These rules are **checked on every call,** which would panic if one were broken:
- No two items of a list are sent with the same tag or placeholder. That would take a collision in 96 bits of SHA-256.
- A merge saves no new text with either end of a placeholder, and takes no two items of one side's list for the same earlier one. Any edit that would do so has been refused by then.

The tests compare generated edits with slow models. They also send 100,000 items (5 to 8 MB) and 10,000 levels of nesting through the built package. Restoring that many items takes about a second, and merging them about two, with or without tags. A fault at their end is found in one to three seconds.

## Finer rules and limits
### Paths
- A path begins with `/`, and `*` stands for every item of a list or member of an object. A name that meets a list applies to each of its items.
- `\` makes the next character part of a name, as in `/ports/\443/key` or `/labels/a\/b`. List positions, `..`, `**`, `[0]` and JSON Pointer's `~0` and `~1` fail with `BadPath`.
- A key rule's path has to end with a name, and of several for one list, the first counts.
- A member is known by its name, so **a renamed member counts as new.** Its secrets have to be typed again, and its omitted fields are lost.

### Bindings
- A path in `bound_to` is either beside the hidden field, as `host` and `tls/name` are, or from the top, as `/proxy` is.
- If the rule ends with `*`, a path that isn't from the top binds in two places: beside the rule's last name, and in the object that holds the hidden field. So `/db/*` bound to `host` binds `/host` and `/db/host`. With `/dbs/*/*`, the second place is each hidden field's own entry of `dbs`. A hidden list item is no object's field, so it's bound only in the first.
- Where a bound path leads into the items of a list that holds the hidden value, it means that value's own item, however the two paths are spelled. So `/groups/*/users/*/key` can be bound to its own group's address with `/groups/*/url` or `/groups/url`. In any other list, or if it ends at the list, it covers every item, with their order and number.
- A bound path's `*` that meets an object means the hidden value's own member as far as the path begins like the rule's, and every member after that. From the object that holds the hidden field, as in `*/host`, it means every member.
- A bound field counts as changed even if it ends up equal, when a secret in it was typed again, a hidden value in it was moved, or a tag in it is different.
- **A refusal lets the viewer learn that a hidden field is there,** since it binds only if it is.
- **A list that's directly inside another has no identity of its own.** Moving the only tagged item of `["a", {…}]` over that of `["b", {…}]` looks like changing "a" to "b", so its secret is kept. To tie a secret to the rest of its row, bind `/rows/*/key` to `/rows/*`.
- **A list of secrets isn't tied to the positions of a list that it's bound to.** If `/passwords/*` is bound to `hosts`, exchanging or deleting placeholders is saved, and puts a password in another host's position. Bind it to `passwords` as well, so that any change there means typing them all again, or keep each password in one item with its host.

### How a merge combines changes
The viewer's changes are what differs from the copy that they were sent. The stored ones are what differs between the records as the viewer would see them, so a secret is only set, null or absent. The order of members and the spelling of numbers aren't changes.

- What the viewer didn't change is saved as it's stored now, hidden values included. What only they changed is saved their way.
- Objects merge member by member, in stored order, with the viewer's new members last.
- It's a conflict if both sides changed one value, or one removed or replaced what the other edited inside. But if both results look alike and hold no secret, the stored one is saved.
- A hidden value that's kept from the stored record is a conflict if merging changes a field that it's bound to, even if it was set after the copy was made. One that the viewer typed is a conflict if such a field would be saved unlike their copy, or holds a hidden value that they didn't type.
- **A rotation can be overwritten.** The viewer can't see that a secret was rotated, so one that they type replaces it, and so does removing it or its item.
- **An omitted value that's just been set can be discarded.** Setting one is no visible change, so it goes with no conflict if the viewer deletes its item, or an object that didn't look empty.

A list is *keyed* if it has a key rule and, in both records, every item is an object with a visible key, text or number, that no other has. `1.0` is the same key as `1`, and `"1"` isn't.
- Keys match the earlier items with the stored ones. The viewer's go by their tags first, so they can edit the key of an item that has one.
- Items that both sides kept take the order of whichever reordered them. If both did, differently, the list is a conflict.
- An added item goes after the nearest such item that preceded it, or else at the front. Stored ones go before the viewer's. If both sides bring in the same key, the viewer's item is a conflict, even if the two look alike.
- Any other list is one value. **If a rule could hide something in a list that isn't keyed, any edit inside it is a conflict,** even if nothing in it seems to have changed meanwhile.

### A page that drops tags
A page that reads the copy into its own types may send no tags back. In a list that has a key rule, an item with no tag is then the one that was sent in that list with its key. An item that has a tag goes by that, and the two kinds may be mixed. Such a page can edit, reorder, delete and add items, and lists inside them work the same way, each by its own key rule.

A key can't stand in for a tag in these cases:
- The key is hidden, missing, neither text nor a number, or was sent on another item of its list too.
- The list has no key rule, or is inside an item that isn't recognized. So `/groups/*/users/*/id` needs `/groups/*/id` too.
- The list is directly inside another, even if its other items have their tags. So such rows can't keep hidden values on this kind of page.

An item that isn't recognized counts as new, and gets no hidden values. Where nothing is hidden, a merge can then bring it back after someone else has deleted it. These edits need care:
- **Editing a key** deletes one item and adds another. It's refused if the item has a placeholder, or the list could have omitted fields.
- **Adding one item and deleting another** in one save is `untagged_item`, if the list could have omitted fields. Save twice, or give the new one the tag `new`.
- **Repeating a key** that was sent is `duplicate_item`, even if the other item has its tag and a new key.
- **Giving one item's key to another** makes it that item, and **it gets that item's omitted fields,** even if the page meant to delete the first or to exchange two keys. Any placeholders that it brings along are refused.
- **Moving an item to another list** makes it new there, so its placeholders are refused. If it could have omitted fields it's `untagged_item`, even if what held it is deleted or it arrives inside a new item. To move it and lose them, give it the tag `new`, and likewise any such items inside it. A move is known only by the same visible key under the same key rule, within one save. So **its omitted fields are lost without warning** if its key is edited too, if the two lists have different key rules or none, or if it's deleted in one save and added in the next. If the other list was sent with its key, it's taken for that item.
- **Saving an item with no key, or two new ones with the same key, can lock the page out.** If the list could have omitted fields, even an unedited copy is then `untagged_item`, until those items are deleted or mended with their tags. So have the server check that each item has its own key before it saves.

### Objects that look empty
An object whose fields are all omitted is shown as `{}`, which some pages leave out, or send back as `[]` or null. An object is *blank* if it's sent with no members, or with only blank objects. If one holds an omitted field at any depth, and comes back missing or as anything but an object, that's `locked_field` at the outermost such object's place. In a merge, that goes for a field that was stored meanwhile too.
- A list item, or anything else that isn't blank, can be deleted or replaced **with all the omitted fields that it holds.** So a page that also drops nulls or empty lists can lose them from `{"port":null}` or `{"users":[]}`.
- The viewer can't delete or rename a blank object that holds an omitted field even if they mean to, and the refusal shows that the field is there.

### Damaged placeholders
A page may trim or escape a placeholder, or change its case. A string or a member's name that would be saved is `misplaced_placeholder` if it has `__redacted_` or `_redacted__` in it, or all 24 digits of one of this copy's placeholders or tags, in either case. Text that the record already shows is left alone.

Anything else is taken for a typed value, and **replaces the secret.** That includes a placeholder that has lost both ends, if it's from another copy, or if any of its digits are lost, split up or encoded.

### Names in another case
A program that reads the saved record may ignore the case of names, and take `Host` for `host`. So a member that the viewer adds is `forbidden_field` if its name differs only in case from one that a secret or omitting rule spells for that place. That goes for every step of the rule's path and of its bindings, and inside new items too. Case is Unicode's simple folding, so `hoſt` is `host`. A name that such a rule spells exactly there is allowed, unless it's omitted.
- **Rules still match names exactly.** If the record already has `Password` or `Host`, a rule on `password` or `host` doesn't hide or bind it, and the viewer can edit it.
- A `*` spells no name, and a key rule's names don't count. Nor does any other likeness, such as `ss` for `ß`, a dropped accent or `_`, or another normal form.
- Each member of an item that counts as new is added, even if the item has only lost its tag.
- The items of a list that only a bound path reaches have no tags. One that looks like an item that was sent there has nothing added, and any other is compared with the one that was sent in its position. So an item that already has such a name can't be both moved and edited in one save.

## A map of the code
| Where | What's there |
|-|-|
| writeback.stet | The three calls, and the claims on them |
| proved.stet | The promises that follow from those claims |
| src/ | The code that the calls share: rules, paths, refusals, marks (placeholders and tags) and the matching of items |
| src/redact/ | The code that makes the outgoing copy and its receipt |
| src/restore/ | The code that judges an edit and puts hidden values back. Start at restoring.stet, which has every check in order |
| src/merge/ | The code that combines an edit with the stored record. Start at merging.stet |
| src/definitions/ | The terms that claims are written in, which never run. refusal_grounds.stet defines each fault |
| src/lemmas/ | The lemmas that the proofs use, which never run |
| tests/ | Tests of the three calls, by topic. races, shapes, spellings and model draw their edits at random. A few modules in src/ have their own tests beside them |
| tests/helpers/, tests/models/ | A page for the tests to drive and their other helpers, and the slow models of rules and merging |
| test/ | Scripts that send large records through the built package |

NOTES.md has the rules that must always hold, and the smaller ones that this page leaves out. `.ci/run` proves the claims and runs all the tests.
