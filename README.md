# writeback
Hides the secrets in a JSON record, and puts them back in the right places when an edited copy returns. It's for a settings page that shows passwords as placeholders, leaves out fields that the viewer can't see, and sends the whole record back. It can also merge that edit with changes that were saved meanwhile.

Add it with `stet add DIR local/writeback`, where DIR is this folder. Its placeholders are random, so then put the indented line `may use Random` below its entry in your package.stet.

```stet
import json
import local/writeback { Rule }

const rules: List<Rule> = [
  Rule.secret("/servers/*/password", bound_to: ["host"]),
  Rule.omit("/servers/*/owner"),
]

fn main() {
  // A server keeps both of these in its database.
  var stored = `{"servers":[{"name":"mail","host":"a.example","password":"hunter2","owner":"ann"}]}`
  var save_count = 41

  // Send `outgoing` to the page, and keep `receipt` on the server.
  redacted = writeback.redact(json.parse(stored).tree(), rules, "settings/7@{save_count}")
  sent = redacted.outgoing.json()
  Console.print(sent)

  for reply in [sent.replace("a.example", "evil.example"), sent.replace("mail", "post"), sent] {
    edited = json.parse(reply).tree()
    original = json.parse(stored).tree()
    revision = "settings/7@{save_count}"
    restored = writeback.restore(redacted.receipt, edited, original, revision) catch refused {
      Console.print("{refused}")
      continue
    }

    // Every save changes the revision, even one that leaves the record as it was.
    stored = restored.json()
    save_count += 1
    Console.print(stored)
  }
}
```
That prints the following, where each … is 24 random hex digits.
```
{"servers":[{"name":"mail","host":"a.example","password":"__redacted_…_redacted__","_item_tag":"__redacted_…_redacted__"}]}
/servers/0/password has to be entered again, as a field that it's bound to has changed
{"servers":[{"name":"post","host":"a.example","password":"hunter2","owner":"ann"}]}
the record has changed since this copy of it was made
```
demo/main.stet also stores a receipt, makes revisions from a row's id and count of saves, reorders a list, pastes a placeholder and merges an edit with a rotated password.

## Rules
`Rule.secret` shows a value of any type as a placeholder, which the viewer may keep, replace or remove. `Rule.omit` leaves a field out, and the viewer can't write it. `Rule.key` hides nothing, and is for merging and for pages that drop tags. Each object in a list that a rule reaches gets a tag. Changing a bound field refuses the edit, and never drops the hidden value. A renamed member counts as new, so its secrets have to be typed again and its omitted fields are lost.

- A path begins with `/`, and `*` stands for every item of a list or member of an object. A name that meets a list applies to each of its items.
- `\` makes the next character part of a name, as in `/ports/\443/key` or `/labels/a\/b`. List positions, `..`, `**`, `[0]` and JSON Pointer's `~0` and `~1` fail with `BadPath`.
- A path in `bound_to` is either beside the hidden field, as `host` and `tls/name` are, or from the top, as `/proxy` is.
- If the rule ends with `*`, a path that isn't from the top binds in two places: beside the rule's last name, and in the object that holds the hidden field. So `/db/*` bound to `host` binds `/host` and `/db/host`. With `/dbs/*/*`, the second place is each hidden field's own entry of `dbs`. A hidden list item is no object's field, so it's bound only in the first.
- Where a bound path leads into the items of a list that holds the hidden value, it means that value's own item, however the two paths are spelled. So `/groups/*/users/*/key` can be bound to its own group's address with `/groups/*/url` or `/groups/url`. In any other list, or if it ends at the list, it covers every item, with their order and number.
- A bound path's `*` that meets an object means the hidden value's own member as far as the path begins like the rule's, and every member after that. From the object that holds the hidden field, as in `*/host`, it means every member.
- **A list that's directly inside another has no identity of its own.** Moving the only tagged item of `["a", {…}]` over that of `["b", {…}]` looks like changing "a" to "b", so its secret is kept. A binding is what ties a secret to the rest of its row: bind `/rows/*/key` to `/rows/*`.
- **A list of secrets isn't tied to the positions of a list that it's bound to.** If `/passwords/*` is bound to `hosts`, exchanging or deleting placeholders is saved, and puts a password in another host's position. Bind it to `passwords` as well, so that any change there means typing them all again, or keep each password in one item with its host.
- A path needn't match anything, since fields may be optional. So **a misspelled name hides or binds nothing**: test your rules on a real record.

## Names in another case
A program that reads the saved record may ignore the case of names, and take `Host` for `host`. So a member that the viewer adds is `forbidden_field` if its name differs only in case from one that a secret or omitting rule spells for that place. That goes for every step of the rule's path and of its bindings, and inside new items too. Case is Unicode's simple folding, so `hoſt` is `host`. A name that such a rule spells exactly there is allowed, unless it's omitted.

It has these limits:
- **Rules still match names exactly.** If the record already has `Password` or `Host`, a rule on `password` or `host` doesn't hide or bind it, and the viewer can edit it.
- A `*` spells no name, and a key rule's names don't count. Nor does any other likeness, such as `ss` for `ß`, a dropped accent or `_`, or another normal form.
- Each member of an item that counts as new is added, even if the item has only lost its tag.
- The items of a list that only a bound path reaches have no tags. One that looks like an item that was sent there has nothing added, and any other is compared with the one that was sent in its position. So an item that already has such a name can't be both moved and edited in one save.

## Objects that look empty
An object whose fields are all omitted is shown as `{}`, which some pages leave out, or send back as `[]` or null. An object is *blank* if it's sent with no members, or with only blank objects. If one holds an omitted field at any depth, and comes back missing or as anything but an object, that's `locked_field` at the outermost such object's place. In a merge, that goes for a field that was stored meanwhile too.

It has these limits:
- A list item, or anything else that isn't blank, can be deleted or replaced **with all the omitted fields that it holds.** So a page that also drops nulls or empty lists can lose them from `{"port":null}` or `{"users":[]}`.
- The viewer can't delete or rename such a blank object even if they mean to.
- The refusal shows that an omitted field is there.

## Damaged placeholders
A page may trim or escape a placeholder, or change its case. A string or a member's name that would be saved is `misplaced_placeholder` if it has `__redacted_` or `_redacted__` in it, or all 24 digits of one of this copy's placeholders or tags, in either case. Text that the record already shows is left alone.

Anything else is taken for a typed value, and **replaces the secret.** That includes:
- A placeholder that has lost both ends and any of its digits, or has had them split up or encoded.
- Another copy's placeholder that has lost both ends.
- A page's own mask, such as `********`.

## Merging
`restore` refuses an edit once anything else has been saved. If the server still has the record that the copy was made from, it can call `merge` instead.

```stet
import json
import local/writeback { Rule }

const rules: List<Rule> = [
  Rule.secret("/servers/*/password", bound_to: ["host"]),
  Rule.key("/servers/*/id"),
]

fn main() {
  earlier = json.parse(`{"servers":[{"id":1,"name":"mail","host":"a","password":"old"}]}`).tree()
  redacted = writeback.redact(earlier, rules, "s@1")

  // The viewer renames the server, while a job rotates its password.
  edited = json.parse(redacted.outgoing.json().replace("mail", "post")).tree()
  stored = json.parse(`{"servers":[{"id":1,"name":"mail","host":"a","password":"new"}]}`).tree()

  merged = writeback.merge(redacted.receipt, edited, earlier, "s@1", stored, "s@2")
  Console.print(merged.json())  // {"servers":[{"id":1,"name":"post","host":"a","password":"new"}]}
}
```
If the stored revision is the receipt's, that's just `restore` on the stored record. Otherwise the edit is first judged as `restore` would against the earlier record and revision, and any refusal stands. Then the two sides' changes are combined. The viewer's are what differs from the copy that they were sent. The stored ones are what differs between the records as the viewer would see them, so a secret is only set, null or absent. The order of members and the spelling of numbers aren't changes.

- What the viewer didn't change is saved as it's stored now, hidden values included. What only they changed is saved their way.
- Objects merge member by member, in stored order, with the viewer's new members last.
- It's a `conflict` if both sides changed one value, or one removed or replaced what the other edited inside. But if both results look alike and hold no secret, the stored one is saved.

**Lists.** `Rule.key("/servers/*/id")` names the member that's each item's key. Its path has to end with a name, and of several keys for one list, the first counts. The items get tags, as under any rule.
- A list is keyed if, in both records, every item is an object with a visible key, text or number, that no other has. Keys match the earlier items with the stored ones. The viewer's go by their tags first, so they can edit the key of an item that has one.
- Items that both sides kept take the order of whichever reordered them. If both did, differently, the list is a conflict.
- An added item goes after the nearest such item that preceded it, or else at the front. Stored ones go before the viewer's. If both sides bring in the same key, the viewer's item is a conflict, even if the two look alike.
- Any other list is one value. **If a rule could hide something in a list that isn't keyed, any edit inside it is a conflict,** even if nothing in it seems to have changed meanwhile.

**Bindings.** A hidden value is a conflict too in these cases:
- It's kept from the stored record, and merging changes a field that it's bound to, even if it was set after the copy was made.
- The viewer typed it, and a field that it's bound to would be saved unlike their copy, or holds a hidden value that they didn't type.

**Three limits** follow from this:
- **A rotation can be overwritten.** The viewer can't see that a secret was rotated, so one that they type replaces it, and so does removing it or its item.
- **An omitted value that's just been set can be discarded.** Setting one is no visible change. So if the viewer deletes its item, or an object that isn't blank, it goes too, with no conflict.
- **A reused key means the same item.** If an item is deleted and another is stored with its key, the viewer's edits go to that one. So don't use a key again.

## A page that drops tags
A page that reads the copy into its own types may send no `_item_tag` back. In a list that has a key rule, such as `Rule.key("/servers/*/id")`, an item with no tag is then the one that was sent in that list with its key. Both `restore` and `merge` answer as if it had that tag. An item that has a tag goes by that, and the two kinds may be mixed. Keys are compared as in merging, so `1.0` is `1` and `"1"` isn't.

**It can** save the copy unchanged, and edit, reorder, delete or add items. Lists inside those items work the same way, each by its own key rule.

**It can't** do these:
- **Edit a key.** That deletes one item and adds another, which gets no hidden values. It's refused if the item has a placeholder, or the list could have omitted fields.
- **Move an item to another list,** such as a user to another group. It counts as new there, and any placeholders that it brings along are refused. If it could have omitted fields it's `untagged_item`, even if what held it is deleted or it arrives inside a new item. To move it and lose them, give it the tag `new`, and likewise any such items inside it. A move is known only by the same visible key under the same key rule, within one save. So **its omitted fields are lost without warning** if its key is edited too, if the two lists have different key rules or none, or if it's deleted in one save and added in the next. If the other list was sent with its key, it's taken for that item.
- **Give one item's key to another.** It then is that item, **and gets its omitted fields,** even if the page meant to delete it or to exchange two keys. Any placeholders that it brings along are refused.
- **Add one item to a list and delete another from it in the same save,** if the list could have omitted fields. That's `untagged_item`, so save twice, or give the new one the tag `new`.
- **Repeat a key that was sent.** That's `duplicate_item`, even if the other item has its tag and a new key.
- **Have an item followed that has no key of its own:** one whose key is hidden, missing, neither text nor a number, or was sent on another item of its list too.
- **Have an item followed in a list with no key rule,** or anywhere inside an item that isn't followed. So `/groups/*/users/*/id` needs `/groups/*/id` too.
- **Have an item followed in a list that's directly inside another.** A key never stands in for a tag there, even if the other items have theirs. So such rows can't keep hidden values on a page that drops tags.

**It can lock itself out.** An item with no key is saved, and so are two new items with the same key. If the list could have omitted fields, even an unedited copy is then `untagged_item`, until those items are deleted or mended with their tags. So have the server check that each item has its own key before it saves.

An item that isn't followed counts as new, just as one with an edited key does. Where nothing is hidden, a merge can then bring it back after someone else has deleted it.

## What the server and the page have to do
- **Keep the receipt private,** in the session of the viewer that it was made for. `json.encode` and `json.decode<Receipt>` store and read it. It has the rules, the revision, a random seed and a hash of the record, and no secrets. It keeps the rules that it was made with, so drop it when the viewer's rights change.
- **Pass `restore` or `merge` the record and its revision as they're stored now,** and save the result with a new revision in the same transaction. `merge` also needs the earlier record, secrets and all, so keep that as safely as the stored one.
- **Make sure that `merge`'s stored record is the one that the copy came from,** only later. Revisions are just text, so it can't tell. Given another record, it saves the viewer's edits and typed secrets into that one.
- **Change the revision at every save, and never use one again,** for this record or another. It's any text, such as `settings/7@41`, and is compared exactly. The empty text is a revision like any other, and the record needs no field for it. It isn't put in the copy, a refusal or the saved record. **A hash of the record won't do:** a viewer could save a guess over a secret, and learn that it was right because an earlier receipt still works.
- **Send each list item's `_item_tag` back with it,** unless a key stands in for it. Give `"_item_tag": "new"` to an item that the page adds or duplicates, or to an object that's typed over a secret list item. Tags are never saved. If the record itself shows a member of that name, tags get another, which is in `redacted.tag_name`.
- **Keep `json.parse`'s limit of 100 levels** on what the page sends. Each list that's directly inside another is read again at every level, so 100 such levels take about ten times as long as one, and 10,000 can take 15 seconds for 50 KB.

## Refusals
`restore` and `merge` fail with the first problem that they find, as `Refused { reason, path }`. The path is a JSON Pointer into the edited copy, except that a `locked_field` path may name a field that isn't there. For a binding it follows the binding's spelling, and so may skip a list's position. A refusal holds no hidden value, and can be sent to the page as text or JSON.

| Reason | What happened |
|-|-|
| `stale_secret` | This placeholder was kept, but a field that it's bound to has changed. |
| `locked_field` | This field has changed, and an omitted value is bound to it. Or it was a blank object that holds an omitted field, and is no longer an object. |
| `misplaced_placeholder` | A placeholder was pasted here, typed into, or taken from another copy, or its item has lost its tag and no key stands in for it. |
| `forbidden_field` | The copy sets a field that's omitted, or adds a name that a rule spells in another case. |
| `duplicate_item` | This item is a copy of an earlier one, going by their tags or the keys that stand in for them. |
| `foreign_item` | This item's tag is from another list or another copy. |
| `untagged_item` | This item has no tag, and no key that stands in for one, while another has gone from its list, or one with its key from another list. So omitted fields might be lost by mistake. |
| `record_changed` | The record or its revision has changed since the copy was made. Load the page again. From `merge`, it means that the earlier record or revision isn't the copy's, or that the record was changed without a new revision. |
| `conflict` | `merge` can't keep both the edit and what was stored meanwhile. The path is the value's place in the edited copy, or the nearest place above it that the copy has. |
| `too_large` | The record is 1 GiB or more as JSON. This is the only way that `redact` fails. |

## What's proved
These hold for any record, rules and edited copy, except where they say that a part isn't proved. The claims are in writeback.stet and proved.stet.

They go by an item's tag, or else by its key in its own list, and not by what the viewer meant. So an untagged item that takes another's key is that item, and one with a key that its list wasn't sent with is new.

**The outgoing copy**
- It has the original's visible values and items in their places and their order, with a placeholder for each secret that's set. It's the same copy that `restore` compares an edit with.
- It shows nothing hidden. Given the same random seed, two records get the same copy if they differ only in their secrets' values or in their omitted fields, whatever their revisions are. It does show whether a secret is null or absent.

**Keys that stand in for tags**
- In a list that's followed, and isn't directly inside another, both calls first give an untagged item the tag of the only item that was sent there with the same visible key. The list's first key rule counts, and nothing else in the copy changes. Below, an item's tag includes one that was put back in this way.
- If no tag is missing from a list that has a key rule, the copy is judged just as it came back.
- An untagged item that stays in its list with its key is never taken for another. If the list is followed, and each of its items was sent with a visible key of its own, the item is always found. **Only the matching within a list is proved.** The list itself is taken for another if the item that holds it is.
- Where keys stand in for tags, both calls save or refuse exactly as they would with those tags. That's proved when every untagged item under a key rule is matched, and each tag would be its item's last member. Other cases are only tested.

**What `restore` saves**
- While the record and its revision are the same, an unedited copy that has its tags is never refused, and restores the original exactly, down to the order of members and the spelling of numbers.
- The result is just what the viewer sent back, without its tags, and with its own secret for each placeholder that was kept. Nothing that they deleted or replaced comes back.
- The viewer can't write an omitted field. An object keeps its omitted fields, unless it counts as new, as a renamed member or an item that isn't followed does.
- An item gets hidden values only from the original whose tag or placeholder it carries, and no two items get them from the same one.
- No hidden value is kept after a field that it's bound to has changed.
- No placeholder is saved, nor any string or member name that has either end of one or the digits of one of this copy's placeholders or tags, unless the original had that very text.
- No member is added whose name a secret or omitting rule, or one of its bindings, spells there only in another case. In a list that has no tags, "added" is as the limits above say.
- No untagged item is saved with the visible key of one that was removed under the same key rule, and could have had omitted fields.
- Each blank object that holds an omitted field comes back as an object, unless it went with an item, or with something else that isn't blank.

**What `restore` refuses**
- At any revision but the receipt's, `restore` refuses as `record_changed` with an empty path, whatever the record and the edited copy hold.
- If the record has the receipt's revision and hash, an edit is refused only for a fault that it really has, and the reason names that fault. A bound field counts as changed even if it ends up equal, when a secret in it was typed again, a hidden value in it was moved, or a tag in it is different. `redact` refuses only a record that `json.normalize` does, as too large.
- A refusal's path is made only of names and positions in the edited copy, and names that a binding spells out. For a blank object, it may end with a name that the outgoing copy showed.

**Merging**
- At the receipt's revision, `merge` answers as `restore` does on the stored record. The rest of this list is about any other revision.
- A refusal against the earlier record stands, and the only other refusal is `conflict`, or `locked_field` if the copy had a blank object.
- An unedited copy that has its tags is never refused, and saves the stored record exactly.
- No visible value that either side changed is lost. A value is saved the viewer's way only if the earlier and stored records look the same there, as they do if only a secret's value or an omitted field differs. It's saved as stored only if the viewer didn't change it, or both results look alike and hold no secret.
- A keyed list has each item that both sides kept or either added, once. It loses an item only if one side deleted it and the other made no visible change to it.
- Each hidden value that's saved is one that the viewer typed there, or one that's stored now in that place of that item. So none moves to another item, and none that was replaced or removed comes back. A stored item is known by its key.

## Where the proofs stop
- **That a merge keeps the stored omitted fields beside the viewer's edits is only tested.** What's proved is where the saved hidden values come from, and not that they're all saved.
- **That a merge saves no placeholder is checked on every call,** and `merge` would panic if it did. That check looks for a placeholder's ends. Text that has only its digits is refused against the earlier record, as `restore` would.
- **The rest of merging is only tested:**
  - It never gets around a binding.
  - It loses no omitted field that was stored meanwhile in a blank object.
  - It's refused only for a real conflict or such a loss, and with the right path, which shows nothing hidden.
  - Whether and where it's refused never depends on what a hidden value is.
  - No edit is accepted inside a list that could hide something and has no keys.
  - Items and members are saved in the right order, so neither side's reordering of a list is lost.
- **That an item which stays in its list with its key never gets another's hidden values, whichever tags are dropped, is only tested** for lists within items and lists.
- **That an unedited copy with no tags saves the record exactly is only tested.**
- **That no two items of a list share a tag or placeholder is checked on every call** of `restore`, which would panic if they did. It would take a collision in 96 bits of SHA-256. The claims are about calls that return, so they don't rule out a panic.
- **A binding lets the viewer learn a little from whether an edit is refused:** that a hidden field is there. That a refusal can't confirm a guess at a hidden value, or tell that two are equal, is only tested. It relies on the server never using a revision again.

The claims share these jobs with the code, so they're only tested:
- Reading a rule's path from its text, writing a refusal as a pointer or as text, and storing a receipt as JSON.
- Telling that two values or keys differ only in the order of members or the spelling of numbers.
- That a changed record has another hash, and that placeholders and tags differ between lists, members and copies. Both rely on SHA-256.
- Recognizing the ends of a placeholder that's been cut or typed into, and picking out its digits.
- Telling that two names differ only in case, which is left to the `unicode` package.

The tests also compare generated edits with models, on generated records and with paths of any spelling. test/large.stet makes the round trip with 100,000 items (5 MB), which takes about a second, and with 10,000 levels of nesting. It also merges 100,000 keyed items (8 MB), which takes about three seconds. In test/large_untagged.stet, 100,000 items without tags are restored in about a second, and merged in about three. In test/large_refusals.stet, a fault at the end of 100,000 items is found in one to four seconds.
