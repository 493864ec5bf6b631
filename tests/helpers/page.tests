// A settings page for the tests to drive. Its paths are written like servers/0/host.
import json { Tree }
import writeback { Reason, Receipt, Rule }
import ./answers { refused }

// The revision of a record that nobody saves while its copy is out.
pub const revision = "s@1"

// The member that holds an item's tag, unless the record has its own of that name.
pub const tag = "_item_tag"

pub type Page { original: Tree, receipt: Receipt, tag_name: Text, pub form: Tree }

pub fn Page.new(record: Str, rules: [Rule]) -> Page {
  original = json.parse_with(record, json.Options { max_depth: 10_000 }).tree()
  redacted = writeback.redact(original, rules, revision)
  Page { original, receipt: redacted.receipt, tag_name: redacted.tag_name, form: redacted.outgoing }
}

pub fn Page.get(edit self, path: Str) -> Tree {
  @form.edit_at(path.split('/').list(), value => copy value) else panic("nothing is there")
}

pub fn Page.put(edit self, path: Str, take value: Tree) {
  expect @form.put_at(path.split('/').list(), value)
}

pub fn Page.enter(edit self, path: Str, value_json: Str) {
  @put(path, json.parse(value_json).tree())
}

pub fn Page.cut(edit self, path: Str) -> Tree {
  @form.remove_at(path.split('/').list()) else panic("nothing is there")
}

pub fn Page.delete(edit self, path: Str) { _ = @cut(path) }

pub fn Page.append(edit self, path: Str, take value: Tree) {
  expect @form.push_at(path.split('/').list(), value)
}

pub fn Page.move_to_end(edit self, list: Str, index: Int) { @append(list, @cut("{list}/{index}")) }

// Does what a page does that reads the copy into its own types.
pub fn Page.drop_tags(edit self) { remove_everywhere(edit @form, @tag_name) }

fn remove_everywhere(edit value: Tree, name: Str) {
  _ = value.remove(name)
  match edit value {
    :null | :bool(_) | :number(_) | :text(_) => {}
    :list(items) => for edit item in items { remove_everywhere(edit item, name) }
    :object(fields) => fields.edit_each((_, edit member) => remove_everywhere(edit member, name))
  }
}

pub fn Page.save(self) -> Text {
  writeback.restore(@receipt, @form, @original, revision).json()
}

// Saves after `stored` has been saved by someone else. The receipt has been stored and read back.
pub fn Page.merge(self, stored: Str) -> Text {
  receipt = json.try_decode<Receipt>(json.encode(@receipt)) else panic("it's a receipt")
  record = Tree.read_json(stored) else panic("it's JSON")
  writeback.merge(receipt, @form, @original, revision, record, "s@2").json()
}

// Restoring is refused, and so is merging after someone else has added a member at the top.
pub fn Page.expect_refusal(self, reason: Reason, path: Str) {
  var stored = copy @original
  _ = stored.put("z", json.from_int(1))
  expect @save() fails refused(reason, path)
  expect @merge(stored.json()) fails refused(reason, path)
}
