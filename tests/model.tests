// Makes the same edits to a page and to a model. The model needs no marks, since it simply knows
// which original each item and each placeholder came from.
import json { Json }
import writeback { Refused, Rule }
import ./helpers/page { Page }

data Record is Json { proxy: Int, groups: List<Group> }
data Group { url: Int, users: List<User> }
data User { owner: Text?, host: Int, key: Text }

// The items look alike, so nothing but their hidden values tells them apart.
const original = Record {
  proxy: 0,
  groups: List.filled_by(2, group => Group {
    url: 0,
    users: List.filled_by(3, user => User {
      owner: "owner {group} {user}",
      host: 0,
      key: "key {group} {user}",
    }),
  }),
}

// The positions of a user's group and of the user, in the original.
type UserId = (Int, Int)

// `placeholder` is none once the key has been typed.
data UserRow { origin: UserId?, host: Int, placeholder: UserId? }
data GroupRow { origin: Int, url: Int, users: List<UserRow> }
data Form { proxy: Int, groups: List<GroupRow> }

fn Form.new() -> Form {
  groups = List.filled_by(2, group => GroupRow {
    origin: group,
    url: 0,
    users: List.filled_by(3, user => UserRow {
      origin: (group, user),
      host: 0,
      placeholder: (group, user),
    }),
  })

  Form { proxy: 0, groups }
}

// Returns none if the form has to be refused.
fn Form.saved(self) -> Record? {
  var groups = List<Group>()
  for group in @groups {
    var users = List<User>()
    for row in group.users {
      var user = User { owner: none, host: row.host, key: "typed" }
      if row.origin is some(id) {
        if id.0 != group.origin or group.users.count(other => other.origin == id) > 1 {
          return none
        }

        user.owner = original.groups[id.0].users[id.1].owner
      }

      if row.placeholder is some(id) {
        if row.origin != id or row.host != 0 or group.url != 0 or @proxy != 0 { return none }
        user.key = original.groups[id.0].users[id.1].key
      }

      users.push(user)
    }

    groups.push(Group { url: group.url, users })
  }

  Record { proxy: @proxy, groups }
}

type Bit = Int where 0 <= it <= 1

type Action =
  | set_proxy(Bit)
  | set_url(Bit)
  | set_host(Bit)
  | move_group
  | move_user
  | add_user
  | delete_user
  | duplicate_user
  | move_user_to_other_group
  | type_key
  | paste_first_key

data Edit { action: Action, group: Bit, user: u8 }

fn apply(change: Edit, edit form: Form, edit page: Page) {
  edit group = form.groups[change.group]
  if group.users.is_empty() { return }
  index = Int(change.user) % group.users.size
  users = "groups/{change.group}/users"
  user = "{users}/{index}"
  match change.action {
    :set_proxy(value) => {
      form.proxy = value
      page.enter("proxy", "{value}")
    }
    :set_url(value) => {
      group.url = value
      page.enter("groups/{change.group}/url", "{value}")
    }
    :set_host(value) => {
      group.users[index].host = value
      page.enter("{user}/host", "{value}")
    }
    :move_group => {
      form.groups.reverse()
      page.move_to_end("groups", 0)
    }
    :move_user => {
      row = group.users.remove(index)
      group.users.push(row)
      page.move_to_end(users, index)
    }
    :add_user => {
      group.users.push(UserRow { origin: none, host: 0, placeholder: none })
      page.append(users, json.parse(`{"host":0,"key":"typed","_item_tag":"new"}`).tree())
    }
    :delete_user => {
      _ = group.users.remove(index)
      page.delete(user)
    }
    :duplicate_user => {
      group.users.push(group.users[index])
      page.append(users, page.get(user))
    }
    :move_user_to_other_group => {
      row = group.users.remove(index)
      form.groups[1 - change.group].users.push(row)
      page.append("groups/{1 - change.group}/users", page.cut(user))
    }
    :type_key => {
      group.users[index].placeholder = none
      page.enter("{user}/key", `"typed"`)
    }
    :paste_first_key => {
      group.users[index].placeholder = group.users[0].placeholder
      page.put("{user}/key", page.get("{users}/0/key"))
    }
  }
}

fn expect_agreement(edits: [Edit]) {
  rules = [
    Rule.secret("/groups/*/users/*/key", ["host", "/groups/*/url", "/proxy"]),
    Rule.omit("/groups/*/users/*/owner"),
  ]

  var form = Form(), page = Page(json.encode(original), rules)
  for change in edits {
    apply(change, edit form, edit page)
    if form.saved() is some(record) {
      expect page.save() == json.encode(record)
    } else {
      expect page.save() fails Refused { .. }
    }
  }
}

test "any run of edits is saved or refused as the model says" (edits: List<Edit>) {
  expect_agreement(edits)
}

// Long runs soon do something that's refused, so this covers the short ones in full.
test "every three actions on a group are saved or refused as the model says" {
  actions: List<Action> = [
    :set_proxy(1),
    :set_url(1),
    :set_host(1),
    :move_group,
    :move_user,
    :add_user,
    :delete_user,
    :duplicate_user,
    :move_user_to_other_group,
    :type_key,
    :paste_first_key,
  ]

  edits = actions.map(action => Edit { action, group: 0, user: 1 })
  for first in edits {
    for second in edits {
      for third in edits { expect_agreement([first, second, third]) }
    }
  }
}
