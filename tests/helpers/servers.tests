// A record with a keyed list, for the tests of keys and of merging.
import json
import writeback { Rule }
import ./page { Page }

pub const a = `{"id":1,"host":"a","password":"p","owner":"ann"}`
pub const b = `{"id":2,"host":"b","password":"q","owner":"bob"}`
pub const c = `{"id":3,"host":"c","password":"r","owner":"cy"}`
pub const d = `{"id":4,"host":"d","password":"s"}`

pub const hiding_rules: List<Rule> = [
  Rule.secret("/servers/*/password", bound_to: ["host"]),
  Rule.omit("/servers/*/owner"),
  Rule.omit("/syncs"),
]

pub const key: List<Rule> = [Rule.key("/servers/*/id")]

pub fn record(servers: [Str], name: Str = "n") -> Text {
  "\{\"name\":\"{name}\",\"syncs\":1,\"servers\":[{servers.join(",")}]}"
}

pub fn page_of(servers: [Str]) -> Page { Page(record(servers), hiding_rules + key) }

// Adds an item at the end of the list, with the tag "new".
pub fn add(edit page: Page, server: Str) {
  page.append("servers", json.parse(server.trim_suffix("}") + `,"_item_tag":"new"}`).tree())
}
