// A program that uses the package. It plays both a server and its settings page.
import json { Tree }
import writeback { Receipt, Rule }

const rules: List<Rule> = [
  Rule.secret("/servers/*/password", bound_to: ["host"]),
  Rule.omit("/servers/*/owner"),
]

const stored = `{"servers":[`
  + `{"host":"a.example","password":"hunter2","owner":"ann"},`
  + `{"host":"b.example","password":"swordfish","owner":"bob"}]}`

const revision = "settings/7@41"

// The server sends the first text to the page, and keeps the second in the viewer's session.
fn show_settings() -> (Text, Text) {
  redacted = writeback.redact(json.parse(stored).tree(), rules, revision)
  (redacted.outgoing.json(), json.encode(redacted.receipt))
}

fn save_settings(edited: Tree, session: Str) -> Text {
  receipt = json.decode<Receipt>(session)
  original = json.parse(stored).tree()
  restored = writeback.restore(receipt, edited, original, revision) catch refused {
    return "refused: {refused}"
  }

  "saved: {restored.json()}"
}

fn main() {
  (sent, session) = show_settings()
  Console.print("The page gets:\n{json.pretty(sent)}")
  form = json.parse(sent).tree()

  var reordered = copy form
  _ = reordered.edit_at(["servers"], servers => if edit servers is :list(items) { items.reverse() })
  Console.print("It reorders the servers.\n  {save_settings(reordered, session)}")

  redirected = json.parse(sent.replace("b.example", "evil.example")).tree()
  Console.print("It changes a host.\n  {save_settings(redirected, session)}")

  first = form.at("servers").item(0).at("password").text()
  second = form.at("servers").item(1).at("password").text()
  pasted = json.parse(sent.replace(second, first)).tree()
  Console.print("It pastes one placeholder over another.\n  {save_settings(pasted, session)}")
}
