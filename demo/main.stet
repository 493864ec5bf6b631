// A program that uses the package. It plays both a server and its settings page.
import json { Tree }
import writeback { Receipt, Rule }

const rules: List<Rule> = [
  Rule.secret("/servers/*/password", bound_to: ["host"]),
  Rule.omit("/servers/*/owner"),
  Rule.key("/servers/*/host"),
]

const first_record = `{"servers":[`
  + `{"host":"a.example","password":"hunter2","owner":"ann"},`
  + `{"host":"b.example","password":"swordfish","owner":"bob"}]}`

// A row of the server's database.
type Settings { id: Int, save_count: Int, record: Tree }

// No other record has this id, and the count never goes back, so no revision is used twice.
fn Settings.revision(self) -> Text { "settings/{@id}@{@save_count}" }

// The server sends the first text to the page, and keeps the second in the viewer's session.
fn Settings.show(self) -> (Text, Text) {
  redacted = writeback.redact(@record, rules, @revision())
  (redacted.outgoing.json(), json.encode(redacted.receipt))
}

fn Settings.save(edit self, edited: Tree, session: Str) -> Text {
  receipt = json.decode<Receipt>(session)
  @record = writeback.restore(receipt, edited, @record, @revision()) catch refused {
    return "refused: {refused}"
  }

  @save_count += 1
  "saved as {@revision()}: {@record.json()}"
}

// `earlier` is the row that the page was shown, which the server has kept in its history.
fn Settings.merge(edit self, edited: Tree, session: Str, earlier: Settings) -> Text {
  receipt = json.decode<Receipt>(session)
  @record = writeback.merge(
    receipt,
    edited,
    earlier.record,
    earlier.revision(),
    @record,
    @revision(),
  ) catch refused {
    return "refused: {refused}"
  }

  @save_count += 1
  "saved as {@revision()}: {@record.json()}"
}

fn main() {
  var settings = Settings { id: 7, save_count: 41, record: json.parse(first_record).tree() }
  earlier = settings
  (sent, session) = settings.show()
  Console.print("The page gets:\n{json.pretty(sent)}")
  form = json.parse(sent).tree()

  redirected = json.parse(sent.replace("b.example", "evil.example")).tree()
  Console.print("It changes a host.\n  {settings.save(redirected, session)}")

  first = form.at("servers").item(0).at("password").text()
  second = form.at("servers").item(1).at("password").text()
  pasted = json.parse(sent.replace(second, first)).tree()
  Console.print("It pastes one placeholder over another.\n  {settings.save(pasted, session)}")

  var reordered = copy form
  _ = reordered.edit_at(["servers"], servers => if edit servers is :list(items) { items.reverse() })
  Console.print("It reorders the servers.\n  {settings.save(reordered, session)}")

  Console.print("It saves again without reloading.\n  {settings.save(form, session)}")

  settings.record = json.parse(settings.record.json().replace("hunter2", "rotated")).tree()
  settings.save_count += 1
  var trimmed = copy form
  _ = trimmed.remove_at(["servers", "1"])
  outcome = settings.merge(trimmed, session, earlier)
  Console.print("A job rotates a password, and the old page merges a deletion.\n  {outcome}")
}
