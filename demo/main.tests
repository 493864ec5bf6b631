import system { FakeLog, FakeStdout }

test "the move and the merge are saved, and the other three edits are refused" {
  var stdout = FakeStdout.new()
  code = with Console = edit stdout, Log = FakeLog.new() { main() }
  expect code == 0
  (sent, outcomes) = stdout.out.utf8_lossy().cut_text("It changes a host.\n")
  expect not sent.contains(each("hunter2", "swordfish", "owner"))
  expect outcomes?.lines() == [
    "  refused: /servers/1/password has to be entered again, as a field that it's bound to has changed",
    "It pastes one placeholder over another.",
    "  refused: /servers/1/password holds a placeholder that wasn't sent there, or part of one",
    "It reorders the servers.",
    `  saved as settings/7@42: {"servers":[{"host":"b.example","password":"swordfish","owner":"bob"},`
      + `{"host":"a.example","password":"hunter2","owner":"ann"}]}`,
    "It saves again without reloading.",
    "  refused: the record has changed since this copy of it was made",
    "A job rotates a password, and the old page merges a deletion.",
    `  saved as settings/7@44: {"servers":[{"host":"a.example","password":"rotated","owner":"ann"}]}`,
  ]
}
