import system { FakeLog, FakeStdout }

const readme: [u8] = embed "../README.md"

test "the demo prints what the README shows" {
  var stdout = FakeStdout.new()
  code = with Console = edit stdout, Log = FakeLog.new() { main() }
  expect code == 0
  expect stdout.out.utf8_lossy().lines() == [
    "Three sheets that agree:",
    "  ID, Title, Name, Nickname, Email, Street, Apartment, City, Country",
    "With a fourth that doesn't:",
    "  list 0 has name before email, but list 3 has email before name",
    "Trusting that one less:",
    "  ID, Title, Name, Nickname, Email, Fax, Street, Apartment, City, Country",
    "  overruled: list 3 has fax before name, but list 0 has name before email, and list 3 has email before fax",
    "  overruled: list 3 has email before name, but list 0 has name before email",
  ]

  expect readme.contains("```text\n{stdout.out.utf8_lossy()}```\n")
}
