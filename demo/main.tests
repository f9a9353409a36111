import system { FakeEnv, FakeLog, FakeStdout }

test "the demo converts three messages by runs, and leaves the one with a protected word" {
  var stdout = FakeStdout.new()
  code = with Console = edit stdout, Log = FakeLog.new(), Env = FakeEnv.new() { main() }
  expect code == 0
  expect stdout.out.utf8_lossy().lines().filter(line => not line.starts_with(" ")) == [
    "typed      akuo kfuko' nv akunl?",
    "converted  שלום לכולם, מה שלומך?",
    "undone     akuo kfuko' nv akunl?",
    "typed      do tbh kt nmkhj kv,jcr",
    "converted  גם אני לא מצליח להתחבר",
    "undone     do tbh kt nmkhj kv,jcr",
    "typed      Hקךךםת איק דקרהקר is down again",
    "converted  Hello, the server is down again",
    "undone     Hקךךםת איק דקרהקר is down again",
    "typed      try mv or cp",
  ]
}
