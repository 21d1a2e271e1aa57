import system { FakeLog, FakeStdout }

test "the shop is untangled both ways, and then refused" {
  var stdout = FakeStdout.new()
  code = with Console = edit stdout, Log = FakeLog.new() { main() }
  expect code == 0
  expect stdout.out.utf8_lossy().lines() == [
    "Change 6 calls (no plan changes fewer than 6):",
    "  drop users -> orders, because of users -> orders -> billing -> users",
    "  drop mail -> orders, because of mail -> orders -> billing -> mail",
    "  drop mail -> users, because of mail -> users -> login -> mail",
    "Each module then imports only later ones: orders, billing, users, login, mail",
    "Or spend 7 days (no plan takes fewer than 7):",
    "  rewrite billing, because of billing -> users -> orders -> billing",
    "  rewrite mail, because of mail -> users -> login -> mail",
    "And if login had to import users?",
    "Nothing can be done, since all of users -> login -> users is protected.",
  ]
}
