import system { FakeLog, FakeStdout }

test "the shop is untangled both ways, and then refused" {
  var stdout = FakeStdout.new()
  code = with Console = edit stdout, Log = FakeLog.new() { main() }
  expect code == 0
  expect stdout.out.utf8_lossy().lines() == [
    "Change 8 calls (no plan changes fewer than 8):",
    "  6 among orders, billing, users, mail, login (the least possible):",
    "    drop users -> orders, because of users -> orders -> billing -> users",
    "    drop mail -> orders, because of mail -> orders -> billing -> mail",
    "    drop mail -> users, because of mail -> users -> login -> mail",
    "  2 among catalog, search (the least possible):",
    "    drop search -> catalog, because of search -> catalog -> search",
    "Each module then imports only later ones: orders, billing, users, login, mail, catalog, search",
    "Or spend 10 days (no plan takes fewer than 10):",
    "  7 among orders, billing, users, mail, login (the least possible):",
    "    rewrite billing, because of billing -> users -> orders -> billing",
    "    rewrite mail, because of mail -> users -> login -> mail",
    "  3 among catalog, search (the least possible):",
    "    rewrite search, because of search -> catalog -> search",
    "And if login had to import users?",
    "Nothing can be done, since all of users -> login -> users is protected.",
  ]
}
