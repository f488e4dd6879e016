// What the server needs before it will start.
import keys { FakeKeys }
import server/scenarios
import server/test_db
import ./database
import ./main
import ./scenes

with scenarios
with Keys, keys.KeyChecks = FakeKeys.with_keys([("DATABASE_URL", "".bytes)])

test "the server won't start unless ADMIN_TOKEN has 16 bytes" {
  if each(false, true) { Keys.put("ADMIN_TOKEN", "x".repeat(15)) }
  test_db.run(main.main, database.Migrations.steps, autostart: false, () => {
    ended = scenarios.run_command("")
    expect ended.exit_code == 2 and ended.stderr.contains("ADMIN_TOKEN")
  })
}

test "the server starts with an ADMIN_TOKEN of 16 bytes" {
  token = "x".repeat(16)
  Keys.put("ADMIN_TOKEN", token)
  scenes.with_server(() => {
    expect scenes.with_token("admin", token).get("/accounts").status() == 200
  })
}
