// Starting the server. The tests of its routes are in scenes/.
import server/db { Schema }
import server/scenarios { run_command }
import server/test_db
import ./scenes/helpers/setup { admin_setting }

with scenarios

test "the server doesn't start with a short token or an unknown time zone, and says which" {
  (name, given): (Str, List<Str>) = each(
    ("ADMIN_TOKEN", ["ADMIN_TOKEN=only 15 bytes!!"]),
    ("TIME_ZONE", [admin_setting, "TIME_ZONE=America/Nowhere"]),
  )

  test_db.run(main, database.Migrations.steps, autostart: false, settings: given, () => {
    ended = run_command("")
    expect ended.exit_code == 2 and ended.stderr.contains(name)
  })
}
