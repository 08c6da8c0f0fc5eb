// Runs the real server for the tests in scenes/, on a simulated network and clock.
import sql
import server/db { Schema }
import server/test_db

// The server starts on an empty database.
pub fn with_server(scene: fn()) { test_db.run(main, database.Migrations.steps, scene) }

// The server starts on a database that has run only those migrations, and has those rows.
pub fn with_saved_rows(migrations: [db.Step], rows: Sql, scene: fn()) {
  test_db.run(main, migrations, inserts: [rows], scene)
}
