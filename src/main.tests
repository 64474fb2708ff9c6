// Runs the real server beside a test database, on a simulated network and clock. The scenes that
// use it are in scenes/, with a file for each subject.
import sql
import server/db { Schema }
import server/test_db
import ./clients { admin_token }

// The database starts empty.
pub fn with_server(scene: fn()) {
  with_server_on(database.Migrations.steps.size, rows: [], scene)
}

// The database starts with just that many migrations, and what the statements in `rows` insert.
pub fn with_server_on(migrations: Size, rows: [Sql], scene: fn()) {
  steps = database.Migrations.steps[..migrations]
  test_db.run(main, steps, settings: ["ADMIN_TOKEN={admin_token}"], inserts: rows, scene)
}
