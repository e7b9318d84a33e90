// Starts the real server for the tests in scenes/, which has a file for each subject. It runs on a
// simulated network, disk and clock, which starts just after 09:00 UTC on 2027-03-01.
import server/scenarios

const first_officer: [Str] = ["ADMIN_NAME=officer", "ADMIN_PASSWORD=officer password"]

pub fn with_server(scene: fn()) { scenarios.run(main, settings: first_officer, scene) }

// The scene calls `start` itself, once it has put files on the disk.
pub fn with_stopped_server(scene: fn()) {
  scenarios.run(main, autostart: false, settings: first_officer, scene)
}
