// Has the built server pass over nearly 100,000 real accounts at one decline, with the least memory
// that README.md asks for. The most that a departure can save is for one flat and every quota.
import io
import /src/terms { Flats }
import ./support/built { Listed, Tally }
import ./support/crowds { Crowd, Declared, households }
import ./support/fixture

// One decline passes over everyone who waits. It's tried first with too little memory, where it may
// be refused. The limits are in MB.
fn check_memory(declared: Declared, flats: Flats, too_little: Int, enough: Int) {
  crowd = Crowd { declared, bulk: :ordinary, flats }
  queue = fixture.save_drawn(crowd, is_deserted: true)
  var server = built.start("{too_little}M")
  holder = built.sign_in("login", queue[0])
  status = built.depart(holder, crowd, :decline)
  if status is not some(204 | 500 | 503 | 507) { panic("short of memory, a decline got {status}") }
  is_saved = holder.get_json<Listed>("/launches/{crowd.launch_id()}/result").outcome == "declined"
  if status != 500 and is_saved != (status == 204) { panic("a decline's answer was wrong") }
  built.stop(server)

  server = built.start("{enough}M")
  if not is_saved and built.depart(holder, crowd, :decline) != 204 {
    panic("with enough memory, a decline was refused")
  }

  Tally { departed, general_filled } = built.tally(holder, crowd)
  if departed != households - flats + 1 or (declared is :no_quota and general_filled != flats - 1) {
    panic("the wrong households left")
  }

  built.stop(server)
  io.remove_tree("data")
}

// These are README.md's two figures, less 50 MB since the accounts here have no sessions.
fn main() {
  check_memory(:no_quota, flats: 10_000, too_little: 400, enough: 750)
  check_memory(:every_quota, flats: 10_000, too_little: 500, enough: 1_050)
  check_memory(:every_quota, flats: 1, too_little: 500, enough: 1_050)
}
