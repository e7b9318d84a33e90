// Has 40 holders in the largest queue decline at once, on the built server, for each way of
// declaring quotas. Each household has a real account.
import io
import tasks
import ./support/built { Listed }
import ./support/crowds { Crowd, Declared }
import ./support/fixture

fn check_burst(declared: Declared) {
  flats = 10_000
  crowd = Crowd { declared, bulk: :ordinary, flats }
  queue = fixture.save_drawn(crowd)
  server = built.start("2G")
  holders = queue[..40].map(name => built.sign_in("login", name))
  times = tasks.map_index(40, at => built.depart_in_time(holders[at], crowd, :decline))
  Log.line("{declared}: the last of 40 declines took {times.max() else 0s}")

  officer = built.sign_in("login", "officer")
  results = built.list_all<Listed>(officer, crowd, "results")
  if built.tally(officer, crowd).departed != 40
      or results[..40].any(listed => listed.outcome != "declined") {
    panic("the wrong households left")
  }

  if results.count(listed => listed.has_place()) != flats {
    panic("the places don't add up to the flats")
  }

  if declared is :no_quota
      and results[flats..flats + 40].any(listed => listed.outcome != "general") {
    panic("the wrong households moved up")
  }

  built.stop(server)
  io.remove_tree("data")
}

fn main() {
  for declared in Declared.all { check_burst(declared) }
}
