// ## Who sets one up, and its terms

test "only an administrator adds or removes a launch" {
  rule = "only an administrator adds or removes a launch"
  expect refusal(State {}, "admin", state => state.launches.put("may", launch())) is none
  expect refusal(State {}, "ann", state => state.launches.put("may", launch())) == rule
  expect refusal(open_state(), "ann", state => state.launches.remove("march")) == rule
}

test "a launch's terms never change" {
  var later = launch()
  later.terms.closes_at += 1h
  expect refusal(open_state(), "admin", state => state.launches.put("march", later))
    == "a launch's terms never change"
}

// ## Removing one

test "a launch with standing applications isn't removed" {
  expect refusal(open_state(), "admin", state => state.launches.remove("march")) is none
  expect refusal(state_at(:open), "admin", state => state.launches.remove("march"))
    == "a launch with standing applications isn't removed"
}

test "a rejected application doesn't keep its launch, and only then may a job delete it" {
  var before = state_at(:open)
  reject_ann(edit before)
  expect refusal(before, "admin", state => state.launches.remove("march")) is none
  expect refusal(before, "", remove_ann) is not none

  before.launches.remove("march")
  expect refusal(before, "", remove_ann) is none
  expect refusal(before, "ann", add_ann) is not none
  add_ann(edit before)
  expect refusal(before, "", remove_ann) is not none
}

test "a launch is removed only until its draw" {
  (stage, now) = (each(Stage.open, :closed, :drawing("a")), each(draw_time - 1ms, draw_time))
  var before = state_at(stage, draws_at: draw_time)
  reject_ann(edit before)
  may_remove = refusal(before, "admin", state => state.launches.remove("march"), now) is none
  expect may_remove == (stage is not :drawing(_) and now < draw_time)
}

// ## Its stages

fn may_move(was: Stage, next: Stage, now: Moment = closing, draws_at: Moment? = none) -> Bool {
  before = state_at(was, draws_at, outcome: :general)
  refusal(before, "", state => set_stage(edit state, next), now) is none
}

test "a launch is drawn once, after closing" {
  expect may_move(:open, :drawing("a")) and may_move(:drawing("a"), :drawn("a", totals()))
  expect not may_move(:open, :drawing("a"), closing - 1ms)
  expect not may_move(:open, :drawn("a", totals()))
  expect not may_move(:drawing("a"), each(:open, :drawing("b"), :drawn("b", totals())))
  expect not may_move(:drawn("a", totals()), each(:open, :drawing("a"), :drawn("b", totals())))
}

test "a time for review doesn't begin or end early, and isn't undone or begun again" {
  expect may_move(:open, :closed, closing, draws_at: draw_time)
  expect not may_move(:open, :closed, closing - 1ms, draws_at: draw_time)
  expect not may_move(:closed, :open, closing - 1ms, draws_at: draw_time)
  expect not may_move(:drawing("a"), :closed, closing, draws_at: draw_time)

  undrawn: Stage = each(:open, :closed)
  expect may_move(undrawn, :drawing("a"), draw_time, draws_at: draw_time)
  expect not may_move(undrawn, :drawing("a"), draw_time - 1ms, draws_at: draw_time)
}
