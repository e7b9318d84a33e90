test "an administrator gets 403 for taking back the rejection of their own application" {
  tx = saved_state.fake_tx("officer", Moment.epoch(), administrator_role)
  check_may_take_back(tx, "second")
  expect check_may_take_back(tx, "officer") fails error.Error { status: 403, .. }
}
