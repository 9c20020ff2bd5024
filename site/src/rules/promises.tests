import ./city { Change }

test "a promise is kept after any kind of change" (change: Change, id: TinId) {
  var clockwork = Clockwork()
  clockwork.run(60)
  clockwork.apply(change)
  expect is_promise_kept(clockwork, id)
}
