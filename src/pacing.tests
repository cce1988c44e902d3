import tasks

// Time is simulated, so work takes just as long as it sleeps.
fn time_of_reply(work_time: Duration) -> Duration {
  start = Clock.monotonic()
  expect in_steps(() => tasks.sleep(work_time)) is :woke
  Clock.monotonic() - start
}

type Milliseconds = Int where 0 <= it <= 225

test "all quick work takes the same time" (work: Milliseconds) {
  expect time_of_reply(Duration.from_ms(work)) == 225ms
}

test "slower work only tells which step it ended in" {
  (work, reply) = each((226ms, 450ms), (450ms, 450ms), (451ms, 900ms), (20s, 28.8s))
  expect time_of_reply(work) == reply
}

test "a wait that's cut short gives no early answer" {
  expect tasks.limit_waits(100ms, () => in_steps(() => 1)) fails error.Error { status: 503, .. }
}

test "the exact timer waits out all that the work left of the step" (work: Milliseconds) {
  _ = time_of_reply(Duration.from_ms(work))
  expect Timer.sleep.calls.map(call => call.args.time) == [225ms - Duration.from_ms(work)]
}
