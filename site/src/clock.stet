// The time, to the minute, so that a board that's left open overnight stays right.
pub var now = Clock.now()

task keep_time {
  loop {
    await sleep(1m)
    @now = Clock.now()
  }
}
