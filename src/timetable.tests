const started = MonotonicTime.distant_past()

test "a tick begins at its start and no sooner, however long the broker has run" (
  period: Period,
  ticks: u32,
) {
  timetable = Timetable { started, period }
  tick = Int(ticks) % 10_000_000 + 1
  expect timetable.ticks_at(timetable.start_of(tick)) == tick
  expect timetable.ticks_at(timetable.start_of(tick) - 1us) == tick - 1
  expect timetable.start_of(tick / 12 * 12) == started + period * (tick / 12)
}

fn next_tick(began: Duration, ended: Duration) -> Duration {
  Timetable { started, period: 12s }.next_tick(started + began, started + ended) - started
}

test "late ticks are skipped, and slow ones leave two thirds of the time to clients" {
  expect next_tick(began: 3s, ended: 3.1s) == 4s
  expect next_tick(began: 90.5s, ended: 90.6s) == 91s
  expect next_tick(began: 3s, ended: 5s) == 9s
}

test "a pause during a tick puts the next one off by five periods at most" {
  expect next_tick(began: 3s, ended: 1h) == 1h + 60s
}
