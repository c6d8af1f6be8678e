import ./broker { Broker }
import ./helpers { lines, publish }

const started = MonotonicTime.distant_past()

test "a twelfth begins at its start and no sooner, however long the broker has run" (
  period: Period,
  twelfths: u32,
) {
  timetable = Timetable { started, period }
  twelfth = Int(twelfths) % 10_000_000 + 1
  expect timetable.twelfths_at(timetable.start_of(twelfth)) == twelfth
  expect timetable.twelfths_at(timetable.start_of(twelfth) - 1us) == twelfth - 1
  expect timetable.start_of(twelfth / 12 * 12) == started + period * (twelfth / 12)
}

fn next_tick(began: Duration, ended: Duration) -> Duration {
  Timetable { started, period: 12s }.next_tick(started + began, started + ended) - started
}

test "late ticks are skipped, and slow ones leave two thirds of the time to clients" {
  expect next_tick(began: 3s, ended: 3.1s) == 4s
  expect next_tick(began: 90.5s, ended: 90.6s) == 91s
  expect next_tick(began: 3s, ended: 5s) == 9s
}

test "a pause during a tick puts the next one off by ten periods at most" {
  expect next_tick(began: 3s, ended: 1h) == 1h + 120s
}

type Tenths = Int where 0 <= it <= 150

// A post is sent every tenth of a period. Those that a tick holds up are read four at a time.
test "however long its ticks take, the posts that they hold up don't make a steady tag rise" (
  tick_times: [Tenths; 8],
) {
  timetable = Timetable { started, period: 10s }
  var hub = Broker(timetable, 4, queue: 1), second = 0, posts = 0
  hub.request(1, :subscribe("a", 1))
  var due = started + 100s
  for tick_time in tick_times {
    while started + 1s * second < due {
      hub.set_time(started + 1s * second)
      count = min(second + 1 - posts, 4)
      publish(edit hub, 10 * count, ["a/steady"])
      posts += count
      second += 1
    }

    began = started + 1s * second
    hub.set_time(began)
    hub.tick()
    expect lines(edit hub, 1) == []
    second += tick_time
    due = timetable.next_tick(began, ended: started + 1s * second)
  }
}
