// Subscribers write their posts in rounds. If each wrote as soon as it had one, a feed would get a
// turn only after all of them, and would publish one post for every few hundred writes.
import tasks

const round_wanted = tasks.Notify.new()
const round_begun = tasks.Notify.new()

// After a round, feeds get as long as it took, within these limits.
const shortest_rest = 50us
const longest_rest = 20ms

// Returns when the next round begins, which is at once on a quiet broker, or when `hurry` is woken.
pub fn wait_for_round(hurry: tasks.Notify) {
  round_wanted.wake_all()
  _ = tasks.cancel_on_wake(hurry, () => round_begun.wait())
}

pub fn run() {
  loop {
    end = round_wanted.watch(watch => {
      run_round()
      watch.wait()
    })

    if end is not :woke { return }
  }
}

fn run_round() {
  began = Clock.monotonic()
  round_begun.wake_all()
  _ = tasks.sleep(0s)  // The subscribers write now.
  _ = tasks.sleep((Clock.monotonic() - began).clamp(shortest_rest, longest_rest))
}
