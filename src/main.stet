// A broker whose subscribers follow whichever tags are suddenly busy. README.md has the protocol.
import cli
import net
import tasks
import server/listener
import ./activity { Counters, twelfths_per_period }
import ./broker { Broker, Hub, Keep, NameLimit }
import ./outbox { QueueLimit }
import ./rounds
import ./talk
import ./timetable { Period, Timetable }

// The broker is edited in place, so a panic there would drop every client.
must only panic explicitly

data Options is cli.Cli {
  listen: net.Address,        // where clients connect
  period: Period = 1m,        // the last 5 periods are compared with the 55 before them
  counters: Counters = 4096,  // how many different tags one period can count exactly
  queue: QueueLimit = 8,      // how many MB a subscriber may fall behind before it's dropped
  names: NameLimit = 100,     // how many named subscriptions may exist
  keep: Keep = 72h,           // how long a named subscription may be away before it ends
}

fn keep_ticking(timetable: Timetable) {
  claim before Hub.set_time(time) { last Clock.monotonic() returned now and time == now }

  var due = timetable.start_of(1)
  while tasks.sleep(max(due - Clock.monotonic(), 0s)) is :woke {
    began = Clock.monotonic()
    Hub.set_time(began)
    Hub.tick()
    due = timetable.next_tick(began, ended: Clock.monotonic())
  }
}

// It takes one check to find a subscription away, and another to find that its time is up. With two
// to a twelfth, it ends within a sixth of a period of `--keep` even if they run a little late.
fn expire_names(period: Period) {
  while tasks.sleep(period / twelfths_per_period / 2) is :woke { Hub.expire(Clock.monotonic()) }
}

// The exit code is 2 for a bad option, and 1 for any other failure.
fn main() {
  claim before Broker.new(timetable, counters, queue, names, keep) {
    any cli.read<Options>(_, _, _, _, _) returned options {
      timetable.period == options.period
        and counters == options.counters
        and queue == options.queue
        and names == options.names
        and keep == options.keep
    }
  }

  Options { listen: address, period, counters, queue, names, keep } = cli.read<Options>("rising")
  timetable = Timetable { started: Clock.monotonic(), period }
  with Hub = Broker(timetable, counters, queue, names, keep) {
    has_listened = listener.serve(
      address.host,
      address.port,
      talk.options,
      port => Console.line("listening on {address.line_with_port(port)}"),
      connection => talk.handle_connection(edit connection),
      talk.report_end_reason,
      background: () => {
        _ = tasks.all(() => keep_ticking(timetable), () => expire_names(period), rounds.run)
      },
    )
    if not has_listened { tasks.quit(1) }
  }
}
