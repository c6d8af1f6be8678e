// Serves one connection from its start to its end. The order of its replies is in session.stet.
import net
import tasks
import server/listener
import ./broker { Hub }
import ./commands
import ./outbox { Goodbye }
import ./protocol { Mistake }
import ./rounds
import ./session { Session }
import ./subscriber { ClientId }

pub const options: listener.Options = listener.Options {
  shutdown_timeout: 4s,
  files_per_connection: 0,

  // This only decides how many clients are let in, so it's what one that keeps up may need. To
  // allow for two full queues each would turn most of them away.
  memory_per_connection: 2 << 20,
}

// How long a subscriber that was dropped or replaced has to read what its socket still holds.
const goodbye_time = 5m

// However the connection ends, its places are given up, unless they have a name.
unique type Client { id: ClientId } cleanup Hub.disconnect(id)

pub fn handle_connection(edit connection: listener.Connection) {
  // A connection tells the broker when it ends, and only ever acts under its own id.
  claim after Hub.connect() returned id { Hub.disconnect(id) called }
  claim if succeeds or fails { Hub.disconnect.calls.size == 1 }
  claim before Hub.request(id, _) {
    any Hub.connect() returned own { id == own }
  }

  claim before commands.dispatch(id, _) {
    any Hub.connect() returned own { id == own }
  }

  claim before Hub.take_output(id) {
    any Hub.connect() returned own { id == own }
  }

  // Once a post has been dropped for it, or it has been replaced, the connection ends.
  claim before Hub.take_output(_) {
    every Hub.take_output(_) returned batch { batch.goodbye is none }
  }

  // Only then is it told so, and with the broker's reason.
  claim before say_bye_and_linger(_, goodbye) {
    last Hub.take_output(_) returned batch and batch.goodbye == goodbye
  }

  // None of its commands is run once the broker has said that it was dropped or replaced.
  claim before commands.dispatch(id, _) { last Hub.is_dropped(id) returned false }

  // It changes the broker only by its client's commands, and never ticks.
  claim never uses Hub.publish except [commands.dispatch]
  claim never uses Hub.request except [commands.dispatch]
  claim never uses Hub.subscribe_as except [commands.dispatch]
  claim never uses Hub.resume except [commands.dispatch]
  claim never uses Hub.forget except [commands.dispatch]
  claim never uses Hub.set_time except [commands.dispatch]
  claim Hub.tick never called
  claim Hub.expire never called
  claim before commands.dispatch(_, command) {
    last protocol.parse_command(_) returned parsed and command == parsed
  }

  if serve_client(edit connection) is some(goodbye) { say_bye_and_linger(edit connection, goodbye) }
}

// Returns a goodbye if the connection lost its subscription.
fn serve_client(edit connection: listener.Connection) -> Goodbye? {
  client = Client { id: Hub.connect() }
  connection.read_timeout = options.idle_timeout
  var session = Session(client.id)
  loop {
    batch = Hub.take_output(client.id)
    session.send_batch(edit connection, batch.messages)
    if batch.goodbye is not none { return batch.goodbye }

    // If it was dropped during that write, nothing that it has sent may end the connection first.
    if Hub.is_dropped(client.id) { continue }

    // The client may be speaking some other protocol, so nothing more of it is run.
    if session.has_read_non_command() {
      connection.send("bye {Mistake.not_a_command.code}\n")
      return none
    }

    if session.owes_reply() { continue }

    connection.mark_idle()
    line = connection.read_line_or(
      protocol.max_line_size,
      subscriber.output_signal(client.id),
      () => Hub.has_output(client.id),
    ) else {
      if Hub.can_wait_for_round(client.id) {
        rounds.wait_for_round(hurry: subscriber.output_signal(client.id))
      }

      continue
    }

    session.accept_line(edit connection, line)
  }
}

// Input to a closed socket resets it, and what the client hadn't read yet is lost. The listener
// only waits a few seconds before it closes one, so this discards input until the client hangs up.
fn say_bye_and_linger(edit connection: listener.Connection, goodbye: Goodbye) {
  connection.send("bye {goodbye.code}\n")
  connection.flush()
  Net.shutdown(connection.socket)

  tasks.limit_waits(goodbye_time, () => {
    while not listener.is_draining() {
      connection.mark_idle()
      _ = connection.read_some(1 << 16) catch _ { break }
    }
  })

  // There's nothing more to say or to wait for, even in a shutdown.
  fail listener.EndReason.closed
}

// The listener calls this when it ends a connection for a reason of its own.
pub fn report_end_reason(socket: net.Conn, reason: listener.EndReason) {
  code = match reason {
    :full => "full"
    :draining => "shutting-down"
    :idle => "idle"
    :too_long => "line-too-long"
    :stopped(_) | :closed | :aborted => return
  }

  _ = Net.write(socket, "bye {code}\n")
}
