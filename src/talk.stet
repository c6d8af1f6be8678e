// Handles one connection: it runs the client's commands, and writes to its socket.
import net
import server/listener
import ./broker { Hub }
import ./protocol { Command }

pub const options: listener.Options = listener.Options {
  shutdown_timeout: 4s,
  files_per_connection: 0,
}

pub fn handle_connection(edit connection: listener.Connection) {
  loop {
    connection.mark_idle()
    line = connection.read_line(protocol.max_line_size)
    command = protocol.parse_command(line) catch mistake {
      // The client may be speaking some other protocol, so nothing more of it is run.
      if mistake is :not_a_command { return connection.send("bye {mistake.code}\n") }
      connection.send("error {mistake.code}\n")
      continue
    }

    connection.send("{run_command(command)}\n")
  }
}

fn run_command(take command: Command) -> Text {
  match take command {
    :publish(content) => "ok {Hub.publish(content)}"
    :count(tag) => "ok {protocol.format_counts(Hub.counts(tag))}"
  }
}

pub fn send_goodbye(socket: net.Conn, reason: listener.EndReason) {
  code = match reason {
    :full => "full"
    :draining => "shutting-down"
    :idle => "idle"
    :too_long => "line-too-long"
    :stopped(_) | :closed | :aborted => return
  }

  _ = Net.write(socket, "bye {code}\n")
}
