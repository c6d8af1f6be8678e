// Handles one connection: it runs the client's commands, and writes to its socket.
import net
import tasks
import server/listener
import ./broker { Hub }
import ./commands { Reply }
import ./journal { CatchUp }
import ./outbox { Batch, Goodbye, Message, notice }
import ./protocol { Mistake }
import ./rounds
import ./subscriber { ClientId }

pub const options: listener.Options = listener.Options {
  shutdown_timeout: 4s,
  files_per_connection: 0,

  // This only decides how many clients are let in, so it's what one that keeps up may need. To
  // allow for two full queues each would turn most of them away.
  memory_per_connection: 2 << 20,
}

// Subscribers share their posts but not their lines, so a long queue is printed a piece at a time.
const write_size = 64 << 10

// How long a write may wait for a subscriber before we look for a command of its own.
const listening_interval = 250ms

// How long a subscriber that was dropped or replaced has to read what its socket still holds.
const goodbye_time = 5m

// However the connection ends, its places are given up, unless they have a name.
unique type Client { id: ClientId } cleanup Hub.disconnect(id)

pub fn handle_connection(edit connection: listener.Connection) {
  // A connection tells the broker when it ends, and only ever acts under its own id.
  claim after Hub.connect() returned id { Hub.disconnect(id) called }
  claim if succeeds or fails { Hub.disconnect.calls.size == 1 }
  claim before Hub.request(id, _) {
    any Hub.connect() returned own { id == own }
  }

  claim before commands.dispatch(id, _) {
    any Hub.connect() returned own { id == own }
  }

  claim before Hub.take_output(id) {
    any Hub.connect() returned own { id == own }
  }

  // Once a post has been dropped for it, or it has been replaced, the connection ends.
  claim before Hub.take_output(_) {
    every Hub.take_output(_) returned batch { batch.goodbye is none }
  }

  // Only then is it told so, and with the broker's reason.
  claim before say_bye_and_linger(_, goodbye) {
    last Hub.take_output(_) returned batch and batch.goodbye == goodbye
  }

  // None of its commands is run once the broker has said that it was dropped or replaced.
  claim before commands.dispatch(id, _) { last Hub.is_dropped(id) returned false }

  // It changes the broker only by its client's commands, and never ticks.
  claim never uses Hub.publish except [commands.dispatch]
  claim never uses Hub.request except [commands.dispatch]
  claim never uses Hub.subscribe_as except [commands.dispatch]
  claim never uses Hub.resume except [commands.dispatch]
  claim never uses Hub.forget except [commands.dispatch]
  claim never uses Hub.set_time except [commands.dispatch]
  claim Hub.tick never called
  claim Hub.expire never called
  claim before commands.dispatch(_, command) {
    last protocol.parse_command(_) returned parsed and command == parsed
  }

  if serve_client(edit connection) is some(goodbye) { say_bye_and_linger(edit connection, goodbye) }
}

// A reply comes after all that was pushed before it, including its command's own notices. No other
// command is run until it has been sent.
data Owed { reply: Reply, queued_before: Size }

// Returns a goodbye if the connection lost its subscription.
fn serve_client(edit connection: listener.Connection) -> Goodbye? {
  client = Client { id: Hub.connect() }
  connection.read_timeout = options.idle_timeout
  var owed: Owed? = none
  loop {
    batch = Hub.take_output(client.id)
    send_batch(edit connection, client.id, batch.messages, edit owed)
    if batch.goodbye is not none { return batch.goodbye }

    // If it was dropped during that write, nothing that it has sent may end the connection first.
    if Hub.is_dropped(client.id) { continue }

    // The client may be speaking some other protocol, so nothing more of it is run.
    if owed?.reply is some(:not_a_command) {
      connection.send("bye {Mistake.not_a_command.code}\n")
      return none
    }

    if owed is not none { continue }

    connection.mark_idle()
    line = connection.read_line_or(
      protocol.max_line_size,
      subscriber.output_signal(client.id),
      () => Hub.has_output(client.id),
    ) else {
      if Hub.can_wait_for_round(client.id) {
        rounds.wait_for_round(hurry: subscriber.output_signal(client.id))
      }

      continue
    }

    owed = answer(edit connection, client.id, line)
  }
}

// Returns none if the connection has lost its subscription, before the command or by its notices.
fn answer(edit connection: listener.Connection, id: ClientId, line: [u8]) -> Owed? {
  if Hub.is_dropped(id) { return none }
  reply = run_line(edit connection, id, line)
  if Hub.is_dropped(id) { return none }
  Owed { reply, queued_before: Hub.queued_count(id) }
}

fn run_line(edit connection: listener.Connection, id: ClientId, line: [u8]) -> Reply {
  command = protocol.parse_command(line) catch mistake {
    return if mistake is :not_a_command { :not_a_command } else { :line("error {mistake.code}") }
  }

  is_subscribing = command is :request(:subscribe(_, _)) | :subscribe_as(_, _, _) | :resume(_, _)
  reply = commands.dispatch(id, command) catch refusal { return :line("error {refusal.code}") }

  // A subscriber may only listen from now on. TCP keepalive drops a dead one.
  if is_subscribing { connection.idle_timeout = forever }
  reply
}

// Sends the messages, with the reply that's owed in its place. Another may be owed afterward.
fn send_batch(
  edit connection: listener.Connection,
  id: ClientId,
  messages: [Message],
  edit owed: Owed?,
) {
  earlier = messages.first_items(owed?.queued_before else 0)
  match owed?.reply {
    some(:line(text)) => {
      send_messages(edit connection, id, earlier, "{text}\n", edit owed)
      owed = none
    }
    some(:catch_up(catch_up)) => {
      owed = none
      send_catch_up(edit connection, id, catch_up.value, edit owed)
    }
    some(:not_a_command) => send_messages(edit connection, id, earlier, "", edit owed)
    none => {}
  }

  send_messages(edit connection, id, messages[earlier.size..], "", edit owed)
}

fn send_catch_up(
  edit connection: listener.Connection,
  id: ClientId,
  catch_up: CatchUp,
  edit owed: Owed?,
) {
  if catch_up.has_gap { connection.send("gap\n") }
  attachments = catch_up.topics.map(topic => notice(:attached(topic)))
  send_messages(edit connection, id, attachments, "", edit owed)
  send_messages(edit connection, id, catch_up.messages, "ok\n", edit owed)
}

// Once the connection is replaced, it isn't sent the rest, or the ending.
fn send_messages(
  edit connection: listener.Connection,
  id: ClientId,
  messages: [Message],
  ending: Str,
  edit owed: Owed?,
) {
  var output = ""
  for message in messages {
    if output.is_empty() and Hub.is_replaced(id) { return }
    output.add("{protocol.format_message(message)}\n")
    if output.size >= write_size {
      write(edit connection, id, replace(edit output, ""), edit owed)
    }
  }

  output.add(ending)
  if output.is_empty() or Hub.is_replaced(id) { return }
  write(edit connection, id, output, edit owed)
}

// `connection.send` would run no command until the client had read enough, which may be never.
fn write(edit connection: listener.Connection, id: ClientId, bytes: [u8], edit owed: Owed?) {
  if owed is not none { return connection.send(bytes) }

  connection.flush()
  socket = connection.socket
  var rest = bytes, last_progress = Clock.monotonic()
  while not rest.is_empty() {
    (outcome, size) =
      tasks.limit_waits(listening_interval, () => net.write_counted(socket, rest, forever))
    rest = rest[size..]
    if size > 0 { last_progress = Clock.monotonic() }
    is_stalled = Clock.monotonic() - last_progress >= options.write_timeout
    if outcome is :closed | :malformed or is_stalled or tasks.is_canceled() {
      fail listener.EndReason.aborted
    }

    if owed is none and arrived_line(edit connection, id) is some(line) {
      owed = answer(edit connection, id, line)
    }
  }
}

// Whatever would end the connection, such as a line that's too long, is left until the write is
// over.
fn arrived_line(edit connection: listener.Connection, id: ClientId) -> List<u8>? {
  _ = connection.wait_for(subscriber.output_signal(id), 0s, () => false) catch _ { return none }
  if not connection.buffered().has('\n') { return none }
  connection.read_line(protocol.max_line_size) catch _ { none }
}

// Input to a closed socket resets it, and what the client hadn't read yet is lost. The listener
// only waits a few seconds before it closes one, so this discards input until the client hangs up.
fn say_bye_and_linger(edit connection: listener.Connection, goodbye: Goodbye) {
  connection.send("bye {goodbye.code}\n")
  connection.flush()
  Net.shutdown(connection.socket)

  tasks.limit_waits(goodbye_time, () => {
    while not listener.is_draining() {
      connection.mark_idle()
      _ = connection.read_some(1 << 16) catch _ { break }
    }
  })

  // There's nothing more to say or to wait for, even in a shutdown.
  fail listener.EndReason.closed
}

// The listener calls this when it ends a connection for a reason of its own.
pub fn report_end_reason(socket: net.Conn, reason: listener.EndReason) {
  code = match reason {
    :full => "full"
    :draining => "shutting-down"
    :idle => "idle"
    :too_long => "line-too-long"
    :stopped(_) | :closed | :aborted => return
  }

  _ = Net.write(socket, "bye {code}\n")
}
