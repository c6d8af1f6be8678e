// Runs a client's lines one at a time, and puts each reply in its place among the client's
// messages. That's after all that was pushed by the end of the command, including its own notices,
// and before whatever is pushed later.
//
// No line is run while a reply is owed. At any other time one may be, even partway through a write.
// Its reply is then owed until the next batch.
import net
import tasks
import server/listener { Connection }
import ./broker { Hub }
import ./commands { Reply }
import ./journal { CatchUp }
import ./outbox { Message, notice, write_size }
import ./protocol
import ./subscriber { ClientId }
import ./talk

// How long a write may wait for a subscriber before we look for a command of its own.
const listening_interval = 250ms

// `queued_before` is how many messages of the next batch go before the reply.
data Owed { reply: Reply, queued_before: Size }

pub type Session { pub readonly id: ClientId, owed: Owed? = none }
  claim every method { @id == old @id }

pub fn Session.new(id: ClientId) -> Session { Session { id } }

pub fn Session.owes_reply(self) -> Bool { @owed is not none }

pub fn Session.has_read_non_command(self) -> Bool { @owed?.reply is some(:not_a_command) }

// A connection that has lost its subscription, before the command or by its notices, is owed
// nothing.
pub fn Session.accept_line(edit self, edit connection: Connection, line: [u8]) {
  if Hub.is_dropped(@id) { return }
  reply = @parse_and_dispatch(edit connection, line)
  if Hub.is_dropped(@id) { return }
  @owed = Owed { reply, queued_before: Hub.queued_count(@id) }
}

fn Session.parse_and_dispatch(self, edit connection: Connection, line: [u8]) -> Reply {
  command = protocol.parse_command(line) catch mistake {
    return if mistake is :not_a_command { :not_a_command } else { :line("error {mistake.code}") }
  }

  is_subscribing = command is :request(:subscribe(_, _)) | :subscribe_as(_, _, _) | :resume(_, _)
  reply = commands.dispatch(@id, command) catch refusal { return :line("error {refusal.code}") }

  // A subscriber may only listen from now on. TCP keepalive drops a dead one.
  if is_subscribing { connection.idle_timeout = forever }
  reply
}

// Sends the messages, with the reply that's owed in its place. Another may be owed afterward.
pub fn Session.send_batch(edit self, edit connection: Connection, messages: [Message]) {
  match @owed {
    // A line is owed until it has been sent, so that the next command waits for it.
    some(Owed { reply: :line(text), queued_before }) => {
      earlier = messages.first_items(queued_before)
      @send_messages(edit connection, earlier, ending: "{text}\n")
      @owed = none
      @send_messages(edit connection, messages[earlier.size..])
    }

    // A catch-up can be too long for the next command to wait for, so it's only owed until it
    // begins. No message goes before it, since a resume starts with an empty queue.
    some(Owed { reply: :catch_up(owed_catch_up), .. }) => {
      catch_up = copy owed_catch_up
      @owed = none
      @send_catch_up(edit connection, catch_up.value)
      @send_messages(edit connection, messages)
    }

    // The reply to a line that isn't a command is a `bye`. It stays owed, so nothing more is run.
    some(Owed { reply: :not_a_command, .. }) | none => @send_messages(edit connection, messages)
  }
}

fn Session.send_catch_up(edit self, edit connection: Connection, catch_up: CatchUp) {
  if catch_up.has_gap { connection.send("gap\n") }
  @send_messages(edit connection, catch_up.topics.map(topic => notice(:attached(topic))))
  @send_messages(edit connection, catch_up.messages, ending: "ok\n")
}

// Once the connection is replaced, it isn't sent the rest, or the ending.
fn Session.send_messages(
  edit self,
  edit connection: Connection,
  messages: [Message],
  ending: Str = "",
) {
  var output = ""
  for message in messages {
    if output.is_empty() and Hub.is_replaced(@id) { return }
    output.add("{protocol.format_message(message)}\n")
    if output.size >= write_size {
      @write_and_accept_next_line(edit connection, replace(edit output, ""))
    }
  }

  output.add(ending)
  if output.is_empty() or Hub.is_replaced(@id) { return }
  @write_and_accept_next_line(edit connection, output)
}

// `connection.send` runs no command until the client has read enough, which may be never. So it's
// only used while the next command has to wait anyway.
fn Session.write_and_accept_next_line(edit self, edit connection: Connection, bytes: [u8]) {
  if @owes_reply() { return connection.send(bytes) }

  connection.flush()
  socket = connection.socket
  var rest = bytes, last_progress = Clock.monotonic()
  while not rest.is_empty() {
    (outcome, size) =
      tasks.limit_waits(listening_interval, () => net.write_counted(socket, rest, forever))
    rest = rest[size..]
    if size > 0 { last_progress = Clock.monotonic() }
    is_stalled = Clock.monotonic() - last_progress >= talk.options.write_timeout
    if outcome is :closed | :malformed or is_stalled or tasks.is_canceled() {
      fail listener.EndReason.aborted
    }

    if not @owes_reply() and @read_line_if_arrived(edit connection) is some(line) {
      @accept_line(edit connection, line)
    }
  }
}

// Whatever would end the connection, such as a line that's too long, is left until the write is
// over.
fn Session.read_line_if_arrived(self, edit connection: Connection) -> List<u8>? {
  _ = connection.wait_for(subscriber.output_signal(@id), 0s, () => false) catch _ { return none }
  if not connection.buffered().has('\n') { return none }
  connection.read_line(protocol.max_line_size) catch _ { none }
}
