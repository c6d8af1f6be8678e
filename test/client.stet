// Starts the built broker and talks to it, for the scripts here and in slow/.
import exec
import net
import settings
import tasks
import unix
import server/listener

pub data Client { socket: net.Conn, connection: listener.Connection }

pub fn connect(port: net.Port) -> Client {
  socket = net.connect("127.0.0.1", port)
  Client { connection: listener.wrap_outgoing(socket.id(), 30s), socket }
}

pub fn Client.send(edit self, text: Str) {
  @connection.send(text)
  @connection.flush()
}

pub fn Client.read_line(edit self) -> Text { @connection.read_line(4096).utf8_lossy() }

pub fn Client.expect_line(edit self, expected: Str) {
  line = @read_line()
  if line == expected { return }
  Log.line("expected {expected}, but got {line}")
  panic("wrong line")
}

// `stet test --scripts` sets PROGRAM and PORT. For a script in slow/, set them yourself.
pub fn given_port() -> net.Port { settings.port("PORT") else panic("PORT isn't set") }

// How many clients are let in depends on the memory, so that isn't left to the machine.
pub fn start_broker(port: net.Port, memory: Setting, flags: [Text] = []) -> exec.Child {
  program = Env.get("PROGRAM") else panic("PROGRAM isn't set")
  command = exec.any_program(program, ["--listen", "127.0.0.1:{port}"] + flags)
  :started(server) = exec.start(command, exec.Start {
    output: :pipe,
    error: :inherit,
    settings: [exec.EnvVar { name: "STET_MEMORY", value: memory }],
  }) else panic("the server didn't start")

  if Exec.stream(server, :output)?.next() is none { panic("the server didn't start") }
  server
}

pub fn stop_broker(server: exec.Child) {
  // On Windows, :term is a kill.
  stopped = exec.stop(server, :term, 10s)
  if stopped is not :exited(0) and Process.system() is not :windows {
    panic("the server didn't stop cleanly")
  }
}

// Returns a client that has subscribed to one place, and pinned the tag in it.
pub fn pin(port: net.Port, tag: Str, name: Str? = none) -> Client {
  var subscriber = connect(port)
  subscribe = "subscribe {tag.cut('/').0} 1 {name else ""}".trim()
  subscriber.send("{subscribe}\npin {tag}\n")
  for line in ["ok", "attach {tag} pinned", "ok"] { subscriber.expect_line(line) }
  subscriber
}

// A publisher that counts the posts that are accepted. The broker mustn't have another.
pub data Feed { client: Client, last_id: Int = 0 }

// Returns whether each post was accepted. Any other has to be refused as `full`.
pub fn Feed.publish(edit self, contents: [Text]) -> List<Bool> {
  @client.send(contents.map(content => "publish {content}\n").join(""))
  List.filled_by(contents.size, _ => {
    reply = @client.read_line()
    is_accepted = reply != "error full"
    @last_id += Int(is_accepted)
    if is_accepted and reply != "ok {@last_id}" { panic("wrong reply to a post") }
    is_accepted
  })
}

// The same for posts that all have to be accepted. Returns the ids that they were given.
pub fn Feed.publish_all(edit self, contents: [Text]) -> List<Int> {
  first_id = @last_id + 1
  if @publish(contents).has(false) { panic("a post was refused") }
  List.filled_by(contents.size, at => first_id + at)
}

// Sends a broker's first posts in one write, and reads the replies meanwhile.
pub fn publish_one_batch(port: net.Port, content: Str, count: Int) {
  var feed = connect(port)
  socket = feed.socket.id()
  _ = tasks.all(
    () => for id in 1..=count { feed.expect_line("ok {id}") },
    () => Net.write(socket, "publish {content}\n".repeat(count)),
  )
}

pub fn sleep_until(time: MonotonicTime) { _ = tasks.sleep(max(time - Clock.monotonic(), 0s)) }

// Sends a batch every 10 ms whatever the replies do, and returns when each reply came.
pub fn publish_steadily(
  port: net.Port,
  from: MonotonicTime,
  batches: [Text],
) -> List<MonotonicTime> {
  var feed = connect(port)
  socket = feed.socket.id()
  (replies, _) = tasks.all(
    () => List.filled_by(batches.sum(batch => batch.count("\n")), _ => {
      if not feed.read_line().starts_with("ok ") { panic("a post was refused") }
      Clock.monotonic()
    }),
    () => for at, batch in batches {
      sleep_until(from + 10ms * at)
      if Net.write(socket, batch) is not :sent { panic("a feed was cut off") }
    },
  )
  replies
}
