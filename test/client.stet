// Starts the built broker and talks to it, for the scripts here and in slow/.
import exec
import net
import settings
import unix
import server/listener

pub data Client { socket: net.Conn, connection: listener.Connection }

pub fn connect(port: net.Port) -> Client {
  socket = net.connect("127.0.0.1", port)
  Client { connection: listener.wrap_outgoing(socket.id(), 30s), socket }
}

pub fn Client.send(edit self, text: Str) {
  @connection.send(text)
  @connection.flush()
}

pub fn Client.read_line(edit self) -> Text { @connection.read_line(4096).utf8_lossy() }

pub fn Client.expect_line(edit self, expected: Str) {
  line = @read_line()
  if line == expected { return }
  Log.line("expected {expected}, but got {line}")
  panic("wrong line")
}

// `stet test --scripts` sets PROGRAM and PORT. For a script in slow/, set them yourself.
pub fn free_port() -> net.Port { settings.port("PORT") else panic("PORT isn't set") }

// How many clients are let in depends on the memory, so that isn't left to the machine.
pub fn start_broker(port: net.Port, memory: Setting, flags: [Text] = []) -> exec.Child {
  program = Env.get("PROGRAM") else panic("PROGRAM isn't set")
  command = exec.any_program(program, ["--listen", "127.0.0.1:{port}"] + flags)
  :started(server) = exec.start(command, exec.Start {
    output: :pipe,
    error: :inherit,
    settings: [exec.EnvVar { name: "STET_MEMORY", value: memory }],
  }) else panic("the server didn't start")

  if Exec.stream(server, :output)?.next() is none { panic("the server didn't start") }
  server
}

pub fn stop_broker(server: exec.Child) {
  // On Windows, :term is a kill.
  stopped = exec.stop(server, :term, 10s)
  if stopped is not :exited(0) and Process.system() is not :windows {
    panic("the server didn't stop cleanly")
  }
}
