// These tests hold the broker themselves, so they can see what a connection leaves behind in it.
import server/scenarios { close, wait, write_bytes, write_bytes_until }
import ./broker { Broker }
import ./posts { Content }

with scenarios, Hub = Broker(4)

fn serve() -> u8 {
  _ = listener.serve(
    "127.0.0.1",
    scenarios.port,
    listener.Options { ..options, max_connections: 2 },
    _ => {},
    connection => handle_connection(edit connection),
    send_goodbye,
  )
  0
}

fn is_sent_posts(id: ClientId) -> Bool {
  _ = Hub.take_output(id)
  _ = Hub.publish(Content(["a/x"], ""))
  Hub.has_output(id)
}

// Returns the new subscriber's id.
fn pin(connection: Str) -> ClientId {
  reply = write_bytes(connection, "subscribe a 1\npin a/x\n", 1s)
  expect reply.bytes() == "ok\nattach a/x pinned\nok\n"
  Hub.connect.calls.last()?.result else panic("nobody connected")
}

test "a connection gives up its own places, however it ends" {
  last_words = each("", "publish a/", "hello\n", "x".repeat(5000))
  scenarios.run(serve, () => {
    ann = pin("ann")
    bob = pin("bob")
    _ = write_bytes("ann", last_words, 1s)
    close("ann")
    wait(5s)
    expect not is_sent_posts(ann) and is_sent_posts(bob)
  })
}

test "a subscriber that never reads again gives up its places after a minute" {
  scenarios.run(serve, () => {
    ann = pin("ann")
    for _ in 0..200 { _ = Hub.publish(Content(["a/x"], "x".repeat(1000))) }
    wait(55s)
    expect is_sent_posts(ann)
    wait(15s)
    expect not is_sent_posts(ann)
  })
}

test "a client that finds the server full is told so, and takes nobody's places" {
  scenarios.run(serve, () => {
    ann = pin("ann")
    bob = pin("bob")
    expect write_bytes_until("cy", "subscribe a 1\n", 10s, _ => false).bytes() == "bye full\n"
    expect is_sent_posts(ann) and is_sent_posts(bob)
  })
}
