// These tests run the real main on a simulated network, disk and clock.
import server/scenarios { power_loss, start, write_bytes }

with scenarios

fn with_server(scenario: fn()) {
  scenarios.run(main, settings: ["--listen", "127.0.0.1:8090"], scenario)
}

// Sends a request on the named connection, which stays open. Returns the reply, which is empty if
// there wasn't one.
fn send(connection: Str, request: Str) -> Text {
  write_bytes(connection, "{request}\n", 10s).bytes().utf8_lossy().trim_end()
}

test "a material survives a power failure" {
  with_server(() => {
    expect send("chemist", "SHOW iris") == "ERR missing iris"
    expect send("chemist", "MATERIAL iris") == "OK"

    power_loss()
    start([])
    expect send("later", "SHOW iris") == "OK 0"
  })
}

test "a mistake in a command keeps the connection, but a line that isn't one closes it" {
  with_server(() => {
    expect send("client", "MATERIAL") == "ERR args"
    expect send("client", "MATERIAL Iris") == "ERR bad name"

    reply = write_bytes("client", "HELLO\nMATERIAL iris\n", 1s)
    expect reply.bytes() == "ERR unknown\n" and reply.is_closed()
    expect send("other", "SHOW iris") == "ERR missing iris"
    expect send("other", "MATERIAL {"a".repeat(40_000)}") == "ERR long"
  })
}
