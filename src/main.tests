// These tests run the real main on a simulated network, disk and clock.
import server/scenarios { write_bytes }

with scenarios

fn with_server(scenario: fn()) {
  scenarios.run(main, settings: ["--listen", "127.0.0.1:8090"], scenario)
}

// Sends a line on the named connection, which stays open, and returns what arrives in reply.
fn send(connection: Str, line: Str) -> Text {
  write_bytes(connection, "{line}\n", 200ms).bytes().utf8_lossy()
}

test "a changeover that nobody has joined is idle" {
  with_server(() => {
    expect send("operator", "STATUS press-1/order-1") == "OK 1\npress-1/order-1 idle\n"
  })
}

test "a line that isn't a request closes the connection, and the lines after it aren't run" {
  with_server(() => {
    line = each("HELLO", "", "STATUS a=b", "STATUS {"n".repeat(129)}", "x".repeat(257))
    reply = write_bytes("stranger", "{line}\nSTATUS a\n", 1s)
    expect reply.bytes() == "BYE bad_line\n"
    expect reply.is_closed()
  })
}
