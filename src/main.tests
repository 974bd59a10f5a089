// These tests run the real main on a simulated network and clock.
import tasks
import server/scenarios { checkpoint, close, send_sigterm, wait, write_bytes }

with scenarios

fn with_server(scenario: fn()) {
  scenarios.run(main, settings: ["--listen", "127.0.0.1:8090"], scenario)
}

// Sends text on the named connection, which stays open, and returns what arrives before a pause.
fn send(connection: Str, text: Str) -> Text {
  write_bytes(connection, text, 200ms).bytes().utf8_lossy()
}

test "an end has one caller, until that caller unplugs or hangs up" {
  with_server(() => {
    expect send("ann", "plug lathe sender\n") == "ok\n"
    expect send("bob", "plug lathe sender\n") == "error that end is taken\n"
    expect send("ann", "plug mill sender\nunplug\n") == "error unplug first\nok\n"
    expect send("bob", "plug lathe sender\n") == "ok\n"
    close("bob")
    wait(10ms)
    expect send("ann", "plug lathe sender\n") == "ok\n"
  })
}

test "of callers who ask for an end at once, one gets it" {
  with_server(() => {
    replies =
      simulate(only: [], () => tasks.map_index(3, i => send("caller-{i}", "plug lathe machine\n")))
    expect replies.sorted() == ["error that end is taken\n", "error that end is taken\n", "ok\n"]
  })
}

test "a mistake is answered, and a line that isn't a command closes the connection" {
  with_server(() => {
    expect send("ann", "\nunplug\n") == "error plug in first\n"
    expect send("ann", "plug lathe middle\n") == "error an end is sender or machine\n"

    reply = write_bytes("ann", "G0 X1\nunplug\n", 1s)
    expect reply.bytes() == "error unknown command\n"
    expect reply.is_closed()
    expect send("bob", "x".repeat(5000)) == "bye a line may have 4096 bytes at most\n"
  })
}

test "a shutdown doesn't wait for callers" {
  with_server(() => {
    _ = send("ann", "plug lathe sender\n")
    since = checkpoint()
    send_sigterm()
    expect since.exit_codes() == [0]
    expect checkpoint().at - since.at < 1000
    expect send("ann", "") == "bye the relay is shutting down\n"
  })
}
