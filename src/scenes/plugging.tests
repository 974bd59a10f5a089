// Taking an end of a cable, keeping it and losing it.
import tasks
import server/scenarios { checkpoint, close, send_sigterm, wait, write_bytes }
import /src/main { listen, plug_both, plugged_alone, send, with_server }

with scenarios

test "an end has one caller, until that caller unplugs or hangs up" {
  with_server(() => {
    expect send("ann", "plug lathe sender 9600 8N1\n") == plugged_alone
    expect send("bob", "plug lathe sender 9600 8N1\n") == "error that end is taken\n"
    expect send("ann", "plug mill sender 9600 8N1\nunplug\n") == "error unplug first\nok\n"
    expect send("bob", "plug lathe sender 9600 8N1\n") == plugged_alone
    close("bob")
    wait(10ms)
    expect send("ann", "plug lathe sender 9600 8N1\n") == plugged_alone
  })
}

test "of callers who ask for an end at once, one gets it" {
  with_server(() => {
    replies = simulate(
      only: [],
      () => tasks.map_index(3, i => send("caller-{i}", "plug lathe machine 9600 8N1\n")),
    )
    expect replies.sorted()
      == ["error that end is taken\n", "error that end is taken\n", plugged_alone]
  })
}

// In Latin-1, these are Fräse and Fröse.
test "two names that aren't UTF-8 are two cables" {
  with_server(() => {
    plug = concat(["plug Fr", [0xE4], "se sender 9600 8N1\n"])
    expect write_bytes("ann", plug, 200ms).bytes() == plugged_alone
    other_plug = concat(["plug Fr", [0xF6], "se machine 9600 8N1\n"])
    expect write_bytes("bob", other_plug, 200ms).bytes() == plugged_alone
    _ = send("ann", "send G0 X1\n")
    expect send("bob", "") == ""
  })
}

test "a caller may stay silent for as long as it's plugged in" {
  with_server(() => {
    plug_both("9600 8N1", "9600 8N1")
    wait(24h)
    _ = send("sender", "send %\n")
    expect send("machine", "") == "data %\n"
  })
}

test "a minute of silence ends a caller that has no cable or is partway through a line" {
  with_server(() => {
    _ = send("ann", "plug lathe sender 9600 8N1\nsend G")
    _ = send("bob", "plug lathe sender 9600 8N1\n")
    expect listen("bob", 2m) == "bye you were silent for too long\n"
    expect send("ann", "") == "bye you were silent for too long\n"
    expect send("cy", "plug lathe sender 9600 8N1\n") == plugged_alone
  })
}

test "a shutdown doesn't wait for callers" {
  with_server(() => {
    _ = send("ann", "plug lathe sender 9600 8N1\n")
    since = checkpoint()
    send_sigterm()
    expect since.exit_codes() == [0]
    expect checkpoint().at - since.at < 1000
    expect send("ann", "") == "bye the relay is shutting down\n"
  })
}
