// When a caller is told `sent`, and what it can then rely on.
import net
import tasks
import server/scenarios
import /src/escapes
import /src/main {
  Flow, behind_count, damage_lines, data_in, fall_behind, listen, next_line, plug_unread_sender,
  read_for, send, with_server,
}

with scenarios

fn command(caller: net.Conn, line: Str) {
  caller.add("{line}\n")
  expect next_line(caller, "ok") == "ok"
}

test "a sender that unplugs on reading `sent` loses nothing" {
  rest = "N10 G0 X0 Y0\nN20 G1 X50 F200\nN30 M30\n"
  with_server(() => {
    sender = plug_unread_sender("9600 8N1 flow=rts-cts")
    _ = next_line(sender, "ok")
    command(sender, `send %\n`)
    _ = tasks.sleep(5ms)
    command(sender, "send {escapes.escape(rest)}")
    expect next_line(sender, "sent ") == "sent 39"
    sender.add("unplug\n")
    expect read_for(sender, 1s) == "ok\n"

    heard = send("machine", "check sender\n")
    expect data_in(heard) == "%\n{rest}" and damage_lines(heard).is_empty()
    expect heard.ends_with("transfer sender intact 39 39\nok\n")
  })
}

test "a sender that goes line by line can begin again as soon as it reads `sent`" {
  gap = each(0ms, 5ms, 16ms, 17ms, 18ms, 20ms, 30ms)
  with_server(() => {
    sender = plug_unread_sender("9600 8N1 flow=rts-cts")
    _ = next_line(sender, "ok")
    for _ in 0..10 {
      _ = tasks.sleep(gap)
      command(sender, `send N10 G1 X50 F200\n`)
    }

    expect next_line(sender, "sent ") == "sent 160"
    sender.add("begin\n")
    expect next_line(sender, "") == "ok"
  })
}

test "a sender that's far behind in reading gets no old `sent` after its last ok" {
  with_server(() => {
    sender = plug_unread_sender("9600 8N1")
    fall_behind(sender)
    sender.add("send AB\n")
    expect data_in(listen("machine", 200ms)) == "AB"
    sender.add("send {"X".repeat(2000)}\n")
    expect data_in(listen("machine", 50ms)).starts_with("X")

    heard = read_for(sender, 5s).lines().filter(line => line == "ok" or line.starts_with("sent "))
    expect heard.last_items(2) == ["ok", "sent 2002"]
  })
}

// The gaps are near to how long a few characters take, and how often a cable is run.
type Gap = Int where 0 <= it <= 30
type ShortSize = Int where 0 <= it <= 8
type Sending = text(ShortSize) | refused | check

test "each `sent` counts every send that was answered before it, and one follows the last" (
  flow: Flow,
  is_behind: Bool,
  steps: [(Gap, Sending); 30],
) {
  with_server(() => {
    sender = plug_unread_sender("9600 7E1 flow={flow.label}")
    _ = next_line(sender, "ok")
    if is_behind { fall_behind(sender) }

    // How many characters each `ok` stands for.
    var sizes = List.filled(if is_behind { behind_count } else { 0 }, 0)
    for (gap, step) in steps {
      _ = tasks.sleep(gap * 1ms)
      match step {
        :text(size) => {
          sender.add("send {"X".repeat(size)}\n")
          sizes.push(size)
        }
        :refused => sender.add("send Ø\n")
        :check => {
          sender.add("check machine\n")
          sizes.push(0)
        }
      }
    }

    var ok_count = 0, queued = 0, last_sent = 0
    for line in read_for(sender, 5s).lines() {
      if line == "ok" {
        queued += sizes[ok_count]
        ok_count += 1
      } else if line.starts_with("sent ") {
        expect line == "sent {queued}"
        last_sent = queued
      }
    }

    expect ok_count == sizes.size and last_sent == queued
  })
}
