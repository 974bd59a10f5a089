fn Backlog.read_all(edit self) -> Text {
  var written = List<u8>()
  while not @is_empty() {
    written.extend(@bytes)
    @remove(@bytes.size)
  }

  written.utf8_lossy()
}

// There are only two answers, so that they often repeat.
type Step = reply(answer: Bool?, count: u8) | unplug(notice_count: u8) | read(u8)

test "replies are written in order, whenever their caller reads" (steps: List<Step>) {
  var backlog = Backlog(), expected = "x".repeat(max_size), written = ""
  backlog.add(expected)
  for step in steps {
    match step {
      :reply(choice, count) => for _ in 0..count {
        answer = choice.map(which => "{which}\n") else ""
        backlog.push(if choice is none { :ok } else { :answer(answer) })
        expected.add("{answer}ok\n")
      }
      :unplug(count) => {
        backlog.push(:last_notices("notice\n".repeat(count)))
        expected.add("{"notice\n".repeat(count)}ok\n")
      }
      :read(count) => {
        part = backlog.bytes.first_items(count).utf8_lossy()
        written.add(part)
        backlog.remove(part.size)
      }
    }
  }

  expect written + backlog.read_all() == expected
}

test "a caller that never reads keeps every ok, and its newest answers" {
  var backlog = Backlog()
  backlog.add("\n".repeat(max_size))
  answers = List.filled_by(3000, n => "{n}\n".pad_start(1024))
  for answer in answers {
    backlog.push(:answer(answer))
    backlog.push(:ok)
  }

  expect backlog.read_all()
    == "\n".repeat(max_size)
      + "ok\n".repeat(2 * (3000 - 1024))
      + answers.last_items(1024).map(answer => "{answer}ok\nok\n").join("")
}

test "what a caller is told as it unplugs keeps its place, while the answers around it are cut" {
  var backlog = Backlog()
  backlog.add("\n".repeat(max_size))
  var expected = "\n".repeat(max_size)
  for n in 0..3000 {
    answer = "{n}\n".pad_start(1024)
    backlog.push(:answer(answer))
    backlog.push(:last_notices("sent {n}\n"))
    if n >= 3000 - 1024 { expected.add(answer) }
    expected.add("ok\nsent {n}\nok\n")
  }

  expect backlog.read_all() == expected
  expect backlog.last_notices_size == 0
}

test "an answer that repeats is held once, and those that were cut take no more memory" {
  var backlog = Backlog()
  backlog.add("\n".repeat(max_size))
  for n in 0..3000 {
    for _ in 0..3 { backlog.push(:answer("{n}\n".pad_start(1024))) }
    backlog.push(:ok)
  }

  expect backlog.older.size == 1 and backlog.newer.size == 1024
}
