// A report names each gap and dual by its whole line, so it can be far larger than the tree. The
// command's memory has to follow the tree.
import system { FakeEnv, FakeStdin }
import tasks
import ./main

// Counts what's printed, and keeps none of it.
shared type Counter { bytes: Int = 0 }

Counter is Stdout {
  fn write(edit self, data: [u8]) { @bytes += data.size }
  fn flush(edit self) -> Stdout.flush { :done }

  fn write_unbuffered(edit self, data: [u8], _more_ms: Int) -> Stdout.write_unbuffered {
    @bytes += data.size
    :done
  }
}

// One line of play, with 400 defenses at its end that each lead to `tip`.
fn broom(half_moves: Int, label: Str, mark: Str, tip: Str) -> Text {
  defenses = List.filled_by(400, at => "m{at} {tip}").join(" ")
  line = "{mark} \{ {label} ".repeat(half_moves) + "all \{ {defenses} }" + " }".repeat(half_moves)
  "mate in 2000 intended {label} {line}"
}

test "memory is in proportion to the text, however long its lines and labels are"
    with Env = FakeEnv { trusts_arguments: true }, Stdout = Counter {} {
  (half_moves, label_size) = each((601, 10), (1, 20_000))
  (mark, tip) = each(("all", `some {}`), ("some", `some {}`), ("all", `all { x mate y mate }`))
  text = broom(half_moves, "a".repeat(label_size), mark, tip)
  limit = 100 * text.size

  with Stdin = FakeStdin.new(text) {
    code = tasks.isolated(limits: tasks.Limits { memory: limit }, () => main.main())
    expect code is 0 | 3
  }

  expect Stdout.bytes > limit
}
