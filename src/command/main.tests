// These tests run the real main on a simulated machine.
import server/scenarios { CommandResult, run_command, start_command, write_file }

const sound = `mate in 1 intended K all { K mate }`
const sound_report = "Verdict: sound\n\nFirst moves:\n  K (intended): key\n\nDuals: none\n"

fn with_tool(scene: fn()) {
  scenarios.run(main, autostart: false, files: [("in", sound)], scene)
}

fn refusal(message: Str) -> CommandResult {
  CommandResult { exit_code: 2, stderr: "audit: {message}\n" }
}

test "the problem comes from a file or from standard input" with scenarios {
  with_tool(() => {
    expect run_command("in") == CommandResult { stdout: sound_report }
    expect run_command("", input: sound) == CommandResult { stdout: sound_report }
    expect run_command("-", input: sound) == CommandResult { stdout: sound_report }
  })
}

test "the exit code gives the verdict" with scenarios {
  with_tool(() => {
    expect run_command("", input: `mate in 1 intended K some { K mate C mate }`).exit_code == 1
    expect run_command("", input: `mate in 1 intended K some { K mate }`).exit_code == 3
  })
}

test "input that can't be read gets no report" with scenarios {
  with_tool(() => {
    write_file("binary", [u8(0xff)])
    expect run_command("x") == refusal(`"x": no such file or folder`)
    expect run_command("binary") == refusal("the input isn't UTF-8 text")
    expect run_command("", input: "mate in 1 intended K\nall \{ K mate")
      == refusal("line 2, column 13: expected a move or }")
    expect run_command("in in").exit_code == 2
  })
}

// Its report takes several writes.
fn wide_problem() -> Text {
  "mate in 1 intended K all \{ K mate {List.filled_by(6000, at => "m{at} stalemate").join(" ")} }"
}

test "a long report is printed whole" with scenarios {
  with_tool(() => {
    report = auditor.render(auditor.audit(auditor.parse(wide_problem())))
    expect report.size > 2 * write_size
    expect run_command("", input: wide_problem()) == CommandResult { stdout: report }
  })
}

test "a report that's lost doesn't exit with a verdict" with scenarios {
  with_tool(() => {
    write_file("wide", wide_problem())
    process = start_command(each("in", "wide"))
    process.close_output()
    expect process.wait_for_exit(1m) == 2
  })
}

const example: [u8] = embed "../../examples/two-mover.txt"
const readme: [u8] = embed "../../README.md"

test "the README shows the example and its real report" with scenarios {
  with_tool(() => {
    write_file("example", example)
    run = run_command("example")
    expect run.exit_code == 0
    expect readme.contains(example) and readme.contains("```text\n{run.stdout}```")
  })
}
