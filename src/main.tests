// These tests run the real main on a simulated machine.
import server/scenarios { CommandResult, run_command }

const two_films = """
  film harbor
  shots 10ms 20 20 20 20 20 20 20 20
  film dunes
  shots 20ms 10 10 10 10
  """

fn with_tool(scene: fn()) {
  scenarios.run(main, autostart: false, files: [("job", two_films)], scene)
}

fn refusal(message: Str) -> CommandResult {
  CommandResult { exit_code: 2, stderr: "rescue: {message}\n" }
}

test "a job comes from a file or from standard input" with scenarios {
  with_tool(() => {
    expect run_command("job").stdout == "2 films, 200 frames, 2.4s of work\n"
    expect run_command("-", input: two_films) == run_command("job")
  })
}

test "a job that can't be read is refused" with scenarios {
  with_tool(() => {
    expect run_command("x") == refusal("\"x\": no such file or folder")
    expect run_command("-", input: "\nfilm a") == refusal("line 2: this film has no shots")
    expect run_command("-", input: [255]) == refusal("the job isn't UTF-8 text")
  })
}
