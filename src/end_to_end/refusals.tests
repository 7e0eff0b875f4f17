// The jobs and options that the command refuses.
import server/scenarios { CommandResult, run_command }
import ../main { run_simulation, with_tool }

fn refusal(message: Str) -> CommandResult {
  CommandResult { exit_code: 2, stderr: "rescue: {message}\n" }
}

test "an option that's out of range is refused" with scenarios {
  with_tool(() => {
    option = each("-w 0", "-w 256", "--pieces 0", "--setup=-1s", "--report-every 0s")
    expect run_command("job {option}").exit_code == 2
  })
}

test "a save's cost needs --save-every, and both have limits" with scenarios {
  with_tool(() => {
    for cost in ["1s", "0s"] {
      result = run_simulation("film a\nshots 1s 2 2", "--save-cost {cost}")
      expect result.exit_code == 2
        and result.stdout == ""
        and result.stderr.contains("--save-every")
    }

    for options in ["1ms --save-cost 0s", "24h --save-cost 1m"] {
      expect run_command("job --simulate --save-every {options}").exit_code == 0
    }

    for options in ["999us", "25h", "1s --save-cost 61s", "1s --save-cost=-1s"] {
      expect run_command("job --simulate --save-every {options}").exit_code == 2
    }

    expect run_simulation("film a\nshots 1y 5 5", "--save-every 1s --save-cost 1s")
      == refusal("line 1: this film takes the job past ten years of work")
  })
}

test "a job that can't be read is refused" with scenarios {
  with_tool(() => {
    expect run_command("x") == refusal("\"x\": no such file or folder")
    expect run_command("-", input: "\nfilm a") == refusal("line 2: this film has no shots")
    expect run_command("-", input: [255]) == refusal("the job isn't UTF-8 text")
  })
}

test "a frame's cost below 1ms has to be whole microseconds" with scenarios {
  reason = "a frame's cost below 1ms has to be a whole number of microseconds"
  with_tool(() => {
    expect run_simulation("film a\nshots 1.5us 1000000\n") == refusal("line 2: {reason}")
    expect run_simulation("film a\nshots 1.0005ms 10\nshots 0.9995ms 10\n")
      == refusal("line 3: {reason}")
  })
}

test "a second drain for a worker is refused, and so is one for no worker" with scenarios {
  with_tool(() => {
    film = "film a\nshots 1s 2"
    expect run_simulation("{film}\ndrain 2 at 1s\ndrain 2 at 2s\n", "-w 3")
      == refusal("line 4: there's already a drain for this worker")
    expect run_simulation("{film}\ndrain 4 at 1s\n", "-w 3")
      == refusal("line 3: workers are numbered from 1 up to --workers")
  })
}
