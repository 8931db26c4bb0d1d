// These tests run the real main on a simulated machine.
import server/scenarios { CommandResult, run_command }

const permit = """
  title: Parking permit
  question car: Do you have a car?
    answer: yes or no
  question plate: What is its registration?
    when: car is yes
    answer: text
  """

fn with_tool(scene: fn()) {
  files = [("permit", permit), ("untitled", "\n\ntitle:")]
  scenarios.run(main, autostart: false, files: files.map(x => (x.0, x.1.bytes)), scene)
}

test "outline prints the numbered form" with scenarios {
  stdout = """
    Parking permit

    1  Do you have a car?
        [ ] Yes -> Go to question 2
        [ ] No -> Go to the end of the form

    2  What is its registration?

    """
  with_tool(() => {
    expect run_command("outline permit") == CommandResult { stdout }
  })
}

test "a mistake in the form exits with 1, and any other trouble with 2" with scenarios {
  with_tool(() => {
    expect run_command("outline untitled") == CommandResult {
      exit_code: 1,
      stderr: "paperform: line 3: expected some text after the colon\n",
    }

    expect run_command("outline x")
      == CommandResult { exit_code: 2, stderr: "paperform: \"x\": no such file or folder\n" }
    expect run_command("").exit_code == 2
  })
}
