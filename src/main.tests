// These tests run the real main on a simulated machine.
import server/scenarios { CommandResult, run_command, write_file }

with scenarios

const example: [u8] = embed "../example/day.json"

test "check sums up a good file, and says what's wrong with a bad one" {
  scenarios.run(main, autostart: false, files: [("day.json", example)], () => {
    expect run_command("check day.json")
      == CommandResult { stdout: "riverside-saturday: 4 matches on 2 courts\n" }

    write_file("day.json", example.replace(`"id": "SF2"`, `"id": "SF1"`))
    expect run_command("check day.json")
      == CommandResult { exit_code: 2, stderr: "order-of-play: the match SF1 is listed twice\n" }
    expect run_command("check x")
      == CommandResult { exit_code: 2, stderr: "order-of-play: \"x\": no such file or folder\n" }
  })
}
