// How main starts. scenes/ has the tests of the running server, in a file for each subject.
import server/scenarios { run_command }
import ./scenes/running { arguments }

with scenarios

test "a bad setting stops the server from starting" {
  scenarios.run(main, autostart: false, () => {
    expect run_command("{arguments} --zone Mars/Olympus").exit_code == 2
    expect run_command("{arguments} --budget 1M").exit_code == 2
  })
}
