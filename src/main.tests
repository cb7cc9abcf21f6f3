// The command line, and README.md's example. The command's other tests are in end_to_end/, with a
// file for each subject.
import server/scenarios { CommandResult }
import ./end_to_end/command { printed, rehearse }
import ./fixtures

with scenarios

test "a missing file or argument exits with 2" {
  (routine, readings) = (fixtures.routine_text("do cruise"), "tick,x,y,z\n1,0,0,0")
  expect rehearse(routine, readings, operands: "a.tree b.csv")
    == CommandResult { exit_code: 2, stderr: "rehearse: b.csv: no such file or folder\n" }
  expect rehearse(routine, readings, operands: "a.tree").exit_code == 2
  expect rehearse(routine, readings, "--help", operands: "").stdout.contains("ROUTINE READINGS")
}

const readme: [u8] = embed "../README.md"

test "the README's first routine prints the README's chart" {
  blocks = readme.utf8_lossy().split_text("```\n").map(block => "{block}")
  expect rehearse(blocks[1], blocks[3]) == printed(blocks[5])
}
