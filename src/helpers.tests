// The ways that tests play the game. Each takes its lines as one text, as a player would type them.
import server/scenarios { run_command }
import ./main
import ./session { Session }

// Types each line, and returns the answer to the last.
pub fn say(edit sitting: Session, lines: Str) -> Text {
  var answer = ""
  for line in lines.split('\n') { answer = sitting.respond(line).lines.join("\n") }
  answer
}

pub fn after_typing(lines: Str, seed: u32 = 1) -> Session {
  var sitting = Session(seed)
  _ = say(edit sitting, lines)
  sitting
}

pub fn answer_to(lines: Str) -> Text {
  var sitting = Session(1)
  say(edit sitting, lines)
}

// Runs `scene` on a simulated machine that has the real main installed.
pub fn with_tool(scene: fn()) { scenarios.run(main.main, autostart: false, scene) }

// Plays a whole sitting on that machine, and returns all that it printed.
pub fn played(input: Str) -> Text {
  outcome = run_command("--seed 1", input: input)
  expect outcome.exit_code == 0 and outcome.stderr == ""
  outcome.stdout
}
