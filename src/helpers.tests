// What the tests share: ways to play the game, and to look at the files that it leaves.
import system { FakeDisk }
import server/scenarios { run_command }
import ./main
import ./session { Session }

with Fs = FakeDisk.new()

// Types each line, and returns the answer to the last.
pub fn say(edit sitting: Session, lines: Str) -> Text {
  var answer = ""
  for line in lines.split('\n') { answer = sitting.respond(line).lines.join("\n") }
  answer
}

pub fn after_typing(lines: Str, seed: u32 = 1) -> Session {
  var sitting = Session(seed)
  _ = say(edit sitting, lines)
  sitting
}

pub fn answer_to(lines: Str) -> Text {
  var sitting = Session(1)
  say(edit sitting, lines)
}

// What's in a season's file, on the test's fake disk.
pub fn file(name: Str) -> Text? { Fs.files.get("seasons/{name}.stall")?.utf8_lossy() }

pub fn has_move(name: Str, move: Str) -> Bool { (file(name) else "").contains("\n{move}\n") }

// Runs `scene` on a simulated machine that has the real main installed.
pub fn with_tool(scene: fn()) { scenarios.run(main.main, autostart: false, scene) }

// Plays a whole sitting on that machine, and returns all that it printed.
pub fn played(input: Str) -> Text {
  outcome = run_command("--seed 1", input: input)
  expect outcome.exit_code == 0 and outcome.stderr == ""
  outcome.stdout
}
