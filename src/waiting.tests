// However long another game is stuck, a command waits its turn for five seconds and no more.
import io
import sim
import server/scenarios { HostProcess, main_host, read_file, run_command, start_command }
import ./helpers { with_tool }

const limit = 5s
const tick = 100ms

data Answer { text: Text, took: Duration }

// Types a line, and returns its answer, which has to come in time and without any other message.
fn ask(game: HostProcess, line: Str) -> Answer {
  seen = game.stdout().size
  game.type_text("{line}\n")
  var took = 0s
  while game.stdout().size == seen {
    expect took <= limit
    scenarios.wait(tick)
    took += tick
  }

  expect game.stderr() == ""
  Answer { text: game.stdout()[seen..].trim(), took }
}

fn start_game() -> HostProcess {
  game = start_command("--seed 1")
  scenarios.wait(tick)
  game
}

// Runs `scene` while a game that was given `input` is stuck before one of its file operations.
fn while_stuck(input: Str, operation: Int, scene: concurrent fn()) -> Bool {
  (_, during) = sim.pause_at_file_operation(
    operation,
    10m,
    () => run_command("--seed 2", input: input),
    _ => scene(),
  )

  during is not none
}

// The other game has its turn to write by its 15th file operation.
fn while_ann_is_being_written(scene: concurrent fn()) {
  _ = run_command("--seed 1", input: "save ann\n")
  expect while_stuck("load ann\nsleep\n", 15, scene)
}

fn while_folder_is_locked(scene: fn()) {
  _lock = main_host().run_function(() => {
    io.make_folders("seasons") catch e { panic("{e}") }
    io.lock("seasons/", 0s) catch e { panic("{e}") }
  })

  scene()
}

test "wherever another game is stuck, every command is answered in time" with scenarios {
  with_tool(() => {
    _ = run_command("--seed 1", input: "save ann\nbuy star\n")
    operation = each(1..=40)
    was_stuck = while_stuck(each("save bob\n", "load ann\nsleep\n"), operation, () => {
      game = start_game()
      for line in "load ann,seasons,save ann,load bob,load ann,mix,save bob,roll,quit".split(',') {
        answer = ask(game, line)
        expect (answer.took >= limit) == answer.text.contains("Couldn't save")
      }

      game.close_input()
    })

    if operation == 40 { expect not was_stuck }  // So no operation was left out.
  })
}

test "a save that gives up changes nothing, and can be tried again" with scenarios {
  with_tool(() => {
    game = start_game()
    for line in ["save ann", "mix"] { _ = ask(game, line) }
    while_folder_is_locked(() => {
      expect ask(game, "save bob").text == "Couldn't save bob."
      expect read_file("seasons/bob.stall") is none
      _ = ask(game, "roll")
    })

    expect read_file("seasons/ann.stall")?.contains("mix\nroll") == true
    expect ask(game, "save bob").text.starts_with("Saved as bob")
  })
}

test "a save goes through if its turn comes in time" with scenarios {
  with_tool(() => {
    game = start_game()
    while_folder_is_locked(() => {
      game.type_text("save bob\n")
      scenarios.wait(limit - 2 * tick)
      expect not game.stdout().contains("bob")
    })

    scenarios.wait(tick)
    expect game.stdout().contains("Saved as bob")
  })
}

test "a move that gives up stands, and the season loses its name" with scenarios {
  with_tool(() => {
    while_ann_is_being_written(() => {
      game = start_game()
      _ = ask(game, "load ann")
      expect ask(game, "mix").text == """
        You mix 48 squares of fresh dough.
        [week 1, Friday, 3h left | $15.00 | fresh 48 | scraps 0]
        Couldn't save ann. Type save and a new name to keep this season.
        """

      expect ask(game, "quit").text == "This season isn't saved. Type save NAME, or quit again."
    })

    expect read_file("seasons/ann.stall")?.contains("seed 1\nsleep\ncheck") == true
  })
}

test "a save that waits for the folder and then for its name has five seconds for both"
    with scenarios {
  with_tool(() => {
    while_ann_is_being_written(() => {
      scenarios.remove_file("seasons/ann.stall")
      game = start_game()
      while_folder_is_locked(() => {
        game.type_text("save ann\n")
        scenarios.wait(3s)
      })

      scenarios.wait(limit - 3s - tick)
      expect not game.stdout().contains("ann")
      scenarios.wait(2 * tick)
      expect game.stdout().ends_with("Couldn't save ann.\n\n") and game.stderr() == ""
    })
  })
}
