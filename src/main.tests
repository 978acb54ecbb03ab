// These tests run the real main on a simulated machine.
import sim
import server/scenarios { becomes_true, check_concurrent, read_file, run_command, start_command }
import ./helpers { played, with_tool }

test "a sheet is cut, baked and rerolled" with scenarios {
  with_tool(() => {
    output = played("buy star\nmix\nroll\nstar d2\nsquare d3\nsquare z1\nbake\nreroll\nlook\n")
    expect output.contains("That would overlap another cookie at d3.")
    expect output.contains("That would hang off the sheet at z1.")
    expect output.contains("Out of the oven, melting (toughness 0): 1 star.")
    expect output.contains("This sheet is chewy (toughness 10).")
    expect output.contains(
      "48 squares mixed: 6 in cookies, 0 in the bowl, 0 in the trash, 42 still"
    )
  })
}

test "nothing is read after quit" with scenarios {
  with_tool(() => {
    expect played("quit\nmix\n").ends_with("You hang up your apron with $20.00.\n\n")
  })
}

test "a bad seed is refused" with scenarios {
  with_tool(() => {
    expect run_command("--seed {each("-1", "x", "4294967296")}").exit_code == 2
  })
}

test "the market's report leads to next week's orders" with scenarios {
  with_tool(() => {
    output = played("mix\nroll\nsquare c2\nsquare e2\nsquare c4\nsquare e4\nbake\nsleep\nmarket\n")
    expect output.contains("The school       4 of 4 squares   $2.40  delighted, and orders 3 moons")
    expect output.contains("Madame Odile     0 of 2 rabbits   $0.00  let down, and cuts back to 1")
    expect output.contains("Of 48 squares mixed: 16 in cookies, 0 in the bowl, 32 in the trash.")
    expect output.contains("Orders for week 2 of 6:")
  })
}

test "the season ends after six markets" with scenarios {
  with_tool(() => {
    output = played("sleep\nmarket\n".repeat(6) + "mix\n")
    expect output.count("MARKET DAY") == 6
    expect output.ends_with("To play this season again, use --seed 1.\n\n")
  })
}

test "a customer who won't be back doesn't return with a bigger order" with scenarios {
  with_tool(() => {
    output = played("sleep\nmarket\n".repeat(6))
    farewell = "Reverend Pike    0 of 1 star      $0.00  let down, and won't be back"
    (_, some(afterward)) = output.cut_text(farewell) else panic("he's let down three times")
    expect not afterward.contains("Reverend Pike")
  })
}

test "a cookie that's too tough doesn't cover an order" with scenarios {
  with_tool(() => {
    output = played("buy star\nmix\nroll\nbake\nreroll\nstar d2\norders\n")
    expect output.contains("1 ready, 1 too tough")
    expect not output.contains("3 stars, tender or better")
  })
}

fn saved_moves(name: Str) -> List<Text> {
  lines = (read_file("seasons/{name}.stall") else panic("it was saved")).lines()
  lines[1..lines.size - 1].map(line => copy line)
}

test "whatever fails, a named season loads with every move that was answered" with scenarios {
  with_tool(() => {
    has_neighbor = each(false, true)
    if has_neighbor { _ = played("sleep\nsave bob\n") }
    bob = read_file("seasons/bob.stall")

    output = simulate(() => run_command("--seed 1", input: "save ann\nmix\nroll\nbake\n")).stdout
    expect read_file("seasons/bob.stall") == bob
    is_named = output.contains("Saved as ann")
    if not is_named and read_file("seasons/ann.stall") is none { return }

    moves = saved_moves("ann")
    expect "mix roll bake".starts_with(moves.join(" "))
    if is_named {
      // The opening and the save have a status line each, and so does a move that lost the name.
      (while_named, warning) = output.cut_text("Couldn't save ann. Type")
      answered = while_named.count("h left") - if warning is none { 2 } else { 3 }
      expect moves.size >= answered
    } else {
      // The first save was killed, or the disk failed again as its file was being removed.
      expect moves.is_empty()
    }

    // Nothing that was left behind gets in the way of the next game.
    resumed = played("load ann\nbuy star\n")
    expect resumed.contains("Welcome back to ann") and not resumed.contains("Couldn't")
    expect saved_moves("ann") == moves + ["buy star"]
  })
}

test "each answer reaches the player after its move is safe" with scenarios {
  with_tool(() => {
    game = start_command("--seed 1")
    game.type_text("save ann\nmix\n")
    expect becomes_true(1s, () => game.stdout().contains("You mix"))
    if each(true, false) { game.signal(:kill) } else { scenarios.power_loss() }
    expect played("seasons\n").contains("ann: week 1, Friday, $15.00")
  })
}

test "the end of input ends the game at once, even if its file has gone" with scenarios {
  with_tool(() => {
    game = start_command("--seed 1")
    game.type_text("save ann\nmix\n")
    expect becomes_true(1s, () => game.stdout().contains("You mix"))
    scenarios.remove_file("seasons/ann.stall")
    output = game.stdout()
    game.close_input()
    expect game.wait_for_exit(1s) == 0 and game.stdout() == output
  })
}

test "of two games that save under one name at once, only one gets it" with scenarios {
  with_tool(() => {
    check_concurrent("--seed 1", "--seed 2", first_input: "save ann\n", second_input: "save ann\n")
  })
}

test "two games that move in one season at once never lose a move without saying so"
    with scenarios {
  with_tool(() => {
    _ = played("save ann\n")
    operation = each(1..=80)
    (first, second) = sim.pause_at_file_operation(
      operation,
      5s,
      () => played("load ann\nmix\n"),
      _ => played("load ann\nsleep\n"),
    )

    if operation == 80 { expect second is none }  // So no operation was left out.
    moves = saved_moves("ann")
    expect not moves.is_empty()
    expect moves.has("mix") == not first.contains("Couldn't save")
    expect moves.has("sleep") == (second is some(output) and not output.contains("Couldn't save"))
  })
}
