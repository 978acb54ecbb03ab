// These tests run the real main on a simulated machine.
import server/scenarios { becomes_true, run_command, start_command }

fn with_tool(scene: fn()) { scenarios.run(main, autostart: false, scene) }

fn played(input: Str) -> Text {
  outcome = run_command("--seed 1", input: input)
  expect outcome.exit_code == 0 and outcome.stderr == ""
  outcome.stdout
}

test "a sheet is cut, baked and rerolled" with scenarios {
  with_tool(() => {
    output = played("buy star\nmix\nroll\nstar d2\nsquare d3\nsquare z1\nbake\nreroll\nlook\n")
    expect output.contains("That would overlap another cookie at d3.")
    expect output.contains("That would hang off the sheet at z1.")
    expect output.contains("Out of the oven, melting (toughness 0): 1 star.")
    expect output.contains("This sheet is tender (toughness 10).")
    expect output.contains(
      "48 squares mixed: 6 in cookies, 0 in the bowl, 0 in the trash, 42 still"
    )
  })
}

test "nothing is read after quit" with scenarios {
  with_tool(() => {
    expect played("quit\nmix\n").ends_with("You hang up your apron with $20.00.\n\n")
  })
}

test "a bad seed is refused" with scenarios {
  with_tool(() => {
    expect run_command("--seed {each("-1", "x", "4294967296")}").exit_code == 2
  })
}
