// These tests run the real main on a simulated machine.
import server/scenarios { becomes_true, run_command, start_command }

const readme: Str = embed "../README.md"

fn with_tool(scene: fn()) { scenarios.run(main, autostart: false, scene) }

test "each line is answered as it's typed, and quit ends the game" with scenarios {
  with_tool(() => {
    process = start_command("--seed 1")
    expect becomes_true(1s, () => process.stdout().contains("> Your ruling in case 1?"))
    process.type_text("1\n")
    expect becomes_true(1s, () => process.stdout().contains("RULING 1:"))
    process.type_text("quit\n")
    expect process.wait_for_exit(1s) == 0
  })
}

test "a game without a seed can be played again from its pond's number" with scenarios {
  with_tool(() => {
    input = "1\n1\n1\nnext\n".repeat(4)
    first = run_command("", input: input)
    seed = first.stdout.lines()[0].trim_prefix("GOOSE LAW (pond ").trim_suffix(")")
    expect first.exit_code == 0 and run_command("--seed {seed}", input: input) == first
  })
}

test "a bad option is refused, and a line that isn't text is just not understood" with scenarios {
  with_tool(() => {
    expect run_command("--seed swan").exit_code == 2
    expect run_command("", input: [0xff, '\n']).stdout.contains("The clerk didn't follow that.")
  })
}

test "the example in README.md runs exactly as shown" with scenarios {
  with_tool(() => {
    printed = run_command("--seed 11", input: "eggs\nquit\n").stdout
    expect readme.contains("printf 'eggs\\nquit\\n' | tmp/main --seed 11\n")
    expect readme.contains("```\n{printed}```\n")
  })
}
