// README.md's lab and commands work as it shows them.
import server/scenarios { run_command }
import ../main { with_labs }
import ./saved { text_of }

const readme: Str = embed "../../README.md"

// Returns the indented blocks, without their indent.
fn samples() -> List<Text> {
  readme.lines()
    .split_where(line => not line.is_empty() and not line.starts_with("    "))
    .map(block => "{block.map(line => line.trim_prefix("    ")).join("\n").trim()}")
    .filter(block => not block.is_empty())
}

test "README.md shows its lab as it is, and what each command prints for it" with scenarios {
  blocks = samples()
  expect blocks.size >= 3
  with_labs(() => {
    expect blocks[0] == text_of("three-pens.txt").trim()

    // The rest take turns: a command, and then some or all of its output.
    for at in 1..blocks.size by 2 {
      arguments = blocks[at].cut_text("tmp/main examples/").1 else panic("it isn't a command")
      outcome = run_command(arguments)
      expect outcome.exit_code == 0 and outcome.stdout.contains("{blocks[at + 1]}\n")
    }
  })
}
