// Runs the real main on a simulated machine. The tests here are of its options and of the input
// that it refuses, and those in runs/ are of what it prints and saves.
import server/scenarios { CommandResult, run_command }
import ./runs/saved { text_of }

// golden/ has the labs that the tests run, and the keys that they should print.
const golden = embed "golden/"
const examples = embed "../examples/"

// Runs a test's commands on a machine that starts with the files in golden/ and examples/.
pub fn with_labs(scene: fn()) {
  scenarios.run(main, autostart: false, files: golden[..] + examples[..], scene)
}

test "the example's pens are clearest in salt water, if there's time" with scenarios {
  with_labs(() => {
    expect run_command("black-pens.txt out").stdout.contains("Use Salt water, and stop at 16:00,")
    expect run_command("black-pens.txt out --minutes 2").stdout
      .contains("Use Salt water, and stop at 2:00,")
  })
}

test "she can name the mystery, unless it has a twin" with scenarios {
  with_labs(() => {
    expect run_command("black-pens.txt out --mystery marker").stdout
      .ends_with("The mystery is pen 5, Marker.\n")

    refused = run_command("trio.lab out --mystery second")
    expect refused.exit_code == 1 and not refused.stdout.contains("mystery")
    expect refused.stderr
      == "inkclimb: Second can't be told apart in the clearest trial, so it can't be the mystery\n"
  })
}

test "she can name the mystery just as her lab file spells it" with scenarios {
  with_labs(() => {
    listed = lab.parse(text_of("pair.lab") + "pen Felt  tip: 1 part rose")
    expect find_pen(listed, "Felt  tip") == 2
  })
}

test "the groups are a whole number from 1 to 26" with scenarios {
  with_labs(() => {
    for count in ["0", "27", "-1", "2.5", "two", "99999999999999999999", ""] {
      outcome = run_command("pair.lab out --groups {count}")
      expect outcome.exit_code == 2 and outcome.stdout == "" and outcome.stderr.contains("--groups")
    }
  })
}

test "--gray takes no value" with scenarios {
  value = each("=true", " yes")
  with_labs(() => {
    expect run_command("pair.lab out --gray{value}").exit_code == 2
  })
}

table BadInput | arguments: Str                 | message: Str {
  missing_file | "lost.lab out"                 | "lost.lab: no such file or folder"
  wrong_line   | "wrong.lab out"                | `wrong.lab:6: there's no dye named "teal"`
  empty_file   | "empty.lab out"                | "empty.lab: list at least one liquid"
  unknown_pen  | "pair.lab out --mystery quill" | `there's no pen named "quill"`
}

test "bad input is refused with its reason" with scenarios {
  with_labs(() => {
    for bad in BadInput.all {
      expect run_command(bad.arguments)
        == CommandResult { exit_code: 2, stderr: "inkclimb: {bad.message}\n" }
    }

    expect run_command("trio.lab out --minutes 0").exit_code == 2
  })
}
