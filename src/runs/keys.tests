// What a run prints: its key, or why there's no mystery.
import server/scenarios { CommandResult, run_command }
import ../main { with_labs }
import ../readers { is_all_gray }
import ./saved { expect_no_wrong_key, saved_key, saved_sheets, text_of }

test "the report gives the trial, each pen's bands, and the mystery" with scenarios {
  expected = """
    The best stop in each liquid, within 20 minutes. It takes 25 points to tell two strips apart.

    Liquid  Stop  Distinct pens  Distinct pairs     Weakest
    Water   2:00         1 of 3          2 of 3  212 points

    Use Water, and stop at 2:00, when the wet edge is 100 mm above the ink line.

    1. First can't be told from Second (0 points).
       Rose  1,000,000 units  49 mm  Rf 0.49

    2. Second can't be told from First (0 points).
       Pink  1,000,000 units  49 mm  Rf 0.49

    3. Odd one is most like Second (212 points).
       Soot  1,000,000 units  0 mm  Rf 0.00

    The mystery is pen 3, Odd one.

    """
  with_labs(() => {
    expect run_command("trio.lab out") == CommandResult { stdout: expected }
  })
}

// Each case's key is in golden/, under its name. One with no sheets has no fair mystery.
table OwnersCase    | arguments: Str                                      | sheets: Int {
  one_each          | "three.lab out --groups 3"                          | 3
  named_first       | "three.lab out --minutes 5 --mystery marker --groups 2" | 2
  dealt_again       | "copied.lab out --groups 5"                         | 5
  named_twin        | "copied.lab out --mystery copy --groups 2"          | 0
  joined_bands      | "blend.lab out --groups 1"                          | 1
  most_groups       | "rainbow.lab out --groups 26"                       | 26
  whole_class       | "rainbow.lab out"                                   | 1
  capitals          | "capitals.lab out"                                  | 1
  tied_liquids      | "tied.lab out"                                      | 1
  untidy_file       | "untidy.lab out --mystery 'FELT  tip'"              | 1
  white_dye         | "invisible.lab out --groups 2"                      | 2
  close_reds        | "close_reds.lab out --groups 1"                     | 1
  parted_reds       | "parted_reds.lab out --groups 1"                    | 1
  parted_hues       | "faint.lab out --groups 3"                          | 3
  faint_band        | "faint.lab out --gray --groups 3"                   | 3
  faint_lowest      | "lime.lab out --gray --groups 1"                    | 1
  gray_sheet        | "four.lab out --gray"                               | 1
  gray_class_set    | "four.lab out --groups 6 --gray"                    | 6
  back_in_color     | "four.lab out"                                      | 1
  gray_named        | "--gray two.lab out --minutes 5 --mystery fountain" | 1
  gray_named_first  | "two.lab out --gray --mystery Fountain --groups 3"  | 3
  gray_twins        | "only_twins.lab out --gray"                         | 0
  passed_over_pale  | "highlighter.lab out --gray --groups 2"             | 2
  passed_over_pair  | "black-pens.txt out --minutes 1 --groups 5 --gray"  | 5
  passed_over_named | "hue_trio.lab out --gray --mystery red"             | 0
  passed_over_all   | "parted_by_alcohol.lab out --gray"                  | 0
}

fn expect_case(sample: OwnersCase) {
  outcome = run_command(sample.arguments)
  expect outcome.stdout == text_of("{sample.name}.txt") and saved_key() == outcome.stdout
  if sample.sheets == 0 {
    expect outcome.exit_code == 1 and outcome.stderr.contains("mystery")
  } else {
    expect outcome.exit_code == 0 and outcome.stderr == ""
  }

  expect saved_sheets().size == sample.sheets
  for sheet in saved_sheets() {
    expect is_all_gray(sheet) == sample.arguments.contains("--gray")
  }

  expect_no_wrong_key()
}

test "each of the owner's cases prints the key that she gave, and saves its sheets" with scenarios {
  sample = each(OwnersCase.all)
  with_labs(() => expect_case(sample))
}

test "in one folder, gray and colored runs each leave just their own sheets" with scenarios {
  samples: List<OwnersCase> = [
    :gray_sheet,
    :gray_class_set,
    :back_in_color,
    :gray_named,
    :gray_named_first,
    :gray_twins,
  ]
  with_labs(() => {
    for sample in samples { expect_case(sample) }
  })
}

test "with only twins, the report says why there's no mystery" with scenarios {
  with_labs(() => {
    outcome = run_command("twins.lab out")
    expect outcome.exit_code == 1
    expect outcome.stdout.contains("1. First can't be told from Second (0 points).")
    expect outcome.stderr
      == "inkclimb: no pen can be told from all the others, so there's no mystery\n"
  })
}

test "a mystery that's only fair in color is refused in gray, and she's told why" with scenarios {
  (command, message) = each(
    ("hue_pair.lab out", "no pen can be told from all the others in gray, so there's no mystery"),
    (
      "hue_trio.lab out --mystery red",
      "Red can't be told apart in gray, so it can't be the mystery",
    ),
  )
  reasons = """
    In gray, Red can't be told from Green, so it can't be a mystery.
    In gray, Green can't be told from Red, so it can't be a mystery.

    """
  with_labs(() => {
    colored = run_command(command)
    expect colored.exit_code == 0
    expect run_command("{command} --gray") == CommandResult {
      exit_code: 1,
      stdout: colored.stdout.cut_text("\nThe mystery is").0
        .replace("ink line.\n", "ink line.\n{reasons}"),
      stderr: "inkclimb: {message}\n",
    }

    expect saved_sheets().is_empty()
  })
}

test "with no fair mystery in color, gray changes nothing" with scenarios {
  command = each("twins.lab out", "trio.lab out --mystery first")
  with_labs(() => {
    expect run_command("{command} --gray") == run_command(command)
  })
}
