// Which files a run replaces, removes and leaves alone.
import server/scenarios {
  CommandResult, read_file, run_command, set_disk_fault, start_command, wait, write_file,
}
import ../main { with_labs }
import ../readers { blanks_on, page_length }
import ./saved { expect_no_wrong_key, letters, saved_groups, text_of }

test "a run with no mystery doesn't leave an earlier run's worksheet" with scenarios {
  with_labs(() => {
    expect run_command("trio.lab out").exit_code == 0
    expect read_file("out/worksheet.svg") is not none
    expect run_command(each("twins.lab out", "trio.lab out --mystery first")).exit_code == 1
    expect read_file("out/worksheet.svg") is none
  })
}

test "with no fair mystery, groups get no worksheets and change nothing" with scenarios {
  command = each("twins.lab out", "trio.lab out --mystery first")
  with_labs(() => {
    expect run_command("pair.lab out --groups 3").exit_code == 0
    outcome = run_command("{command} --groups 2")
    expect saved_groups() == "" and read_file("out/worksheet.svg") is none
    expect outcome.exit_code == 1 and outcome == run_command(command)
  })
}

test "a run removes every lettered worksheet, and no other file" with scenarios {
  others: List<Str> = [
    "worksheet-old.svg", "worksheet-a.svg", "worksheet-AA.svg", "worksheet-[.svg",
    "worksheet-A.pdf",
  ]
  with_labs(() => {
    for letter in letters.chars { write_file("out/worksheet-{letter}.svg", "old") }
    for name in others { write_file("out/{name}", "hers") }
    _ = run_command(each("pair.lab out", "twins.lab out"))
    for letter in letters.chars { expect read_file("out/worksheet-{letter}.svg") is none }
    for name in others { expect read_file("out/{name}") == "hers" }
  })
}

test "a class set and a single worksheet replace each other" with scenarios {
  with_labs(() => {
    write_file("out/worksheet.svg", "old")
    expect run_command("rainbow.lab out --groups 26").exit_code == 0
    expect read_file("out/worksheet.svg") is none
    for letter in letters.chars {
      sheet = text_of("out/worksheet-{letter}.svg")
      expect blanks_on(sheet, 78.0).size == 6 and page_length(sheet) == 297.0
    }

    expect run_command("rainbow.lab out").exit_code == 0
    single = text_of("out/worksheet.svg")
    expect saved_groups() == "" and blanks_on(single, 78.0).size == 4
  })
}

test "a lab file that has the name of the key isn't replaced" with scenarios {
  with_labs(() => {
    write_file("out/answer-key.txt", text_of("pair.lab"))
    outcome = run_command("out/answer-key.txt out")
    expect read_file("out/answer-key.txt") == text_of("pair.lab")
    expect outcome == CommandResult {
      exit_code: 3,
      stderr: "inkclimb: out/answer-key.txt: it's the lab file, so save in another folder\n",
    }
  })
}

// test/at-once.sh races real processes, which doesn't always show a missing lock.
test "a run waits for one that's still saving in its folder" with scenarios {
  with_labs(() => {
    write_file("out/worksheet.svg", "old")
    write_file("out/frames/00.ppm", "old")
    set_disk_fault(:stalled("out/frames"))
    first = start_command("pair.lab out --mystery red")
    wait(1s)
    expect read_file("out/worksheet.svg") is none

    // A run that didn't wait would remove this before it reached the folder that's held up.
    write_file("out/worksheet.svg", "untouched")
    second = start_command("pair.lab out --mystery black")
    wait(1s)
    expect read_file("out/worksheet.svg") == "untouched"

    set_disk_fault(:ok)
    expect first.wait_for_exit(1m) == 0 and second.wait_for_exit(1m) == 0
    expect read_file("out/answer-key.txt") == second.stdout()
    expect read_file("out/worksheet.svg") is not none
    expect_no_wrong_key()
  })
}
