// What a run leaves when it's killed, or when the power or the disk fails.
import server/scenarios { main_host, read_file, run_command }
import ../main { with_labs }
import ./saved { expect_no_wrong_key, saved_groups, saved_key }

test "whatever fails, a worksheet is never left beside another run's key" with scenarios {
  with_labs(() => {
    expect run_command("pair.lab out --mystery red").exit_code == 0
    outcome = simulate(() => run_command("pair.lab out --mystery black"))
    expect_no_wrong_key()
    if outcome.exit_code == 0 {
      expect read_file("out/worksheet.svg") is not none
      expect read_file("out/answer-key.txt") == outcome.stdout
    }
  })
}

test "whatever fails, no group's worksheet is left beside another run's key" with scenarios {
  with_labs(() => {
    expect run_command("pair.lab out --mystery red --groups 3").exit_code == 0
    outcome = simulate(() => run_command("pair.lab out --mystery black --groups 2"))
    expect_no_wrong_key()
    if outcome.exit_code == 0 {
      expect saved_groups() == "AB" and saved_key() == outcome.stdout
    }
  })
}

// The simulation only has time for a few of a run's many writes, so these are the ones that matter.
test "a file that can't be saved is reported, and leaves no worksheet with a wrong key"
    with scenarios {
  name = each("worksheet.svg", "frames/00.ppm", "frames/60.ppm", "answer-key.txt")
  with_labs(() => {
    expect run_command("pair.lab out --mystery red").exit_code == 0
    main_host().edit_disk(disk => { disk.denied = ["out/{name}"] })
    outcome = run_command("pair.lab out --mystery black")
    expect outcome.exit_code == 3 and outcome.stderr.starts_with("inkclimb: out/{name}: ")

    main_host().edit_disk(disk => { disk.denied = [] })
    expect (read_file("out/worksheet.svg") is not none) == (name == "worksheet.svg")
    expect_no_wrong_key()
  })
}

test "a class set that's stopped at a file, and then loses power, has no wrong key" with scenarios {
  name = each("worksheet-B.svg", "worksheet.svg", "frames/00.ppm", "answer-key.txt")
  with_labs(() => {
    expect run_command("pair.lab out --mystery red --groups 3").exit_code == 0
    main_host().edit_disk(disk => { disk.denied = ["out/{name}"] })
    outcome = run_command("pair.lab out --mystery black --groups 2")
    expect outcome.exit_code == 3 and outcome.stderr.starts_with("inkclimb: out/{name}: ")

    main_host().edit_disk(disk => {
      disk.denied = []
      disk.restart(0)
    })

    if not name.starts_with("worksheet") { expect saved_groups() == "" }
    expect_no_wrong_key()
  })
}

test "an output folder that can't be made is reported" with scenarios {
  with_labs(() => {
    outcome = run_command("trio.lab twins.lab")
    expect outcome.exit_code == 3 and outcome.stderr.starts_with("inkclimb: twins.lab")
  })
}
