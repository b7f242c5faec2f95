// These tests run the real main on a simulated machine.
import server/scenarios { CommandResult, run_command, write_file }

const settings = "--minimum 3 --neighbors neighbors.csv"

// Every form has other answers, which say where it was filed.
fn file_forms(district: Str, first: Int, count: Int) {
  for number in first..first + count {
    write_file("census/{district}/{number}.txt", "{district} {number}")
  }
}

fn with_census(scene: fn()) {
  scenarios.run(main, autostart: false, () => {
    write_file("neighbors.csv", "place,neighbor\nN/Bay,N/Cape\n")
    file_forms("N/Bay/Shore", 1, 1)
    file_forms("N/Cape/Point", 1, 2)
    file_forms("N/Town/East", 1, 3)
    scene()
  })
}

test "the report records each decision, group and withheld file" with scenarios {
  with_census(() => {
    write_file("neighbors.csv", "place,neighbor\nN/Bay,N/Cape\nN/Bay,N/Twon\n")
    write_file("census/N/crew\nnotes", "not a form")
    file_forms("N/Town/West", 1, 1)
    for path in ["S/A/a/1", "S/A/a/2", "S/B/a/1"] { write_file("census/{path}", "the same") }

    printed = run_command("census {settings}").stdout
    (head, some(released)) = printed.cut_text("\n\nReleased\n") else panic("a section is missing")
    expect released.lines().size == 10
    expect released.starts_with(`  "N/Bay/Shore/1.txt" -> "N/pool-1/`)
    expect head == """
      Dry run: 10 households in 3 groups, 1 file withheld
      Minimum: 3 households
      PRIVATE: this report undoes the pooling. Never share it with researchers.

      Warnings
        The neighbor table names "N/Twon", which has no questionnaires.
        "S/pool-1" is too small if its identical files are copies of one form.

      Decisions
        Lifted "N/Town/West" (1) to "N/Town", along with "N/Town/East" (3): no neighbor or small group was left there.
        Pooled "N/Bay/Shore" (1) with "N/Cape/Point" (2): "N/Bay" neighbors "N/Cape".
        Lifted "S/A/a" (2), "S/B/a" (1) into one pool in "S": none has a neighbor there.

      Groups
        "N/Town/pool-1": 4 households
          from "N/Town/East": 3
          from "N/Town/West": 1
        "N/pool-1": 3 households
          from "N/Bay/Shore": 1
          from "N/Cape/Point": 2
        "S/pool-1": 3 households
          from "S/A/a": 2
          from "S/B/a": 1

      Withheld
        "N/crew\\nnotes": it isn't directly in a district's folder
      """
  })
}

test "bad input is refused" with scenarios {
  with_census(() => {
    expect run_command("census --minimum 0 --neighbors neighbors.csv").exit_code == 2
    expect run_command("nowhere {settings}")
      == CommandResult { exit_code: 1, stderr: "settlepool: \"nowhere\": no such file or folder\n" }
    expect run_command("census/N {settings}")
      == refusal(`"census/N" has no questionnaires in REGION/SETTLEMENT/DISTRICT`)

    write_file("neighbors.csv", "place,neighbor\nN,N\n")
    expect run_command("census {settings}")
      == refusal(`"neighbors.csv": overlapping places can't be neighbors: N and N`)
  })
}

fn refusal(message: Str) -> CommandResult {
  CommandResult { exit_code: 2, stderr: "settlepool: {message}\n" }
}
