// Tests `approve`.
import tasks
import server/scenarios {
  check_all_or_nothing, check_concurrent, read_file, run_command, write_file,
}
import ../main { with_workspace }
import ./helpers/disk { fees_approvals, live_files }
import ./helpers/editor { approve_both, both, refusal, save_both }
import ./helpers/samples { publish_raised_fee }

test "approving says whether the pair is the newest" with scenarios {
  with_workspace(() => {
    save_both("fees", "Fees\n$20", "Droits\n20 $")
    _ = both("save fees en -", "Fees\nIt's $20")
    expect both("approve fees --en 2 --fr 1") == "Approved fees as en 2 = fr 1.\n"
    expect both("approve fees --en 1 --fr 1")
      == "Approved fees as en 1 = fr 1, but en 2 = fr 1 is newer.\n"
  })
}

test "an approval needs two revisions that refer to the same entries" with scenarios {
  with_workspace(() => {
    save_both("fees", "Fees\n[[appeals]]", "Droits\n[[refunds]]")
    expect refusal("approve fees --en 1 --fr 1")
      == "can't approve fees: only the English refers to appeals, and only the French refers to refunds"
    expect refusal("approve fees --en 1 --fr 2") == "fees has no French revision 2"
    expect refusal("approve other --en 1 --fr 1") == "other has no English revision 1"
    expect run_command("guide approve fees --en 0 --fr 1").exit_code == 2
    expect read_file("guide/approvals/section-fees.json") is none
  })
}

test "a damaged record of approvals isn't overwritten" with scenarios {
  with_workspace(() => {
    save_both("fees", "Fees", "Droits")
    write_file("guide/approvals/section-fees.json", "damaged")
    expect refusal("approve fees --en 1 --fr 1")
      == "guide/approvals/section-fees.json is damaged or was edited, so restore it"
    expect refusal("save fees en -", "Late fees") == refusal("approve fees --en 1 --fr 1")
    expect read_file("guide/approvals/section-fees.json") == "damaged"
  })
}

test "approving withdrawn numbers brings back that wording, and a backup brings back no other"
    with scenarios {
  with_workspace(() => {
    _ = publish_raised_fee()
    backup = read_file(fees_approvals) else panic("it was just approved")
    _ = both("withdraw fees --en 2 --fr 2")
    expect both("approve fees --en 1 --fr 1") == "Approved fees as en 1 = fr 1.\n"

    write_file("guide/drafts/section-fees/en-2.txt", "Fees\n\nThe fee is $7.\n")
    expect both("approve fees --en 2 --fr 2") == "Approved fees as en 2 = fr 2.\n"
    _ = both("publish")
    expect live_files()["en/section-fees.html"].contains("$7")

    write_file(fees_approvals, backup)
    expect refusal("publish").contains("lost their approval: fees (en 2 = fr 2).")
    _ = both("publish --accept-loss")
    expect live_files()["en/section-fees.html"].contains("$5")
  })
}

test "an approval is all or nothing, whatever fails" with scenarios {
  with_workspace(() => {
    save_both("fees", "Fees", "Droits")
    _ = both("approve fees --en 1 --fr 1")
    save_both("fees", "Late fees", "Droits de retard")
    check_all_or_nothing("guide approve fees --en 2 --fr 2")
  })
}

test "approving withdrawn numbers is all or nothing, whatever fails" with scenarios {
  set_time_limit(120s)
  with_workspace(() => {
    approve_both("fees", 1, "Fees", "Droits")
    _ = both("withdraw fees --en 1 --fr 1")
    write_file("guide/drafts/section-fees/en-1.txt", each("Fees", "Charges"))
    check_all_or_nothing("guide approve fees --en 1 --fr 1", reads: ["guide status"])
  })
}

test "two approvals at once are both kept" with scenarios {
  with_workspace(() => {
    save_both("fees", "Fees", "Droits")
    save_both("fees", "Late fees", "Droits de retard")
    check_concurrent("guide approve fees --en 1 --fr 1", "guide approve fees --en 2 --fr 2")
  })
}

test "three editors who approve at once beside a publish all keep their pairs" with scenarios {
  with_workspace(() => {
    for number in 1..=3 { save_both("fees", "Fees {number}", "Droits {number}") }
    commands: List<Text> = [
      "approve fees --en 1 --fr 1",
      "approve fees --en 2 --fr 2",
      "approve fees --en 3 --fr 3",
      "publish",
    ]
    simulate(only: [], () => _ = tasks.map(commands, command => both(command)))

    recorded = read_file("guide/approvals/section-fees.json") else ""
    expect [1, 2, 3].all(number => recorded.count("Fees {number}") == 1)
    _ = both("publish")
    expect live_files()["contents.txt"] == "fees en 3 = fr 3\n"
  })
}
