// These tests run the real main on a simulated machine, in a workspace named guide.
import server/scenarios {
  CommandResult, check_all_or_nothing, check_concurrent, read_file, run_command, write_file,
}

fn with_workspace(scene: fn()) {
  scenarios.run(main, autostart: false, () => {
    expect run_command("guide init") == CommandResult {}
    scene()
  })
}

// Runs a command that has to succeed, and returns what it prints.
fn both(command: Str, input: Str = "") -> Text {
  outcome = run_command("guide {command}", input: input)
  expect outcome.stderr == "" and outcome.exit_code == 0
  outcome.stdout
}

// Runs a command that has to fail, and returns its message.
fn refusal(command: Str, input: [u8] = []) -> Text {
  outcome = run_command("guide {command}", input: input)
  expect outcome.stdout == "" and outcome.exit_code == 1
  outcome.stderr.trim_prefix("both: ").trim_end()
}

test "each language numbers its own revisions" with scenarios {
  with_workspace(() => {
    write_file("fees.txt", "Fees\n$20")
    expect both("save fees en fees.txt") == "Saved fees as en 1.\n"
    expect both("save fees en -", "Fees\n$25") == "Saved fees as en 2.\n"
    expect both("save fees en -", "Fees\n$25") == "Already saved fees as en 2.\n"
    expect both("save fees fr -", "Droits") == "Saved fees as fr 1.\n"
    expect both("save term:fees en -", "fees") == "Saved term:fees as en 1.\n"
    expect both("init") == ""
    expect read_file("guide/drafts/section-fees/en-1.txt") == "Fees\n$20"
  })
}

test "stray files aren't taken for revisions, and 10 comes after 9" with scenarios {
  with_workspace(() => {
    for name in ["en-9.txt", "en-10.txt", "en-11.txt~", "en-012.txt", "13.txt", "fr-14.txt"] {
      write_file("guide/drafts/section-fees/{name}", "Old")
    }

    expect both("save fees en -", "Fees") == "Saved fees as en 11.\n"
  })
}

test "a bad draft is refused" with scenarios {
  with_workspace(() => {
    expect refusal("save fees en -", "Fees\n\n[[a") == "-: line 3: a [[ or ]] has no partner"
    expect refusal("save fees fr -", [0xe9]) == "-: it isn't UTF-8"
    expect refusal("save fees en nowhere") == "nowhere: no such file or folder"
    expect refusal("save ../fees en -", "Fees").contains("isn't an id")
    expect run_command("guide save fees de -").exit_code == 2
    expect read_file("guide/drafts/section-fees/en-1.txt") is none
  })
}

test "someone else's folder is left alone" with scenarios {
  scenarios.run(main, autostart: false, files: [("guide/notes", "mine")], () => {
    expect refusal("init").contains("empty")
    expect refusal("save fees en -", "Fees") == "guide isn't a workspace, which `init` makes"
  })
}

test "a save is all or nothing, whatever fails" with scenarios {
  with_workspace(() => {
    _ = both("save fees en -", "Fees")
    check_all_or_nothing("guide save fees en -", input: "Late fees")
  })
}

test "two editors who save at once each get a revision" with scenarios {
  with_workspace(() => {
    command = "guide save fees en -"
    check_concurrent(command, command, first_input: "Fees", second_input: "Charges")
  })
}

fn save_both(name: Str, english: Str, french: Str) {
  _ = both("save {name} en -", english)
  _ = both("save {name} fr -", french)
}

test "approving says whether the pair is the newest" with scenarios {
  with_workspace(() => {
    save_both("fees", "Fees\n$20", "Droits\n20 $")
    _ = both("save fees en -", "Fees\nIt's $20")
    expect both("approve fees --en 2 --fr 1") == "Approved fees as en 2 = fr 1.\n"
    expect both("approve fees --en 1 --fr 1")
      == "Approved fees as en 1 = fr 1, but en 2 = fr 1 is newer.\n"
  })
}

test "an approval needs two revisions that refer to the same entries" with scenarios {
  with_workspace(() => {
    save_both("fees", "Fees\n[[appeals]]", "Droits\n[[refunds]]")
    expect refusal("approve fees --en 1 --fr 1")
      == "can't approve fees: only the English refers to appeals, and only the French refers to refunds"
    expect refusal("approve fees --en 1 --fr 2") == "fees has no French revision 2"
    expect refusal("approve other --en 1 --fr 1") == "other has no English revision 1"
    expect run_command("guide approve fees --en 0 --fr 1").exit_code == 2
    expect read_file("guide/approvals/section-fees.json") is none
  })
}

test "a damaged record of approvals isn't overwritten" with scenarios {
  with_workspace(() => {
    save_both("fees", "Fees", "Droits")
    write_file("guide/approvals/section-fees.json", "damaged")
    expect refusal("approve fees --en 1 --fr 1")
      == "guide/approvals/section-fees.json is damaged or was edited, so restore it"
    expect read_file("guide/approvals/section-fees.json") == "damaged"
  })
}

test "an approval is all or nothing, whatever fails" with scenarios {
  with_workspace(() => {
    save_both("fees", "Fees", "Droits")
    _ = both("approve fees --en 1 --fr 1")
    save_both("fees", "Late fees", "Droits de retard")
    check_all_or_nothing("guide approve fees --en 2 --fr 2")
  })
}

test "two approvals at once are both kept" with scenarios {
  with_workspace(() => {
    save_both("fees", "Fees", "Droits")
    save_both("fees", "Late fees", "Droits de retard")
    check_concurrent("guide approve fees --en 1 --fr 1", "guide approve fees --en 2 --fr 2")
  })
}
