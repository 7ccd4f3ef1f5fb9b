// Tests `withdraw`, `retire` and `reinstate`, which share one record and one check for knock-on
// changes.
import io
import server/scenarios {
  check_all_or_nothing, check_concurrent, main_host, power_loss, read_file, remove_file,
  run_command, write_file,
}
import ../main { with_workspace }
import ./helpers/disk {
  Stray, fees_approvals, live_files, names_in, plant, removals_file, write_unsynced,
}
import ./helpers/editor { approve_both, both, refusal, save_both }
import ./helpers/samples { apply, publish_manual, publish_raised_fee, rebate }

test "a wrong fee is withdrawn and a repealed section retired, and a backup undoes neither"
    with scenarios {
  with_workspace(() => {
    publish_manual()
    backups = [fees_approvals, "guide/approvals/section-rebate.json"].map(
      path => (path, read_file(path) else panic("it was just approved"))
    )
    expect both("withdraw fees --en 2 --fr 2")
      == "Withdrew fees (en 2 = fr 2).\nfees will go back to en 1 = fr 1.\n"
    expect refusal("retire rebate").contains("start")
    expect both("retire rebate --accept-knock-on")
      == "Retired rebate.\napply will be left out.\nrebate will be left out.\nstart will be left out.\n"

    for (path, text) in backups { write_file(path, text) }
    expect both("publish") == """
      Edition 2 is now live, with 1 section and 0 terms in both languages.

      Held back:
      apply (en 1 = fr 1) waits for rebate (retired)
      start (en 1 = fr 1) waits for apply

      Translations holding up the most material:
      words  entries  id     next step
         10        2  apply  revise it, since rebate is retired
          7        1  fees   revise en 2 or fr 2, since that pair was withdrawn

      """
    expect both("history fees") == "en 2 = fr 2: withdrawn\nen 1 = fr 1: approved, live\n"
    expect both("reinstate rebate") == "Reinstated rebate.\n"
    expect both("status") == """
      Edition 2 is out of date. Publishing would show 4 sections and 0 terms.

      Translations holding up the most material:
      words  entries  id    next step
          7        1  fees  revise en 2 or fr 2, since that pair was withdrawn

      """
  })
}

test "a withdrawn pair comes down at the next publish, and isn't lost" with scenarios {
  with_workspace(() => {
    _ = publish_raised_fee()
    before = live_files()
    expect both("withdraw fees --en 2 --fr 2")
      == "Withdrew fees (en 2 = fr 2).\nfees will go back to en 1 = fr 1.\n"
    expect live_files() == before and not both("status").contains("stopped")

    expect both(each("publish", "publish --accept-loss")).starts_with("Edition 2 is now live")
    expect live_files()["contents.txt"] == "apply en 1 = fr 1\nfees en 1 = fr 1\n"
  })
}

test "only a pair that was once approved can be withdrawn" with scenarios {
  with_workspace(() => {
    backup = publish_raised_fee()
    expect refusal("withdraw fees --en 2 --fr 1") == "fees (en 2 = fr 1) was never approved"
    expect refusal("withdraw late --en 1 --fr 1") == "late (en 1 = fr 1) was never approved"
    expect run_command("guide withdraw fees --en 2").exit_code == 2
    expect read_file(removals_file) is none

    // This one has lost its approval, but it's still live.
    write_file(fees_approvals, backup)
    expect both("withdraw fees --en 2 --fr 2") == "Withdrew fees (en 2 = fr 2).\n"
    expect both("publish").starts_with("Edition 2 is now live")

    recorded = read_file(removals_file)
    expect both("withdraw fees --en 2 --fr 2") == "Withdrew fees (en 2 = fr 2).\n"
    expect read_file(removals_file) == recorded
  })
}

test "a retired entry stays out of editions until it's reinstated" with scenarios {
  with_workspace(() => {
    _ = publish_raised_fee()
    before = live_files()
    expect both("retire apply") == "Retired apply.\napply will be left out.\n"
    expect live_files() == before and not both("status").contains("stopped")
    _ = both(each("publish", "publish --accept-loss"))
    expect live_files()["contents.txt"] == "fees en 2 = fr 2\n"

    expect both("save apply en -", "How to apply\n[[fees]]") == "Saved apply as en 2.\n"
    expect refusal("approve apply --en 2 --fr 1")
      == "can't approve apply: it's retired, so reinstate it first"

    expect both("reinstate apply") == "Reinstated apply.\n"
    expect live_files()["contents.txt"] == "fees en 2 = fr 2\n"
    _ = both("publish")
    expect live_files() == before
  })
}

test "an entry can be retired if there's any trace of it, and that can be repeated" with scenarios {
  with_workspace(() => {
    approve_both("fees", 1, "Fees", "Droits")
    trace = each("drafts", "approvals", "live")
    if trace == "live" { _ = both("publish") }
    if trace != "approvals" { remove_file(fees_approvals) }
    if trace != "drafts" {
      main_host().run_function(() => io.remove_tree("guide/drafts/section-fees"))
    }

    expect both("reinstate fees") == "Reinstated fees.\n" and read_file(removals_file) is none
    expect both("retire fees").starts_with("Retired fees.\n")
    _ = both("publish")
    recorded = read_file(removals_file)
    expect both("retire fees") == "Retired fees.\n" and read_file(removals_file) == recorded
    for _ in 0..2 { expect both("reinstate fees") == "Reinstated fees.\n" }
  })
}

test "an entry that's only referred to can't be retired or reinstated, and has no history"
    with scenarios {
  with_workspace(() => {
    approve_both("term:late", 1, "late\n[[late]]", "tardif\n[[late]]")
    if each(false, true) { plant(each(Stray.all), "drafts/section-late") }
    expect refusal("{each("retire", "reinstate", "history")} late")
      == "late was never saved or approved"
    expect read_file(removals_file) is none
  })
}

test "a removal that changes other entries has to be accepted" with scenarios {
  with_workspace(() => {
    publish_manual()
    (command, done) = each(
      ("retire rebate", "Retired rebate.\n"),
      ("withdraw rebate --en 1 --fr 1", "Withdrew rebate (en 1 = fr 1).\n"),
    )
    expect refusal(command)
      == "other entries would change: apply would be left out, start would be left out. "
        + "To go ahead, add `--accept-knock-on`"
    expect read_file(removals_file) is none

    expect both("{command} --accept-knock-on")
      == "{done}apply will be left out.\nrebate will be left out.\nstart will be left out.\n"
    expect both(command) == done
  })
}

test "going back is a knock-on change too, even to other wording under the same numbers"
    with scenarios {
  with_workspace(() => {
    approve_both("term:a", 1, "a", "a")
    for name in ["10", "9", "held"] { approve_both(name, 1, "Old\n[[9]]", "Ancien\n[[9]]") }
    approve_both("10", 2, "New\n[[term:a]]", "Nouveau\n[[term:a]]")
    approve_both("held", 2, "New\n[[term:a]] [[unwritten]]", "Nouveau\n[[term:a]] [[unwritten]]")
    for language in ["en", "fr"] {
      write_file("guide/drafts/section-9/{language}-1.txt", "Edited\n[[term:a]]")
    }

    _ = both("approve 9 --en 1 --fr 1")
    expect refusal("retire term:a")
      .contains(": 9 would go back to en 1 = fr 1, 10 would go back to en 1 = fr 1. ")
    expect both("retire term:a --accept-knock-on") == """
      Retired term:a.
      9 will go back to en 1 = fr 1.
      10 will go back to en 1 = fr 1.
      term:a will be left out.

      """
  })
}

test "knock-on changes can't be judged while another entry's approvals are damaged" with scenarios {
  with_workspace(() => {
    publish_manual()
    write_file(fees_approvals, "damaged")
    expect refusal("retire start") == "{fees_approvals} is damaged or was edited, so restore it"
  })
}

test "a damaged record of withdrawals stops the publish, and isn't overwritten" with scenarios {
  with_workspace(() => {
    _ = publish_raised_fee()
    before = live_files()
    _ = both("withdraw fees --en 2 --fr 2")
    recorded = read_file(removals_file) else panic("a pair was just withdrawn")
    damaged = each(Text(""), recorded.replace("fees", "feed"))
    write_file(removals_file, damaged)
    for command in [
      "publish",
      "publish --accept-loss",
      "status",
      "save fees en -",
      "approve fees --en 2 --fr 2",
      "withdraw fees --en 1 --fr 1",
      "retire apply",
      "reinstate apply",
      "history apply",
    ] {
      expect refusal(command, "Fees") == "{removals_file} is damaged or was edited, so restore it"
    }

    expect live_files() == before and read_file(removals_file) == damaged
  })
}

test "nothing in the place of removals.json passes for an empty record" with scenarios {
  with_workspace(() => {
    plant(each(Stray.all), "removals.json")
    expect refusal("publish --accept-loss").contains("removals.json")
    expect names_in("guide/editions") == ""
  })
}

test "a power cut can't take away a restored withdrawal that readers have seen" with scenarios {
  with_workspace(() => {
    _ = publish_raised_fee()
    _ = both("withdraw fees --en 2 --fr 2")
    write_unsynced("removals.json", read_file(removals_file) else panic("it was just written"))
    _ = both("publish")
    power_loss()
    expect both("publish").starts_with("Edition 2 is still current")
  })
}

test "withdrawing, retiring and reinstating are all or nothing, whatever fails" with scenarios {
  set_time_limit(120s)
  with_workspace(() => {
    approve_both("fees", 1, "Fees", "Droits")
    command = each("withdraw fees --en 1 --fr 1", "retire fees", "reinstate fees")
    if command == "reinstate fees" { _ = both("retire fees") }
    check_all_or_nothing("guide {command}")
  })
}

test "a retirement takes turns with the commands that it affects" with scenarios {
  set_time_limit(120s)
  with_workspace(() => {
    approve_both("fees", 1, "Fees", "Droits")
    save_both("apply", "Apply\n[[fees]]", "Demande\n[[fees]]")
    other = each(
      "publish",
      "withdraw fees --en 1 --fr 1",
      "reinstate fees",
      "approve fees --en 1 --fr 1",
      "approve apply --en 1 --fr 1",
    )
    check_concurrent("guide retire fees", "guide {other}")
  })
}
