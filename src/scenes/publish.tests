// Tests a plain `publish`: what goes live, damaged files, lost approvals, and crashes.
import file_details
import io
import server/scenarios {
  check_all_or_nothing, check_concurrent, main_host, power_loss, read_file, remove_file,
  run_command, write_file,
}
import ../main { with_workspace }
import ./helpers/disk {
  Stray, fees_approvals, live_files, names_in, plant, rewind_to_step, write_unsynced,
}
import ./helpers/editor { approve_both, both, refusal, save_both, save_fees }
import ./helpers/messages { discarded, finished, headline, summary }
import ./helpers/samples { prepare_change, publish_raised_fee, write_garbled_pair }

test "both languages go live together, and publishing again changes nothing" with scenarios {
  with_workspace(() => {
    approve_both("fees", 1, "Fees\n$20", "Droits\n20 $")
    save_both("appeals", "Appeals", "Appels")
    expect both("publish").starts_with(headline(1, "now live"))
    expect live_files().keys().join(" ")
      == "contents.txt en/index.html en/section-fees.html fr/index.html fr/section-fees.html"
    expect live_files()["fr/section-fees.html"].contains("<p>20 $</p>")
    expect both("publish").starts_with("Edition 1 is still current")
    expect names_in("guide/editions") == "1"
  })
}

test "wording that's edited after approval waits until it's paired again" with scenarios {
  with_workspace(() => {
    approve_both("fees", 1, "Fees\n$20", "Droits\n20 $")
    _ = both("publish")
    before = live_files()
    is_in_place = each(false, true)
    if is_in_place {
      write_file("guide/drafts/section-fees/en-1.txt", "Fees\n$25")
    } else {
      _ = both("save fees en -", "Fees\n$25")
    }

    _ = both("save fees fr -", "Droits\n25 $")
    _ = both("publish")
    expect live_files() == before

    _ = both("approve fees --en {if is_in_place { 1 } else { 2 }} --fr 2")
    _ = both("publish")
    expect live_files()["en/section-fees.html"].contains("$25")
    expect live_files()["fr/section-fees.html"].contains("25 $")
    expect read_file("guide/editions/1/en/section-fees.html") == before["en/section-fees.html"]
  })
}

test "a publish ends with what's held back, and the translations to do first" with scenarios {
  with_workspace(() => {
    approve_both("fees", 1, "Fees\n$20", "Droits\n20 $")
    approve_both("fees", 2, "Fees\n$5 per [[term:child]]", "Droits\n5 $ par [[term:child]]")
    approve_both(
      "refunds",
      1,
      "Refunds\n[[term:child]] [[forms]]",
      "Remboursements\n[[forms]] [[term:child]]",
    )
    _ = both("save term:child fr -", "enfant\nUn mineur.")
    save_both("appeals", "Appeals", "Appels")
    expect both("publish") == """
      Edition 1 is now live, with 1 section and 0 terms in both languages.

      Held back:
      fees (en 2 = fr 2) waits for term:child; en 1 = fr 1 stands in
      refunds (en 1 = fr 1) waits for term:child, forms

      Translations holding up the most material:
      words  entries  id          next step
         10        3  term:child  translate fr 1 into English
          3        2  forms       write it in both languages
          1        1  appeals     compare en 1 with fr 1, and approve

      """
  })
}

test "a garbled pair that's already approved is published, and can be superseded" with scenarios {
  with_workspace(() => {
    write_garbled_pair()
    expect both("publish") == summary(1, "now live")
    expect live_files()["en/section-fees.html"].contains("<h1>F\u{0}e\u{0}e\u{0}s\u{0}</h1>")
    expect live_files()["fr/section-fees.html"].contains("<h1>Droits&#13;&#13;5 $</h1>")
    expect refusal("approve fees --en 2 --fr 2")
      == "guide/drafts/section-fees/en-2.txt: it has a NUL, as a file in UTF-16 does"

    approve_both("fees", 3, "Fees\r\n\r\n$5\r\n", "Droits\r\n\r\n5 $\r\n")
    _ = both("publish")
    expect live_files()["en/section-fees.html"].contains("<h1>Fees</h1>\n<p>$5</p>")
  })
}

test "a damaged approval stops the publish, and takes nothing down" with scenarios {
  with_workspace(() => {
    approve_both("fees", 1, "Fees\n$20", "Droits\n20 $")
    _ = both("publish")
    before = live_files()
    path = "guide/approvals/section-fees.json"
    write_file(path, (read_file(path) else panic("it was just approved")).replace("$20", "$25"))
    expect refusal(each("publish", "publish --accept-loss"))
      == "{path} is damaged or was edited, so restore it"
    expect live_files() == before
  })
}

test "publishing repairs a live edition that was tampered with" with scenarios {
  with_workspace(() => {
    approve_both("fees", 1, "Fees", "Droits")
    _ = both("publish")
    before = live_files()
    match each(0..4) {
      0 => write_file("guide/editions/1/en/section-fees.html", "Free")
      1 => write_file("guide/editions/1/en/section-extra.html", "Extra")
      2 => remove_file("guide/editions/1/fr/section-fees.html")
      else => main_host().run_function(() => io.remove_tree("guide/editions/1"))
    }

    expect both("publish").starts_with("Edition 2 is now live")
    expect live_files() == before
  })
}

test "a live edition that was moved, with a link left behind, is replaced" with scenarios {
  with_workspace(() => {
    approve_both("fees", 1, "Fees", "Droits")
    _ = both("publish")
    main_host().run_function(() => {
      folder = io.Folder.open_to_edit("guide")
      folder.rename("editions/1", "archive")
      file_details.make_symlink_below(folder, "editions/1", "../archive")
    })

    expect both("publish").starts_with("Edition 2 is now live")
  })
}

test "a publish doesn't replace something else that's named live" with scenarios {
  with_workspace(() => {
    write_file("guide/live", "mine")
    expect refusal("publish") == "guide/live isn't a link to an edition, so move it away"
    expect read_file("guide/live") == "mine"
  })
}

test "a draft that's broken in place is listed, and neither it nor a stray file stops a publish"
    with scenarios {
  with_workspace(() => {
    approve_both("fees", 1, "Fees", "Droits")
    write_file("guide/drafts/section-fees/fr-1.txt", "Droits\n[[")
    write_file("guide/drafts/section-fees.tar", "a backup")
    write_file("guide/approvals/section-fees.json~", "a backup")
    expect both("publish").ends_with("fees  save fr 1 again, since an edit broke it\n")
    expect live_files()["contents.txt"] == "fees en 1 = fr 1\n"
  })
}

test "a link inside the workspace isn't followed, to write or to remove" with scenarios {
  with_workspace(() => {
    write_file("guide/private/notes", "mine")
    main_host().run_function(() => {
      folder = io.Folder.open_to_edit("guide")
      file_details.make_symlink_below(folder, "editions/staging", "../private")
    })

    expect both("publish").starts_with(discarded)
    main_host().run_function(() => {
      folder = io.Folder.open_to_edit("guide")
      file_details.make_symlink_below(folder, "drafts/section-fees", "../private")
    })

    expect refusal("save fees en -", "Fees").ends_with("it's a symbolic link, which isn't followed")
    expect names_in("guide/private") == "notes"
  })
}

test "whatever stands in a draft's or an edition's place, editors can list, publish and save"
    with scenarios {
  set_time_limit(120s)
  with_workspace(() => {
    approve_both("fees", 1, "Fees", "Droits")
    _ = both("save appeals en -", "Appeals")
    _ = both("publish")
    before = live_files()
    place = each(
      "drafts/section-other",
      "drafts/section-fees/en-1.txt",
      "drafts/section-fees/en-2.txt",
      "editions/1",
      "editions/1/fr",
      "editions/1/fr/index.html",
      "editions/2",
      "editions/staging",
    )
    plant(each(Stray.all), place)

    for command in ["status", "publish"] {
      listed = both(command)
      expect listed.contains("translate en 1 into French")
      expect listed.contains(" fees ") == place.starts_with("drafts/section-fees/")
    }

    expect live_files() == before
    _ = both("approve fees --en {save_fees(:en, "Charges")} --fr 1")
    expect not both("publish").contains(" fees ")
    expect live_files()["en/section-fees.html"].contains("<h1>Charges</h1>")
  })
}

test "a lost approval stops the publish until the pair is approved again" with scenarios {
  with_workspace(() => {
    backup = publish_raised_fee()
    before = live_files()
    if each(false, true) { write_file(fees_approvals, backup) } else { remove_file(fees_approvals) }
    expect refusal("publish").contains("fees (en 2 = fr 2)")
    expect live_files() == before and names_in("guide/editions") == "1"

    expect both("approve fees --en 2 --fr 2") == "Approved fees as en 2 = fr 2.\n"
    expect both("publish") == summary(1, "still current", "2 sections")
  })
}

test "whichever approvals are lost, a publish is refused exactly if the live pair's is one"
    with scenarios {
  set_time_limit(120s)
  with_workspace(() => {
    for number in 1..=2 { save_both("fees", "Fees {number}", "Droits {number}") }
    approve_both("term:fees", 1, "fees", "droits")

    // Each pair shares a number with the next, and the first has the same numbers as the term's.
    pairs = [(1, 1), (2, 1), (2, 2)]
    live_at = each(0..3)
    for at, (english, french) in pairs {
      _ = both("approve fees --en {english} --fr {french}")
      if at == live_at { _ = both("publish") }
    }

    before = live_files()
    is_kept = [each(false, true), each(false, true), each(false, true)]
    remove_file(fees_approvals)
    for at, (english, french) in pairs {
      if is_kept[at] { _ = both("approve fees --en {english} --fr {french}") }
    }

    if is_kept[live_at] {
      _ = both("publish")
    } else {
      expect refusal("publish").contains("fees (en {pairs[live_at].0} = fr {pairs[live_at].1})")
      expect live_files() == before and names_in("guide/editions") == "1"
    }
  })
}

test "a publish that's refused for a loss names every lost pair, and the ways on" with scenarios {
  with_workspace(() => {
    _ = publish_raised_fee()
    remove_file(fees_approvals)
    remove_file("guide/approvals/section-apply.json")
    expect refusal("publish")
      == "these live pairs have lost their approval: apply (en 1 = fr 1), fees (en 2 = fr 2). "
        + "For each, restore the file in approvals/ or approve the pair again, "
        + "or else use `publish --accept-loss`"
  })
}

test "accepting a loss goes by the approvals that are left" with scenarios {
  with_workspace(() => {
    backup = publish_raised_fee()
    expect both("publish --accept-loss").starts_with("Edition 1 is still current")
    write_file(fees_approvals, backup)
    expect both("publish --accept-loss") == """
      Edition 2 is now live, with 2 sections and 0 terms in both languages.

      Translations holding up the most material:
      words  entries  id    next step
          6        1  fees  compare en 2 with fr 2, and approve

      """
    expect live_files()["en/section-fees.html"].contains("$5")
    expect both("publish").starts_with("Edition 2 is still current")
  })
}

test "a refused publish recovers first, and goes by the edition that's then live" with scenarios {
  with_workspace(() => {
    prepare_change(is_first: false)
    before = live_files()
    _ = both("publish")
    after = live_files()
    step = each(1, 2, 3)
    rewind_to_step(step)
    remove_file(fees_approvals)

    outcome = run_command("guide publish")
    expect outcome.exit_code == 1
    power_loss()
    if step == 3 {
      expect outcome.stdout == finished
      expect outcome.stderr.contains(": fees (en 2 = fr 2).")
      expect live_files() == after and names_in("guide/editions") == "1 2"
    } else {
      expect outcome.stdout == discarded
      expect outcome.stderr.contains(": fees (en 1 = fr 1).")
      expect live_files() == before and names_in("guide/editions") == "1"
    }
  })
}

test "no failure lets a publish past a lost approval" with scenarios {
  set_time_limit(120s)
  with_workspace(() => {
    write_file(fees_approvals, publish_raised_fee())
    before = live_files()
    expect simulate(() => run_command("guide publish")).exit_code != 0
    expect live_files() == before and names_in("guide/editions") == "1"
  })
}

test "a publish takes turns with the approval that lets it through" with scenarios {
  with_workspace(() => {
    write_file(fees_approvals, publish_raised_fee())
    check_concurrent("guide publish", "guide approve fees --en 2 --fr 2")
  })
}

test "nothing counts as lost if the live edition has no manifest" with scenarios {
  with_workspace(() => {
    write_file(fees_approvals, publish_raised_fee())
    place = each("editions/1", "editions/1/contents.txt")
    if each(false, true) {
      plant(each(Stray.all), place)
    } else {
      main_host().run_function(() => io.Folder.open_to_edit("guide").remove_tree(place))
    }

    expect both("publish").starts_with("Edition 2 is now live")
  })
}

// A kill at each file operation also shows what a reader would find at that moment.
test "whatever fails, readers have all of the old editions or all of the new" with scenarios {
  set_time_limit(120s)
  with_workspace(() => {
    prepare_change(is_first: each(false, true))
    before = live_files()
    outcome = simulate(() => run_command("guide publish"))
    after_crash = live_files()

    recovery = both("recover")
    power_loss()
    recovered = live_files()
    expect not names_in("guide").contains("next")
      and not names_in("guide/editions").contains("staging")

    _ = both("publish")
    after = live_files()
    expect after.size == 7 and after["contents.txt"] == "fees en 2 = fr 2\nterm:child en 1 = fr 1\n"
    expect after_crash == before or after_crash == after
    expect recovered == if recovery.starts_with("Finished") { after } else { after_crash }
    if outcome.exit_code == 0 { expect after_crash == after }
  })
}

test "a publish is all or nothing, even if the recovery after it is interrupted" with scenarios {
  set_time_limit(120s)
  with_workspace(() => {
    prepare_change(is_first: false)
    check_all_or_nothing("guide publish")
  })
}

test "a power cut can't take away the approval of a pair that's live" with scenarios {
  with_workspace(() => {
    save_both("fees", "Fees", "Droits")
    simulate(() => _ = run_command("guide approve fees --en 1 --fr 1"))
    _ = both("publish")
    power_loss()
    expect both("publish").starts_with("Edition 1 is still current")
  })
}

test "a power cut can't take away a restored approval whose pair is live" with scenarios {
  with_workspace(() => {
    approve_both("fees", 1, "Fees", "Droits")
    path = "approvals/section-fees.json"
    write_unsynced(path, read_file("guide/{path}") else panic("it was just approved"))
    _ = both("publish")
    power_loss()
    expect both("publish").starts_with("Edition 1 is still current")
  })
}

test "a publish takes turns with every other command" with scenarios {
  set_time_limit(120s)
  with_workspace(() => {
    prepare_change(is_first: false)
    save_both("appeals", "Appeals", "Appels")
    write_file("late.txt", "Late fees")
    other =
      each("publish", "recover", "status", "save fees en late.txt", "approve appeals --en 1 --fr 1")
    check_concurrent("guide publish", "guide {other}")
  })
}
