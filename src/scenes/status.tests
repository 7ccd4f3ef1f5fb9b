// Tests `status`, and with it the list of what's waiting.
import file_details
import io
import server/scenarios { main_host, remove_file, write_file }
import ../main { with_workspace }
import ./helpers/disk { fees_approvals, rewind_to_step }
import ./helpers/editor { approve_both, both, refusal, save_both }
import ./helpers/messages { no_interruption, nothing_outstanding }
import ./helpers/samples {
  Sample, apply, approve_samples, first_fee, hours, prepare_change, publish_raised_fee, raised_fee,
  write_garbled_pair,
}

test "status and recover say whether a publish is due, and don't make one" with scenarios {
  with_workspace(() => {
    approve_both("fees", 1, "Fees", "Droits")
    expect both("status")
      == "Nothing is live. Publishing would show 1 section and 0 terms.\n{nothing_outstanding}"
    _ = both("publish")
    expect both("status").starts_with("Edition 1 is still current")
    approve_both("term:child", 1, "child", "enfant")
    outdated =
      "Edition 1 is out of date. Publishing would show 1 section and 1 term.\n{nothing_outstanding}"
    expect both("recover") == no_interruption + outdated
    expect both("status") == outdated
  })
}

test "the list doesn't ask for an approval that would be refused" with scenarios {
  with_workspace(() => {
    approve_both("appeals", 1, "Appeals", "Appels")
    approve_both("fees", 1, "Fees", "Droits")
    save_both("fees", "Fees\n[[appeals]]", "Droits de retard")
    expect both("status")
      .ends_with("fees  revise en 2 or fr 2, since only the English refers to appeals\n")
    expect refusal("approve fees --en 2 --fr 2")
      == "can't approve fees: only the English refers to appeals"

    _ = both("save fees fr -", "Droits\n[[appeals]]")
    expect both("status").ends_with("fees  compare en 2 with fr 3, and approve\n")
    _ = both("approve fees --en 2 --fr 3")
    expect both("status").ends_with(nothing_outstanding)
  })
}

test "the list doesn't ask for drafts that an approved pair has superseded" with scenarios {
  with_workspace(() => {
    approve_both("fees", 1, "Fees\n$20", "Droits\n20 $")
    approve_both("fees", 2, "Fees\n$25", "Droits\n25 $")
    for name in ["en-2.txt", "fr-2.txt"] { remove_file("guide/drafts/section-fees/{name}") }
    expect both("status").ends_with(nothing_outstanding)
  })
}

test "a link among the drafts doesn't stop the list" with scenarios {
  with_workspace(() => {
    approve_both("fees", 1, "Fees", "Droits")
    _ = both("save appeals en -", "Appeals")
    main_host().run_function(() => {
      folder = io.Folder.open_to_edit("guide")
      file_details.make_symlink_below(folder, "drafts/section-charges", "section-fees")
    })

    expect both(each("status", "publish")).ends_with("appeals  translate en 1 into French\n")
  })
}

test "a garbled draft is listed as broken, unless it's in the newest pair or older" with scenarios {
  with_workspace(() => {
    write_garbled_pair()
    remove_file("guide/drafts/section-fees/fr-2.txt")
    (number, is_edited) = (each(1, 2, 3), each(false, true))
    text = if is_edited { "Droits\r\r9 $\r" } else { "Droits\r\r5 $\r" }
    write_file("guide/drafts/section-fees/fr-{number}.txt", text)
    if number == 1 or (number == 2 and not is_edited) {
      expect both("status").ends_with(nothing_outstanding)
    } else {
      expect both("status").ends_with("fees  save fr {number} again, since an edit broke it\n")
    }
  })
}

test "status and recover say that publishing is stopped" with scenarios {
  with_workspace(() => {
    write_file(fees_approvals, publish_raised_fee())
    stopped = """
      Edition 1 is out of date. Publishing would show 2 sections and 0 terms.

      Publishing is stopped, since these live pairs have lost their approval:
      fees (en 2 = fr 2)

      Translations holding up the most material:
      words  entries  id    next step
          6        1  fees  compare en 2 with fr 2, and approve

      """
    expect both("status") == stopped
    expect both("recover") == no_interruption + stopped
  })
}

test "lost pairs are listed in the order of the manifest, before what's held back" with scenarios {
  with_workspace(() => {
    for name in ["term:a", "10", "9"] { approve_both(name, 1, "Title", "Titre") }
    approve_both("apply", 1, "Apply\n[[9]]", "Demande\n[[9]]")
    _ = both("publish")
    for slug in ["term-a", "section-10", "section-9"] { remove_file("guide/approvals/{slug}.json") }
    expect both("status").starts_with("""
      Edition 1 is out of date. Publishing would show 0 sections and 0 terms.

      Publishing is stopped, since these live pairs have lost their approval:
      9 (en 1 = fr 1)
      10 (en 1 = fr 1)
      term:a (en 1 = fr 1)

      Held back:
      apply (en 1 = fr 1) waits for 9
      """)
  })
}

test "status goes by the edition that readers have, and recover by the one it finishes"
    with scenarios {
  with_workspace(() => {
    prepare_change(is_first: false)
    _ = both("publish")
    rewind_to_step(3)
    remove_file(fees_approvals)
    expect both("status").contains("their approval:\nfees (en 1 = fr 1)\n\n")
    expect both("recover").contains("their approval:\nfees (en 2 = fr 2)\n\n")
  })
}

// Leaves nothing live, and each entry unfinished in its own way. The newest pair of fees waits for
// term:child, hours has only French, the two sides of apply differ, and late's French is broken.
fn prepare_uneven_drafts() {
  approve_samples([
    first_fee,
    Sample {
      ..raised_fee,
      english: "Fees\n\nThe fee is $9 per [[term:child]].\n",
      french: "Droits\n\nLes droits sont de 9 $ par [[term:child]].\n",
    },
  ])
  _ = both("save hours fr -", hours.french)
  save_both("apply", "Apply\n\nSee [[fees]] first.\n", "Demande\n\nÉcrivez.\n")
  _ = both("save late en -", "Late\n\nPay more.\n")
  write_file("guide/drafts/section-late/fr-1.txt", "Retard\n\nVoir [[fees\n")
}

test "each unfinished entry gets its own step, and no other command gets past that step"
    with scenarios {
  with_workspace(() => {
    prepare_uneven_drafts()
    expect both("status") == """
      Nothing is live. Publishing would show 1 section and 0 terms.

      Held back:
      fees (en 2 = fr 2) waits for term:child; en 1 = fr 1 stands in

      Translations holding up the most material:
      words  entries  id          next step
          8        2  term:child  write it in both languages
          6        1  hours       translate fr 1 into English
          4        1  apply       revise en 1 or fr 1, since only the English refers to fees
          3        1  late        save fr 1 again, since an edit broke it

      """

    expect both("save hours fr -", hours.french) == "Already saved hours as fr 1.\n"
    expect refusal("approve apply --en 1 --fr 1").contains("fees")
    expect both("approve fees --en 1 --fr 1")
      == "Approved fees as en 1 = fr 1, but en 2 = fr 2 is newer.\n"
    expect refusal("publish --only fees").contains("term:child")
    expect both("history hours") == "No pairs.\n"

    // This approval doesn't match its checksum.
    write_file(
      "guide/approvals/section-hours.json",
      `{"approvals": [{"english": {"revision": 1, "text": "Hours\n\nWe open at 8.\n"}, `
        + `"french": {"revision": 1, "text": "Heures\n\nNous ouvrons à 9 h.\n"}, `
        + `"checksum": "cb15c5e46abd1e21e993219ac02f694f6ce26ab86ffc0233acd237df63cca073"}]}`,
    )
    expect refusal("publish --accept-loss").contains("section-hours.json")
  })
}
