// Tests `save`: what it refuses, how it numbers revisions, and that none is lost.
import io
import server/scenarios {
  check_all_or_nothing, check_concurrent, main_host, power_loss, read_file, remove_file,
  run_command, write_file,
}
import ../entry { Language }
import ../main { with_workspace }
import ./helpers/disk { Stray, fees_approvals, live_files, names_in, plant, write_unsynced }
import ./helpers/editor { approve_both, both, refusal, save_both, save_fees }
import ./helpers/messages { nothing_outstanding, summary }
import ./helpers/samples { publish_three }

test "a bad draft is refused" with scenarios {
  with_workspace(() => {
    expect refusal("save fees en -", "Fees\n\n[[a") == "-: line 3: a [[ or ]] has no partner"
    expect refusal("save fees fr -", [0xe9]) == "-: it isn't UTF-8"
    expect refusal("save fees en nowhere") == "nowhere: no such file or folder"
    expect refusal("save ../fees en -", "Fees").contains("isn't an id")
    expect run_command("guide save fees de -").exit_code == 2
    expect read_file("guide/drafts/section-fees/en-1.txt") is none
  })
}

test "garbled text isn't saved" with scenarios {
  with_workspace(() => {
    utf16 = "Fees\n\nSee [[late]].\n".char_list().map(char => "{char}\u{0}").join("")
    (text, found) = each((utf16, "NUL"), (Text("Late fees\r\rThe fee is $5.\r"), "carriage return"))
    expect refusal("save late en -", text).contains(found)
    expect names_in("guide/drafts") == ""
  })
}

test "saving, approving and the list agree on which texts are garbled" with scenarios {
  set_time_limit(120s)
  with_workspace(() => {
    pieces = ["é", "\u{0}", "\r", "\n"]
    text = "Fees{each(pieces)}{each(pieces)}{each(pieces)}"
    language = each(Language.all).name
    save_both("fees", "Fees", "Droits")
    write_file("guide/drafts/section-fees/{language}-1.txt", text)

    if text.contains("\u{0}") or text.replace("\r\n", "").contains("\r") {
      found = if text.contains("\u{0}") { "NUL" } else { "carriage return" }
      expect both("status").ends_with("fees  save {language} 1 again, since an edit broke it\n")
      expect refusal("approve fees --en 1 --fr 1").contains(found)
      expect refusal("save fees {language} -", text).contains(found)
    } else {
      expect both("status").ends_with("fees  compare en 1 with fr 1, and approve\n")
      _ = both("approve fees --en 1 --fr 1")
      _ = both("save fees {language} -", text)
    }
  })
}

test "each language numbers its own revisions" with scenarios {
  with_workspace(() => {
    write_file("fees.txt", "Fees\n$20")
    expect both("save fees en fees.txt") == "Saved fees as en 1.\n"
    expect both("save fees en -", "Fees\n$25") == "Saved fees as en 2.\n"
    expect both("save fees en -", "Fees\n$25") == "Already saved fees as en 2.\n"
    expect both("save fees fr -", "Droits") == "Saved fees as fr 1.\n"
    expect both("save term:fees en -", "fees") == "Saved term:fees as en 1.\n"
    expect both("init") == ""
    expect read_file("guide/drafts/section-fees/en-1.txt") == "Fees\n$20"
  })
}

test "stray files aren't taken for revisions, and 10 comes after 9" with scenarios {
  with_workspace(() => {
    for name in ["en-9.txt", "en-10.txt", "en-11.txt~", "en-012.txt", "13.txt", "fr-14.txt"] {
      write_file("guide/drafts/section-fees/{name}", "Old")
    }

    expect both("save fees en -", "Fees") == "Saved fees as en 11.\n"
  })
}

test "a wording that's approved after drafts were deleted still goes live" with scenarios {
  with_workspace(() => {
    approve_both("fees", 1, "Fees\n$20", "Droits\n20 $")
    approve_both("fees", 2, "Fees\n$25", "Droits\n25 $")
    main_host().run_function(() => io.remove_tree("guide/drafts/section-fees"))
    expect both("save fees en -", "Fees\n$30") == "Saved fees as en 3.\n"
    expect both("save fees fr -", "Droits\n30 $") == "Saved fees as fr 3.\n"
    _ = both("approve fees --en 3 --fr 3")
    _ = both("publish")
    expect live_files()["en/section-fees.html"].contains("$30")
  })
}

type DraftNumber = Int where 1 <= it <= 2
type Mishap = revise_one(Language) | revise_both | delete(Language, DraftNumber) | delete_all

const mishaps: List<Mishap> = [
  :revise_one(:en),
  :revise_both,
  :delete(:en, 1),
  :delete(:en, 2),
  :delete(:fr, 2),
  :delete_all,
]

test "whichever drafts are lost, readers get the wording that was last saved and approved"
    with scenarios {
  set_time_limit(120s)
  with_workspace(() => {
    history = [Mishap.revise_both, :revise_both, each(mishaps), each(mishaps), :revise_both]
    for step, mishap in history {
      match mishap {
        :revise_one(language) => _ = save_fees(language, "Draft {step}")
        :revise_both => {
          english = save_fees(:en, "English {step}")
          french = save_fees(:fr, "Français {step}")
          _ = both("approve fees --en {english} --fr {french}")
          expect both("publish").ends_with(nothing_outstanding)
          expect live_files()["en/section-fees.html"].contains("<h1>English {step}</h1>")
          expect live_files()["fr/section-fees.html"].contains("<h1>Français {step}</h1>")
        }
        :delete(language, number) =>
          remove_file("guide/drafts/section-fees/{language.name}-{number}.txt")
        :delete_all => main_host().run_function(() => io.remove_tree("guide/drafts/section-fees"))
      }
    }
  })
}

test "withdrawn numbers aren't given out again, even if every file that had them is gone"
    with scenarios {
  with_workspace(() => {
    save_both("fees", "Fees", "Droits")
    _ = both("save fees en -", "Charges")
    _ = both("approve fees --en 2 --fr 1")
    _ = both("withdraw fees --en 2 --fr 1")
    main_host().run_function(() => io.remove_tree("guide/drafts/section-fees"))
    if each(false, true) { remove_file(fees_approvals) }
    expect save_fees(:en, "Charges") == 3 and save_fees(:fr, "Droits") == 2
    expect both("save term:fees en -", "fees") == "Saved term:fees as en 1.\n"
  })
}

test "a restore doesn't give the live pair's numbers to its correction" with scenarios {
  with_workspace(() => {
    publish_three()
    backup = read_file(fees_approvals) else panic("it was just approved")
    approve_both("fees", 2, "Fees\n\nThe fee is $90.\n", "Droits\n\nLes droits sont de 90 $.\n")
    _ = both("publish")
    write_file(fees_approvals, backup)
    for name in ["en-2.txt", "fr-2.txt"] { remove_file("guide/drafts/section-fees/{name}") }

    expect both("save fees en -", "Fees\n\nThe fee is $9.\n") == "Saved fees as en 3.\n"
    expect both("save fees fr -", "Droits\n\nLes droits sont de 9 $.\n") == "Saved fees as fr 3.\n"
    _ = both("approve fees --en 3 --fr 3")
    expect both("history fees") == "en 3 = fr 3: approved\nen 1 = fr 1: approved\n"
    expect refusal("publish").contains("lost their approval: fees (en 2 = fr 2).")

    expect both("withdraw fees --en 2 --fr 2") == "Withdrew fees (en 2 = fr 2).\n"
    expect both("publish") == summary(3, "now live", "3 sections")
    expect live_files()["en/section-fees.html"].contains("$9.")
  })
}

test "each language of each entry goes by its own live number" with scenarios {
  with_workspace(() => {
    save_both("fees", "Fees", "Droits")
    _ = both("save fees en -", "Charges")
    _ = both("approve fees --en 2 --fr 1")
    _ = both("publish")
    remove_file(fees_approvals)
    expect both("save fees en -", "Charges") == "Already saved fees as en 2.\n"

    main_host().run_function(() => io.remove_tree("guide/drafts/section-fees"))
    expect save_fees(:en, "Charges") == 3 and save_fees(:fr, "Droits") == 2
    expect both("save term:fees en -", "fees") == "Saved term:fees as en 1.\n"
  })
}

test "saving still works if the live edition can't be read" with scenarios {
  with_workspace(() => {
    approve_both("fees", 1, "Fees", "Droits")
    _ = both("publish")
    if each(false, true) {
      plant(each(Stray.all), each("live", "editions/1", "editions/1/contents.txt"))
    } else {
      main_host().edit_disk(disk => disk.denied.push("guide/editions/1/contents.txt"))
      expect refusal("status").ends_with("access is denied")
    }

    expect both("save fees en -", "Charges") == "Saved fees as en 2.\n"
  })
}

test "a save is all or nothing, whatever fails" with scenarios {
  with_workspace(() => {
    _ = both("save fees en -", "Fees")
    check_all_or_nothing("guide save fees en -", input: "Late fees")
  })
}

test "a power cut can't take away an edit in place that's reported as saved" with scenarios {
  with_workspace(() => {
    _ = both("save fees en -", "Fees\n$20")
    write_unsynced("drafts/section-fees/en-1.txt", "Fees\n$25")
    expect both("save fees en -", "Fees\n$25") == "Already saved fees as en 1.\n"
    power_loss()
    expect read_file("guide/drafts/section-fees/en-1.txt") == "Fees\n$25"
  })
}

test "two editors who save at once each get a revision" with scenarios {
  with_workspace(() => {
    command = "guide save fees en -"
    check_concurrent(command, command, first_input: "Fees", second_input: "Charges")
  })
}
