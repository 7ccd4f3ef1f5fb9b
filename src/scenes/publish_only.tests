// Tests `publish --only`.
import io
import sim
import tasks
import server/scenarios {
  check_concurrent, main_host, power_loss, read_file, remove_file, run_command, write_file,
}
import ../main { with_workspace }
import ./helpers/disk {
  Stray, fees_approvals, live_files, live_number, names_in, plant, removals_file, rewind_to_step,
}
import ./helpers/editor { approve_both, both, refusal }
import ./helpers/messages { discarded, finished, headline }
import ./helpers/samples {
  apply, approve_samples, first_fee, hours, publish_three, rebate, retitled_fee,
}

// Leaves apply, fees and hours live, and apply refers to fees. Newer pairs of fees and hours are
// approved, and so are rebate and term:child, which aren't live. late has only a draft.
fn prepare_monday() {
  approve_samples([apply, first_fee, hours])
  _ = both("save late en -", "Late\n\nPay $1 more.\n")
  expect both("publish") == headline(1, "now live", "3 sections") + late_waits

  approve_samples([retitled_fee, rebate])
  approve_both("hours", 2, "Hours\n\nWe open at 8.\n", "Heures\n\nNous ouvrons à 8 h.\n")
  approve_both(
    "term:child",
    1,
    "child\n\nA person under 19.\n",
    "enfant\n\nPersonne de moins de 19 ans.\n",
  )
}

const late_waits = """

  Translations holding up the most material:
  words  entries  id    next step
      4        1  late  translate en 1 into French

  """

// What readers should have once fees has gone ahead of the rest.
fn with_new_fee(files: Map<Text, Text>) -> Map<Text, Text> {
  Map.of_pairs(
    files.map(
      (path, text) => (
        path,
        text
          .replace(">Fees<", ">Fees for 2027<")
          .replace(">Droits<", ">Droits pour 2027<")
          .replace("$5", "$9")
          .replace("5 $", "9 $")
          .replace("fees en 1 = fr 1", "fees en 2 = fr 2"),
      )
    )
  )
}

test "a fee goes out today, and the rest on Monday" with scenarios {
  with_workspace(() => {
    prepare_monday()
    before = live_files()
    expect both("publish --only fees") == "Published fees (en 2 = fr 2) in edition 2.\n"
    expect live_files() == with_new_fee(before)
    expect both("publish --only fees") == "fees (en 2 = fr 2) is already live.\n"
    expect both("publish --only term:child") == "Published term:child (en 1 = fr 1) in edition 3.\n"
    expect refusal("publish --only late").contains("late")
    expect both("history hours") == "en 2 = fr 2: approved\nen 1 = fr 1: approved, live\n"
    expect both("status")
      == "Edition 3 is out of date. Publishing would show 4 sections and 1 term.\n{late_waits}"
    expect both("publish")
      == "Edition 4 is now live, with 4 sections and 1 term in both languages.\n{late_waits}"
  })
}

test "with nothing live, the one entry is the whole edition" with scenarios {
  with_workspace(() => {
    for name in ["fees", "hours"] {
      approve_both(name, 1, "Title\n[[{name}]]", "Titre\n[[{name}]]")
    }

    expect both("publish --only fees") == "Published fees (en 1 = fr 1) in edition 1.\n"
    expect live_files().size == 5 and live_files()["contents.txt"] == "fees en 1 = fr 1\n"
  })
}

test "--only takes one id, and no --accept-loss" with scenarios {
  with_workspace(() => {
    approve_both("hours", 1, "Hours", "Heures")
    for rest in [
      "hours --accept-loss",
      "hours --only fees",
      "hours --only hours",
      "",
      "hours --only=hours",
      "hours --accept-loss --accept-loss --only fees",
    ] {
      outcome = run_command("guide publish --only {rest}")
      expect outcome.exit_code == 2 and outcome.stdout == ""
    }

    expect refusal("publish --only ../hours").contains("isn't an id")
    expect names_in("guide/editions") == ""
    expect both("publish --help").contains("--only ID")
    expect not both("publish --help").contains("repeated")
  })
}

// Expects `publish --only` to leave everything as it is, and returns its reason.
fn refusal_of_only(name: Str) -> Text {
  (before, editions) = (live_files(), names_in("guide/editions"))
  message = refusal("publish --only {name}")
  expect live_files() == before and names_in("guide/editions") == editions
  expect message.starts_with("can't publish only {name}: ")
  message.trim_prefix("can't publish only {name}: ")
}

test "an entry needs an approved pair to go out" with scenarios {
  with_workspace(() => {
    prepare_monday()
    _ = both("withdraw rebate --en 1 --fr 1")
    for name in ["late", "unknown", "rebate"] {
      expect refusal_of_only(name)
        == "it has no approved pair, so approve an English and a French revision first"
    }

    _ = both("retire hours")
    expect refusal_of_only("hours") == "it's retired, so reinstate it first"
  })
}

test "a newest pair that refers to what isn't live is refused, and no older one stands in"
    with scenarios {
  with_workspace(() => {
    prepare_monday()
    approve_both("fees", 3, "Fees\n[[hours]] [[rebate]]", "Droits\n[[hours]] [[rebate]]")
    expect refusal_of_only("fees")
      == "its newest pair waits for rebate to be live. Publish each of those first, or approve a "
        + "pair that doesn't refer to them. Entries that wait for each other need a plain `publish`"

    _ = both("publish --only rebate")
    expect both("publish --only fees") == "Published fees (en 3 = fr 3) in edition 3.\n"
  })
}

test "a wording that's approved again under the live numbers waits, unless it's the one named"
    with scenarios {
  with_workspace(() => {
    prepare_monday()
    before = live_files()
    write_file("guide/drafts/section-apply/fr-1.txt", "Demande\n\nLisez [[fees]].\n")
    _ = both("approve apply --en 1 --fr 1")
    _ = both("publish --only fees")
    expect live_files() == with_new_fee(before)

    expect both("publish --only apply") == "Published apply (en 1 = fr 1) in edition 3.\n"
    expect live_files()["fr/section-apply.html"].contains("Lisez")
  })
}

test "one entry isn't published beside a live pair that was taken back" with scenarios {
  with_workspace(() => {
    prepare_monday()
    _ = both("retire apply")
    _ = both("withdraw hours --en 1 --fr 1")
    expect refusal_of_only("fees")
      == "other entries can't stay as readers have them: apply is retired, hours has had its live "
        + "pair withdrawn. For each, reinstate it, approve its live wording again or publish it "
        + "first, or else use a plain `publish`, which sends out all that's ready"

    _ = both("reinstate apply")
    _ = both(each("approve hours --en 1 --fr 1", "publish --only hours"))
    expect both("publish --only fees").starts_with("Published fees")
  })
}

test "one entry isn't published beside a live wording whose numbers now stand for another"
    with scenarios {
  with_workspace(() => {
    prepare_monday()
    if each(false, true) {
      _ = both("withdraw hours --en 1 --fr 1")
    } else {
      remove_file("guide/approvals/section-hours.json")
    }

    write_file("guide/drafts/section-hours/en-1.txt", "Hours\n\nWe open at 10.\n")
    _ = both("approve hours --en 1 --fr 1")
    expect refusal_of_only("fees")
      .contains(": hours has live pages that match none of its approved pairs. ")
  })
}

test "an entry whose live pair is withdrawn goes back alone, even if that approval is gone"
    with scenarios {
  with_workspace(() => {
    prepare_monday()
    before = live_files()
    _ = both("publish --only fees")
    _ = both("withdraw fees --en 2 --fr 2")
    if each(false, true) {
      remove_file(fees_approvals)
      _ = both("approve fees --en 1 --fr 1")
    }

    expect both("publish --only fees") == "Published fees (en 1 = fr 1) in edition 3.\n"
    expect live_files() == before
  })
}

test "a lost approval stops one entry's publish, whoever's it is" with scenarios {
  with_workspace(() => {
    prepare_monday()
    name = each("fees", "hours")
    remove_file("guide/approvals/section-{name}.json")
    if each(false, true) { _ = both("approve {name} --en 2 --fr 2") }
    expect refusal_of_only("fees")
      .starts_with("these live pairs have lost their approval: {name} (en 1 = fr 1). ")
    expect both("publish --only apply") == "apply (en 1 = fr 1) is already live.\n"
  })
}

test "a damaged record stops one entry's publish" with scenarios {
  with_workspace(() => {
    prepare_monday()
    path = each("guide/approvals/section-rebate.json", removals_file)
    write_file(path, "damaged")
    expect refusal_of_only("fees") == "{path} is damaged or was edited, so restore it"
  })
}

test "a damaged live edition is repaired only where no other entry would change" with scenarios {
  set_time_limit(120s)
  with_workspace(() => {
    prepare_monday()
    before = live_files()
    (place, reason) = each(
      ("editions/1/en/section-fees.html", ""),
      ("editions/1/fr/index.html", ""),
      ("editions/1/en/notes.txt", ""),
      ("editions/1/fr/section-hours.html", ": hours has live pages that match none"),
      ("editions/1/fr", ": apply has live pages that match none"),
      ("editions/1/contents.txt", "or else use a plain `publish`"),
      ("editions/1", "the live edition has lost its contents.txt"),
    )
    if each(false, true) {
      plant(each(Stray.file, :folder, :broken_link, :pipe), place)
    } else {
      main_host().run_function(() => io.Folder.open_to_edit("guide").remove_tree(place))
    }

    if reason.is_empty() {
      _ = both("publish --only fees")
      expect live_files() == with_new_fee(before)
    } else {
      expect refusal("publish --only fees").contains(reason)
        and names_in("guide/editions").size <= 1
    }
  })
}

test "an entry that has pages isn't taken down because its line is missing" with scenarios {
  with_workspace(() => {
    prepare_monday()
    write_file("guide/editions/1/contents.txt", "apply en 1 = fr 1\nfees en 1 = fr 1\n")
    expect refusal_of_only("fees").contains(": hours has live pages")
  })
}

test "one entry's publish recovers first, and goes on from what's then live" with scenarios {
  with_workspace(() => {
    prepare_monday()
    before = live_files()
    _ = both("publish")
    after = live_files()
    step = each(1, 2, 3)
    rewind_to_step(step)
    recovery = if step == 3 { finished } else { discarded }
    if each(false, true) {
      outcome = run_command("guide publish --only late")
      expect outcome.exit_code == 1 and outcome.stdout == recovery
      expect live_files() == if step == 3 { after } else { before }
    } else if step == 3 {
      expect both("publish --only fees") == "{recovery}fees (en 2 = fr 2) is already live.\n"
      expect live_files() == after
    } else {
      expect both("publish --only fees") == "{recovery}Published fees (en 2 = fr 2) in edition 2.\n"
      expect live_files() == with_new_fee(before)
    }
  })
}

test "whatever fails, readers have the old edition or just the one entry's change" with scenarios {
  set_time_limit(120s)
  with_workspace(() => {
    for name in ["fees", "hours"] { approve_both(name, 1, "Title\n$5", "Titre\n5 $") }
    _ = both("publish")
    for name in ["fees", "hours"] { approve_both(name, 2, "Title\n$9", "Titre\n9 $") }
    before = live_files()
    outcome = simulate(() => run_command("guide publish --only fees"))
    after_crash = live_files()

    _ = both("publish --only fees")
    power_loss()
    after = live_files()
    expect after["contents.txt"] == "fees en 2 = fr 2\nhours en 1 = fr 1\n"
    expect after_crash == before or after_crash == after
    if outcome.exit_code == 0 { expect after_crash == after }
  })
}

test "editors who each publish an entry at once undo none of the others" with scenarios {
  with_workspace(() => {
    prepare_monday()
    names: List<Text> = ["fees", "rebate", "term:child"]

    // With longer delays, a turn can take over 10 s, and then the lock logs that it's waiting.
    sim.set_max_delay(10ms)
    simulate(only: [], () => _ = tasks.map(names, name => both("publish --only {name}")))
    expect live_files()["contents.txt"]
      == "apply en 1 = fr 1\nfees en 2 = fr 2\nhours en 1 = fr 1\nrebate en 1 = fr 1\n"
        + "term:child en 1 = fr 1\n"
  })
}

test "one entry's publish takes turns with the commands that it affects" with scenarios {
  set_time_limit(120s)
  with_workspace(() => {
    for name in ["fees", "hours"] { approve_both(name, 1, "Title", "Titre") }
    other = each("publish", "publish --only hours", "withdraw fees --en 1 --fr 1")
    check_concurrent("guide publish --only fees", "guide {other}")
  })
}

// Changes a page of the live edition by hand.
fn patch(name: Str, from: Str, to: Str) {
  text = live_files()[name]
  expect text.contains(from)
  write_file("guide/editions/{live_number()}/{name}", text.replace(from, to))
}

test "a patched title doesn't stop the entry's own publish, which repairs it" with scenarios {
  with_workspace(() => {
    publish_three()
    repaired = with_new_fee(live_files())
    patch("en/section-fees.html", "Fees", "Fees for 2027")
    approve_samples([retitled_fee])
    expect both("publish --only fees") == "Published fees (en 2 = fr 2) in edition 2.\n"
    expect live_files() == repaired

    for name in ["en/section-fees.html", "en/index.html"] {
      patch(name, "Fees for 2027", "New fees")
    }

    (start, _) = repaired["fr/section-fees.html"].cut_text("ts pour 2027")
    write_file("guide/editions/2/fr/section-fees.html", start)
    expect both("publish --only fees") == "Published fees (en 2 = fr 2) in edition 3.\n"
    expect live_files() == repaired

    patch("fr/index.html", "Heures", "Horaire")
    expect both("publish --only fees") == "Published fees (en 2 = fr 2) in edition 4.\n"
    expect live_files() == repaired
  })
}

type Permille = Int where 0 <= it < 1000
type TitleChoice = Int where 0 <= it < 3

type Damage =
  | untouched
  | removed
  | retitled(TitleChoice)  // to a new title, the one that's coming, or the words of rebate's link
  | cut_in_title
  | cut(Permille)

fn damage_page(name: Str, title: Str, damage: Damage) {
  (path, text) = ("guide/editions/1/{name}", read_file("guide/editions/1/{name}") else "")
  match damage {
    :untouched => {}
    :removed => remove_file(path)
    :retitled(at) => {
      coming = if name.starts_with("en/") { "Fees for 2027" } else { "Droits pour 2027" }
      write_file(path, text.replace(">{title}<", ">{["Patched", coming, "Charges"][at]}<"))
    }
    :cut_in_title => write_file(path, "{text.cut_text(">{title}<").0}>{title.first_bytes(2)}")
    :cut(share) => write_file(path, text.bytes[..text.size * share / 1000])
  }
}

// What becomes of the pair that readers have for fees.
type Succession = superseded | withdrawn | edited_in_place

// Leaves apply, fees, hours and rebate live, and returns what `publish --only fees` should give
// readers. rebate has a wording waiting under its live numbers, which differs only in its link.
fn prepare_fee_change(succession: Succession) -> Map<Text, Text> {
  approve_both("rebate", 1, "Rebate\n\n[[fees|Charges]]", "Remise\n\n[[fees|Charges]]")
  approve_samples([apply])
  approve_both("fees", 1, "Fees\n\n$5 [[hours]]", "Droits\n\n5 $ [[hours]]")
  approve_both("hours", 1, "Hours", "Heures")
  _ = both("publish")
  var expected = with_new_fee(live_files())

  write_file("guide/drafts/section-rebate/en-1.txt", "Rebate\n\n[[fees]]")
  _ = both("approve rebate --en 1 --fr 1")
  (english, french) = ("Fees for 2027\n\n$9 [[hours]]", "Droits pour 2027\n\n9 $ [[hours]]")
  if succession is :edited_in_place {
    write_file("guide/drafts/section-fees/en-1.txt", english)
    write_file("guide/drafts/section-fees/fr-1.txt", french)
    _ = both("approve fees --en 1 --fr 1")
    expected["contents.txt"] = live_files()["contents.txt"]
  } else {
    approve_both("fees", 2, english, french)
  }

  if succession is :withdrawn { _ = both("withdraw fees --en 1 --fr 1") }
  expected
}

// The first two are for the pages of fees, and the others for the contents.
fn damage_fees(damages: [Damage; 4]) {
  damage_page("en/section-fees.html", "Fees", damages[0])
  damage_page("fr/section-fees.html", "Droits", damages[1])
  damage_page("en/index.html", "Fees", damages[2])
  damage_page("fr/index.html", "Droits", damages[3])
}

test "whatever is done to the named entry's pages and the contents, its publish repairs just them" (
  succession: Succession,
  damages: [Damage; 4],
) with scenarios {
  set_time_limit(120s)
  with_workspace(() => {
    expected = prepare_fee_change(succession)
    damage_fees(damages)
    expect both("publish --only fees").starts_with("Published fees")
    expect live_files() == expected
  })
}

test "however the named entry's pages are damaged, a refusal names just the other changed entry" (
  succession: Succession,
  damages: [Damage; 4],
) with scenarios {
  set_time_limit(120s)
  with_workspace(() => {
    _ = prepare_fee_change(succession)
    damage_fees(damages)
    (name, text) = each(("apply", ">Fees<"), ("apply", ">See "), ("rebate", ">Charges<"))
    path = "guide/editions/1/en/section-{name}.html"
    write_file(path, (read_file(path) else "").replace(text, "{text[..2]}x{text[2..]}"))
    expect refusal("publish --only fees")
      .contains(": {name} has live pages that match none of its approved pairs. ")
  })
}

test "a refusal doesn't blame an entry for the damage to a page that it links to" (
  damages: [Damage; 2],
) with scenarios {
  set_time_limit(120s)
  with_workspace(() => {
    publish_three()
    approve_both("hours", 2, "Hours\n\n8", "Heures\n\n8")
    patch("en/section-fees.html", "The fee", "A fee")
    damage_fees([damages[0], damages[1], each(Damage.untouched, :removed), :untouched])
    expect refusal("publish --only hours")
      .contains(": fees has live pages that match none of its approved pairs. ")
  })
}

test "a link that's patched to match a patched title is still a changed page" with scenarios {
  with_workspace(() => {
    publish_three()
    approve_samples([retitled_fee])
    for name in ["section-apply", each("section-fees", "index")] {
      patch("en/{name}.html", ">Fees<", ">Fees for 2027<")
    }

    expect refusal_of_only("fees").contains(": apply has live pages that match none")
  })
}

test "with the live wording's approval gone, a page or the links still tell its title"
    with scenarios {
  set_time_limit(120s)
  with_workspace(() => {
    is_withdrawn = each(false, true)
    expected = prepare_fee_change(if is_withdrawn { :withdrawn } else { :edited_in_place })
    remove_file(fees_approvals)
    _ = both(if is_withdrawn { "approve fees --en 2 --fr 2" } else { "approve fees --en 1 --fr 1" })

    own = each(Damage.untouched, :retitled(0), :cut_in_title)
    can_lose_both = is_withdrawn or own is :untouched
    listed = if can_lose_both { each(Damage.untouched, :removed) } else { Damage.untouched }
    damage_fees([own, own, listed, listed])
    expect both("publish --only fees").starts_with("Published fees")
    expect live_files() == expected
  })
}

test "an entry is already live beside damage that its publish wouldn't repair" with scenarios {
  with_workspace(() => {
    publish_three()
    patch("en/section-fees.html", "Fees", "Charges")
    if each(false, true) { patch("en/index.html", "Hours", "Times") }
    expect both("publish --only apply") == "apply (en 1 = fr 1) is already live.\n"
  })
}
