// These tests run the real main on a simulated machine, in a workspace named guide.
import file_details
import sim
import tasks
import server/scenarios {
  CommandResult, check_concurrent, main_host, power_loss, read_file, remove_file, run_command,
  write_file,
}
import ./scenes/disk {
  Stray, fees_approvals, files_in, live_files, live_names, live_number, names_in, plant,
  removals_file, restore_next, rewind_to_step,
}
import ./scenes/editor { approve_both, both, refusal, save_both }
import ./scenes/messages { discarded, finished, headline, no_interruption, summary }
import ./scenes/samples {
  apply, approve_samples, first_fee, hours, prepare_change, publish_three, raised_fee, rebate,
  retitled_fee,
}

pub fn with_workspace(scene: fn()) {
  scenarios.run(main, autostart: false, () => {
    expect run_command("guide init") == CommandResult {}
    scene()
  })
}

test "someone else's folder is left alone" with scenarios {
  scenarios.run(main, autostart: false, files: [("guide/notes", "mine")], () => {
    expect refusal("init").contains("empty")
    expect refusal("save fees en -", "Fees") == "guide isn't a workspace, which `init` makes"
  })
}

test "a whole staging is finished, and any other is discarded" with scenarios {
  with_workspace(() => {
    prepare_change(is_first: false)
    before = live_files()
    _ = both("publish")
    after = live_files()
    step = each(1, 2, 3)
    rewind_to_step(step)
    _ = both("status")  // This has to leave all of it for `recover`.
    if step == 3 {
      expect both("recover").starts_with(finished)
      expect live_files() == after
    } else {
      expect both("recover").starts_with(discarded)
      expect live_files() == before and names_in("guide/editions") == "1"
    }

    expect both("recover").starts_with(no_interruption)
  })
}

test "recovery doesn't replace something else that's named live" with scenarios {
  with_workspace(() => {
    prepare_change(is_first: false)
    _ = both("publish")
    rewind_to_step(3)
    main_host().run_function(() => io.remove("guide/live"))
    write_file("guide/live", "mine")
    expect refusal(each("recover", "publish"))
      == "guide/live isn't a link to an edition, so move it away"
    expect read_file("guide/live") == "mine"

    remove_file("guide/live")
    expect both("recover").starts_with(finished)
  })
}

// Leaves apply, fees and hours live, and apply refers to fees. Newer pairs of fees and hours are
// approved, and so are rebate and term:child, which aren't live. late has only a draft.
fn prepare_monday() {
  approve_samples([apply, first_fee, hours])
  _ = both("save late en -", "Late\n\nPay $1 more.\n")
  expect both("publish") == headline(1, "now live", "3 sections") + late_waits

  approve_samples([retitled_fee, rebate])
  approve_both("hours", 2, "Hours\n\nWe open at 8.\n", "Heures\n\nNous ouvrons à 8 h.\n")
  approve_both(
    "term:child",
    1,
    "child\n\nA person under 19.\n",
    "enfant\n\nPersonne de moins de 19 ans.\n",
  )
}

const late_waits = """

  Translations holding up the most material:
  words  entries  id    next step
      4        1  late  translate en 1 into French

  """

// What readers should have once fees has gone ahead of the rest.
fn with_new_fee(files: Map<Text, Text>) -> Map<Text, Text> {
  Map.of_pairs(
    files.map(
      (path, text) => (
        path,
        text
          .replace(">Fees<", ">Fees for 2027<")
          .replace(">Droits<", ">Droits pour 2027<")
          .replace("$5", "$9")
          .replace("5 $", "9 $")
          .replace("fees en 1 = fr 1", "fees en 2 = fr 2"),
      )
    )
  )
}

test "a fee goes out today, and the rest on Monday" with scenarios {
  with_workspace(() => {
    prepare_monday()
    before = live_files()
    expect both("publish --only fees") == "Published fees (en 2 = fr 2) in edition 2.\n"
    expect live_files() == with_new_fee(before)
    expect both("publish --only fees") == "fees (en 2 = fr 2) is already live.\n"
    expect both("publish --only term:child") == "Published term:child (en 1 = fr 1) in edition 3.\n"
    expect refusal("publish --only late").contains("late")
    expect both("history hours") == "en 2 = fr 2: approved\nen 1 = fr 1: approved, live\n"
    expect both("status")
      == "Edition 3 is out of date. Publishing would show 4 sections and 1 term.\n{late_waits}"
    expect both("publish")
      == "Edition 4 is now live, with 4 sections and 1 term in both languages.\n{late_waits}"
  })
}

test "with nothing live, the one entry is the whole edition" with scenarios {
  with_workspace(() => {
    for name in ["fees", "hours"] {
      approve_both(name, 1, "Title\n[[{name}]]", "Titre\n[[{name}]]")
    }

    expect both("publish --only fees") == "Published fees (en 1 = fr 1) in edition 1.\n"
    expect live_files().size == 5 and live_files()["contents.txt"] == "fees en 1 = fr 1\n"
  })
}

test "--only takes one id, and no --accept-loss" with scenarios {
  with_workspace(() => {
    approve_both("hours", 1, "Hours", "Heures")
    for rest in [
      "hours --accept-loss",
      "hours --only fees",
      "hours --only hours",
      "",
      "hours --only=hours",
      "hours --accept-loss --accept-loss --only fees",
    ] {
      outcome = run_command("guide publish --only {rest}")
      expect outcome.exit_code == 2 and outcome.stdout == ""
    }

    expect refusal("publish --only ../hours").contains("isn't an id")
    expect names_in("guide/editions") == ""
    expect both("publish --help").contains("--only ID")
    expect not both("publish --help").contains("repeated")
  })
}

test "any option but --only may be repeated" with scenarios {
  with_workspace(() => {
    save_both("fees", "Fees", "Droits")
    expect both("approve fees --en 2 --en 1 --fr 1") == "Approved fees as en 1 = fr 1.\n"
    expect both("publish --accept-loss --accept-loss").starts_with("Edition 1 is now live")
  })
}

// Expects `publish --only` to leave everything as it is, and returns its reason.
fn refusal_of_only(name: Str) -> Text {
  (before, editions) = (live_files(), names_in("guide/editions"))
  message = refusal("publish --only {name}")
  expect live_files() == before and names_in("guide/editions") == editions
  expect message.starts_with("can't publish only {name}: ")
  message.trim_prefix("can't publish only {name}: ")
}

test "an entry needs an approved pair to go out" with scenarios {
  with_workspace(() => {
    prepare_monday()
    _ = both("withdraw rebate --en 1 --fr 1")
    for name in ["late", "unknown", "rebate"] {
      expect refusal_of_only(name)
        == "it has no approved pair, so approve an English and a French revision first"
    }

    _ = both("retire hours")
    expect refusal_of_only("hours") == "it's retired, so reinstate it first"
  })
}

test "a newest pair that refers to what isn't live is refused, and no older one stands in"
    with scenarios {
  with_workspace(() => {
    prepare_monday()
    approve_both("fees", 3, "Fees\n[[hours]] [[rebate]]", "Droits\n[[hours]] [[rebate]]")
    expect refusal_of_only("fees")
      == "its newest pair waits for rebate to be live. Publish each of those first, or approve a "
        + "pair that doesn't refer to them. Entries that wait for each other need a plain `publish`"

    _ = both("publish --only rebate")
    expect both("publish --only fees") == "Published fees (en 3 = fr 3) in edition 3.\n"
  })
}

test "a wording that's approved again under the live numbers waits, unless it's the one named"
    with scenarios {
  with_workspace(() => {
    prepare_monday()
    before = live_files()
    write_file("guide/drafts/section-apply/fr-1.txt", "Demande\n\nLisez [[fees]].\n")
    _ = both("approve apply --en 1 --fr 1")
    _ = both("publish --only fees")
    expect live_files() == with_new_fee(before)

    expect both("publish --only apply") == "Published apply (en 1 = fr 1) in edition 3.\n"
    expect live_files()["fr/section-apply.html"].contains("Lisez")
  })
}

test "one entry isn't published beside a live pair that was taken back" with scenarios {
  with_workspace(() => {
    prepare_monday()
    _ = both("retire apply")
    _ = both("withdraw hours --en 1 --fr 1")
    expect refusal_of_only("fees")
      == "other entries can't stay as readers have them: apply is retired, hours has had its live "
        + "pair withdrawn. For each, reinstate it, approve its live wording again or publish it "
        + "first, or else use a plain `publish`, which sends out all that's ready"

    _ = both("reinstate apply")
    _ = both(each("approve hours --en 1 --fr 1", "publish --only hours"))
    expect both("publish --only fees").starts_with("Published fees")
  })
}

test "one entry isn't published beside a live wording whose numbers now stand for another"
    with scenarios {
  with_workspace(() => {
    prepare_monday()
    if each(false, true) {
      _ = both("withdraw hours --en 1 --fr 1")
    } else {
      remove_file("guide/approvals/section-hours.json")
    }

    write_file("guide/drafts/section-hours/en-1.txt", "Hours\n\nWe open at 10.\n")
    _ = both("approve hours --en 1 --fr 1")
    expect refusal_of_only("fees")
      .contains(": hours has live pages that match none of its approved pairs. ")
  })
}

test "an entry whose live pair is withdrawn goes back alone, even if that approval is gone"
    with scenarios {
  with_workspace(() => {
    prepare_monday()
    before = live_files()
    _ = both("publish --only fees")
    _ = both("withdraw fees --en 2 --fr 2")
    if each(false, true) {
      remove_file(fees_approvals)
      _ = both("approve fees --en 1 --fr 1")
    }

    expect both("publish --only fees") == "Published fees (en 1 = fr 1) in edition 3.\n"
    expect live_files() == before
  })
}

test "a lost approval stops one entry's publish, whoever's it is" with scenarios {
  with_workspace(() => {
    prepare_monday()
    name = each("fees", "hours")
    remove_file("guide/approvals/section-{name}.json")
    if each(false, true) { _ = both("approve {name} --en 2 --fr 2") }
    expect refusal_of_only("fees")
      .starts_with("these live pairs have lost their approval: {name} (en 1 = fr 1). ")
    expect both("publish --only apply") == "apply (en 1 = fr 1) is already live.\n"
  })
}

test "a damaged record stops one entry's publish" with scenarios {
  with_workspace(() => {
    prepare_monday()
    path = each("guide/approvals/section-rebate.json", removals_file)
    write_file(path, "damaged")
    expect refusal_of_only("fees") == "{path} is damaged or was edited, so restore it"
  })
}

test "a damaged live edition is repaired only where no other entry would change" with scenarios {
  set_time_limit(120s)
  with_workspace(() => {
    prepare_monday()
    before = live_files()
    (place, reason) = each(
      ("editions/1/en/section-fees.html", ""),
      ("editions/1/fr/index.html", ""),
      ("editions/1/en/notes.txt", ""),
      ("editions/1/fr/section-hours.html", ": hours has live pages that match none"),
      ("editions/1/fr", ": apply has live pages that match none"),
      ("editions/1/contents.txt", "or else use a plain `publish`"),
      ("editions/1", "the live edition has lost its contents.txt"),
    )
    if each(false, true) {
      plant(each(Stray.file, :folder, :broken_link, :pipe), place)
    } else {
      main_host().run_function(() => io.Folder.open_to_edit("guide").remove_tree(place))
    }

    if reason.is_empty() {
      _ = both("publish --only fees")
      expect live_files() == with_new_fee(before)
    } else {
      expect refusal("publish --only fees").contains(reason)
        and names_in("guide/editions").size <= 1
    }
  })
}

test "an entry that has pages isn't taken down because its line is missing" with scenarios {
  with_workspace(() => {
    prepare_monday()
    write_file("guide/editions/1/contents.txt", "apply en 1 = fr 1\nfees en 1 = fr 1\n")
    expect refusal_of_only("fees").contains(": hours has live pages")
  })
}

test "one entry's publish recovers first, and goes on from what's then live" with scenarios {
  with_workspace(() => {
    prepare_monday()
    before = live_files()
    _ = both("publish")
    after = live_files()
    step = each(1, 2, 3)
    rewind_to_step(step)
    recovery = if step == 3 { finished } else { discarded }
    if each(false, true) {
      outcome = run_command("guide publish --only late")
      expect outcome.exit_code == 1 and outcome.stdout == recovery
      expect live_files() == if step == 3 { after } else { before }
    } else if step == 3 {
      expect both("publish --only fees") == "{recovery}fees (en 2 = fr 2) is already live.\n"
      expect live_files() == after
    } else {
      expect both("publish --only fees") == "{recovery}Published fees (en 2 = fr 2) in edition 2.\n"
      expect live_files() == with_new_fee(before)
    }
  })
}

test "whatever fails, readers have the old edition or just the one entry's change" with scenarios {
  set_time_limit(120s)
  with_workspace(() => {
    for name in ["fees", "hours"] { approve_both(name, 1, "Title\n$5", "Titre\n5 $") }
    _ = both("publish")
    for name in ["fees", "hours"] { approve_both(name, 2, "Title\n$9", "Titre\n9 $") }
    before = live_files()
    outcome = simulate(() => run_command("guide publish --only fees"))
    after_crash = live_files()

    _ = both("publish --only fees")
    power_loss()
    after = live_files()
    expect after["contents.txt"] == "fees en 2 = fr 2\nhours en 1 = fr 1\n"
    expect after_crash == before or after_crash == after
    if outcome.exit_code == 0 { expect after_crash == after }
  })
}

test "editors who each publish an entry at once undo none of the others" with scenarios {
  with_workspace(() => {
    prepare_monday()
    names: List<Text> = ["fees", "rebate", "term:child"]

    // With longer delays, a turn can take over 10 s, and then the lock logs that it's waiting.
    sim.set_max_delay(10ms)
    simulate(only: [], () => _ = tasks.map(names, name => both("publish --only {name}")))
    expect live_files()["contents.txt"]
      == "apply en 1 = fr 1\nfees en 2 = fr 2\nhours en 1 = fr 1\nrebate en 1 = fr 1\n"
        + "term:child en 1 = fr 1\n"
  })
}

test "one entry's publish takes turns with the commands that it affects" with scenarios {
  set_time_limit(120s)
  with_workspace(() => {
    for name in ["fees", "hours"] { approve_both(name, 1, "Title", "Titre") }
    other = each("publish", "publish --only hours", "withdraw fees --en 1 --fr 1")
    check_concurrent("guide publish --only fees", "guide {other}")
  })
}

// Leaves edition 2 waiting to be finished, with hours as en 2 = fr 2.
fn interrupt_new_hours() {
  approve_both("hours", 2, "Hours\n\nWe open at 3.\n", "Heures\n\nNous ouvrons à 3 h.\n")
  _ = both("publish")
  rewind_to_step(3)
}

test "recovery discards an edition with a wording or an entry that was taken back" with scenarios {
  set_time_limit(120s)
  with_workspace(() => {
    publish_three()
    before = live_files()
    interrupt_new_hours()
    is_retired = each(false, true)
    _ = both(if is_retired { "retire hours" } else { "withdraw hours --en 2 --fr 2" })
    if not is_retired and each(false, true) {
      write_file("guide/drafts/section-hours/fr-2.txt", "Heures\n\nNous ouvrons à 15 h.\n")
      _ = both("approve hours --en 2 --fr 2")
    }

    if each(false, true) {
      expect both("publish --only fees") == "{discarded}fees (en 1 = fr 1) is already live.\n"
    } else {
      expect both("recover").starts_with("{discarded}Edition 1 is ")
    }

    power_loss()
    expect live_files() == before and names_in("guide/editions") == "1 2"
    approve_both("fees", 2, "Fees\n\n$9", "Droits\n\n9 $")
    expect both("publish").starts_with("Edition 3 is now live")
  })
}

test "recovery finishes an edition that nothing is taken back from any more" with scenarios {
  with_workspace(() => {
    publish_three()
    interrupt_new_hours()
    match each(0..4) {
      0 => for command in ["withdraw", "approve"] { _ = both("{command} hours --en 2 --fr 2") }
      1 => for command in ["retire", "reinstate"] { _ = both("{command} hours") }
      2 => {
        _ = both("withdraw hours --en 1 --fr 1")
        remove_file("guide/approvals/section-hours.json")
      }
      else => remove_file("guide/editions/2/contents.txt")  // Nothing was ever taken back.
    }

    expect both("recover").starts_with(finished)
    expect live_files()["en/section-hours.html"].contains("We open at 3.")
  })
}

test "recovery discards an edition if it can't tell what was taken back from it" with scenarios {
  set_time_limit(120s)
  with_workspace(() => {
    publish_three()
    before = live_files()
    write_file("guide/drafts/section-hours/fr-11.txt", "Heures")
    save_both("hours", "Hours\n\nWe open at 3.\n", "Heures\n\nNous ouvrons à 3 h.\n")
    _ = both("approve hours --en 2 --fr 12")
    _ = both("publish")
    rewind_to_step(3)
    _ = both("withdraw hours --en 2 --fr 12")

    first_lines = "apply en 1 = fr 1\nfees en 1 = fr 1\n"
    match each(0..5) {
      0 => plant(each(Stray.all), "removals.json")
      1 => plant(each(Stray.all), each("editions/2", "editions/2/contents.txt"))
      2 => remove_file("guide/editions/2/contents.txt")
      3 => write_file("guide/editions/2/contents.txt", first_lines + each("", "hours en 2 = fr 1"))
      else => {
        // This wording has the very pages of the withdrawn one.
        write_file("guide/drafts/section-hours/en-2.txt", "Hours\nWe open at 3.")
        _ = both("approve hours --en 2 --fr 12")
        if each(false, true) { write_file("guide/approvals/section-hours.json", "damaged") }
      }
    }

    expect run_command("guide recover").stdout.starts_with(discarded)
    expect live_files() == before and not names_in("guide").contains("next")
  })
}

test "no failure lets recovery finish an edition with a withdrawn wording" with scenarios {
  set_time_limit(120s)
  with_workspace(() => {
    publish_three()
    before = live_files()
    interrupt_new_hours()
    _ = both("withdraw hours --en 2 --fr 2")
    _ = simulate(() => run_command("guide recover"))
    expect live_files() == before
    _ = both("recover")
    expect live_files() == before
  })
}

test "recovery takes turns with a withdrawal" with scenarios {
  set_time_limit(120s)
  with_workspace(() => {
    approve_both("hours", 1, "Hours", "Heures")
    _ = both("publish")
    interrupt_new_hours()
    check_concurrent("guide recover", "guide withdraw hours --en 2 --fr 2")
  })
}

test "a restored link doesn't take readers back to an old edition" with scenarios {
  with_workspace(() => {
    publish_three()
    interrupt_new_hours()
    _ = both("recover")
    approve_both("fees", 2, "Fees\n\n$9", "Droits\n\n9 $")
    expect both("publish").starts_with("Edition 3 is now live")
    before = live_files()

    restore_next("editions/{each(2, 3)}")
    if each(false, true) {
      expect both("publish --only hours") == "{discarded}hours (en 2 = fr 2) is already live.\n"
    } else {
      expect both("recover").starts_with("{discarded}Edition 3 is still current")
    }

    expect live_files() == before and names_in("guide/editions") == "1 2 3"
    expect both("recover").starts_with(no_interruption)
  })
}

// Leaves fees and rebate live as en 1 = fr 1 in edition 1, and rebate retired.
fn retire_live_rebate() {
  approve_samples([first_fee, rebate])
  expect both("publish") == summary(1, "now live", "2 sections")
  expect both("retire rebate") == "Retired rebate.\nrebate will be left out.\n"
}

// Leaves edition 2 waiting to be finished, without rebate, and a new fee approved after it.
fn interrupt_retirement() {
  retire_live_rebate()
  _ = both("publish")
  rewind_to_step(3)
  approve_samples([raised_fee])
}

// Puts back a staging that has rebate's English page, and not its French one.
fn restore_half_of_rebate() {
  page = "<title>Rebate</title>\n<p>You get $2 back.</p>\n"
  write_file("guide/editions/staging/en/section-rebate.html", page)
}

const names_with_just_fees =
  "contents.txt en en/index.html en/section-fees.html fr fr/index.html fr/section-fees.html"

test "an old staging is discarded if no edition is waiting" with scenarios {
  with_workspace(() => {
    retire_live_rebate()
    restore_half_of_rebate()
    expect both("publish") == discarded + summary(2, "now live")
    expect both("status") == summary(2, "still current")

    approve_samples([raised_fee])
    restore_half_of_rebate()
    write_file("guide/editions/staging/fr/term-child.html", "<title>enfant</title>\n")
    write_file("guide/editions/staging/notes/old.txt", "Old\n")
    write_file("guide/editions/staging/contents.txt", "fees en 1 = fr 1\nrebate en 1 = fr 1\n")
    expect both("publish --only fees") == "{discarded}Published fees (en 2 = fr 2) in edition 3.\n"

    restore_half_of_rebate()
    expect both("recover") == discarded + summary(3, "still current")
    expect both("recover") == no_interruption + summary(3, "still current")
  })
}

test "an old staging beside a waiting edition doesn't bring a retired section back" with scenarios {
  with_workspace(() => {
    interrupt_retirement()
    restore_half_of_rebate()
    if each(false, true) {
      expect both("publish --only fees") == "{finished}Published fees (en 2 = fr 2) in edition 3.\n"
    } else {
      expect both("publish") == finished + summary(3, "now live")
    }

    expect live_names() == names_with_just_fees
    expect both("status") == summary(3, "still current")
  })
}

test "an old staging beside a waiting edition isn't left for a second recovery" with scenarios {
  with_workspace(() => {
    interrupt_retirement()
    restore_half_of_rebate()
    first = both("recover")
    expect live_number() == 2
    expect first == finished + both("status")
    expect both("recover") == no_interruption + both("status")
  })
}

// Where something may be left, and the way from there up to editions/.
table Spot  | path: Str                                 | way_up: Str {
  staging   | "editions/staging"                        | ""
  contents  | "editions/staging/contents.txt"           | "../"
  language  | "editions/staging/fr"                     | "../"
  own_page  | "editions/staging/en/section-fees.html"   | "../../"
  old_page  | "editions/staging/en/section-rebate.html" | "../../"
  elsewhere | "editions/staging/notes/.old"             | "../../"
}

type Leftover = stray(Spot, Stray) | link_to_edition(Spot) | link_to_page(Spot)
type Leftovers = List<Leftover> where 1 <= it.size <= 4

// It replaces whatever is in its way. The links lead into edition 1.
fn leave(leftover: Leftover) {
  spot = match leftover {
    :stray(at, _) | :link_to_edition(at) | :link_to_page(at) => at
  }

  main_host().run_function(() => {
    folder = io.Folder.open_to_edit("guide")
    var above = "editions"
    for name in spot.path.trim_prefix("editions/").split('/') {
      if folder.stat(above)?.kind != :folder {
        folder.remove(above)
        folder.make_folders(above)
      }

      above.add("/{name}")
    }

    folder.remove_tree(spot.path)
    if leftover is not :stray(_, _) {
      target = if leftover is :link_to_page(_) { "1/en/section-rebate.html" } else { "1" }
      file_details.make_symlink_below(folder, spot.path, "{spot.way_up}{target}")
      folder.sync_tree("editions")
    }
  })

  if leftover is :stray(_, stray) { plant(stray, spot.path) }
}

// What recovery finds, apart from the staging.
type Interruption = no_link | unnumbered | waiting | superseded | taken_back

// Leaves a new fee to publish, and edition 2 without rebate live unless it's waiting or taken back.
fn interrupt(interruption: Interruption) {
  retire_live_rebate()
  approve_samples([raised_fee])
  _ = both("publish")
  match interruption {
    :no_link => {}
    :unnumbered => restore_next("editions/3")
    :superseded => restore_next("editions/2")
    :waiting | :taken_back => rewind_to_step(3)
  }

  if interruption is :taken_back { _ = both("withdraw fees --en 2 --fr 2") }
  approve_both("fees", 3, "Fees\n\n$12", "Droits\n\n12 $")
}

test "whatever is left in the staging, it's gone after one recovery, and is in no edition" (
  leftovers: Leftovers,
) with scenarios {
  set_time_limit(120s)
  with_workspace(() => {
    interruption = each(Interruption.all)
    interrupt(interruption)
    linked_to = files_in("guide/editions/1/")
    for leftover in leftovers { leave(leftover) }

    recovery = if interruption is :waiting { finished } else { discarded }
    match each(0..3) {
      0 => {
        expect both("recover") == recovery + both("status")
        power_loss()
        expect both("recover") == no_interruption + both("status")
        expect both("publish") == summary(3, "now live")
      }
      // While edition 1 is live, its retired section stops `--only`.
      1 if interruption is not :taken_back => expect both("publish --only fees")
        == "{recovery}Published fees (en 3 = fr 3) in edition 3.\n"
      else => expect both("publish") == recovery + summary(3, "now live")
    }

    power_loss()
    expect live_names() == names_with_just_fees and names_in("guide/editions") == "1 2 3"
    expect both("status") == summary(3, "still current")
    expect files_in("guide/editions/1/") == linked_to
  })
}

test "no link is followed, whether it's in the staging or in its place" with scenarios {
  set_time_limit(120s)
  with_workspace(() => {
    interrupt_retirement()
    linked_to = live_files()
    leave(:link_to_edition(each(Spot.all)))
    expect both("publish") == finished + summary(3, "now live")
    expect live_names() == names_with_just_fees and files_in("guide/editions/1/") == linked_to
  })
}

test "whatever fails, nothing that was left in the staging reaches readers" with scenarios {
  set_time_limit(120s)
  with_workspace(() => {
    interrupt_retirement()
    before = live_files()
    leave(:stray(:old_page, :file))
    leave(:link_to_edition(:language))
    command = each("recover", "publish", "publish --only fees")
    outcome = simulate(() => run_command("guide {command}"))
    expect live_files() == before or live_names() == names_with_just_fees

    // If a read failed, recovery couldn't tell whether edition 2 has rebate.
    was_discarded = live_number() == 1 and not names_in("guide").contains("next")
    if outcome.exit_code == 0 and not outcome.stdout.starts_with(discarded) {
      expect not was_discarded
    }

    if outcome.exit_code != 0 { _ = both("recover") }
    power_loss()
    expect if was_discarded { live_files() == before } else { live_names() == names_with_just_fees }
    expect both("recover").starts_with(no_interruption)
    _ = both("publish")
    expect live_names() == names_with_just_fees and files_in("guide/editions/1/") == before
  })
}

test "a staging that can't be removed stops a new edition, but not the waiting one" with scenarios {
  with_workspace(() => {
    interrupt_retirement()
    restore_half_of_rebate()
    main_host().run_function(() => file_details.chmod("guide/editions/staging/en", 0o555))
    command = each("recover", "publish", "publish --only fees")
    cause = "guide/editions/staging: access is denied"
    expect refusal(command)
      == "finished an interrupted publish of edition 2, but can't clear the staging: {cause}"
    expect refusal(command) == cause
    expect live_number() == 2 and names_in("guide/editions") == "1 2 staging"

    main_host().run_function(() => file_details.chmod("guide/editions/staging/en", 0o755))
    expect both("publish") == discarded + summary(3, "now live")
    expect live_names() == names_with_just_fees
  })
}

// Changes a page of the live edition by hand.
fn patch(name: Str, from: Str, to: Str) {
  text = live_files()[name]
  expect text.contains(from)
  write_file("guide/editions/{live_number()}/{name}", text.replace(from, to))
}

test "a patched title doesn't stop the entry's own publish, which repairs it" with scenarios {
  with_workspace(() => {
    publish_three()
    repaired = with_new_fee(live_files())
    patch("en/section-fees.html", "Fees", "Fees for 2027")
    approve_samples([retitled_fee])
    expect both("publish --only fees") == "Published fees (en 2 = fr 2) in edition 2.\n"
    expect live_files() == repaired

    for name in ["en/section-fees.html", "en/index.html"] {
      patch(name, "Fees for 2027", "New fees")
    }

    (start, _) = repaired["fr/section-fees.html"].cut_text("ts pour 2027")
    write_file("guide/editions/2/fr/section-fees.html", start)
    expect both("publish --only fees") == "Published fees (en 2 = fr 2) in edition 3.\n"
    expect live_files() == repaired

    patch("fr/index.html", "Heures", "Horaire")
    expect both("publish --only fees") == "Published fees (en 2 = fr 2) in edition 4.\n"
    expect live_files() == repaired
  })
}

type Permille = Int where 0 <= it < 1000
type TitleChoice = Int where 0 <= it < 3

type Damage =
  | untouched
  | removed
  | retitled(TitleChoice)  // to a new title, the one that's coming, or the words of rebate's link
  | cut_in_title
  | cut(Permille)

fn damage_page(name: Str, title: Str, damage: Damage) {
  (path, text) = ("guide/editions/1/{name}", read_file("guide/editions/1/{name}") else "")
  match damage {
    :untouched => {}
    :removed => remove_file(path)
    :retitled(at) => {
      coming = if name.starts_with("en/") { "Fees for 2027" } else { "Droits pour 2027" }
      write_file(path, text.replace(">{title}<", ">{["Patched", coming, "Charges"][at]}<"))
    }
    :cut_in_title => write_file(path, "{text.cut_text(">{title}<").0}>{title.first_bytes(2)}")
    :cut(share) => write_file(path, text.bytes[..text.size * share / 1000])
  }
}

// What becomes of the pair that readers have for fees.
type Succession = superseded | withdrawn | edited_in_place

// Leaves apply, fees, hours and rebate live, and returns what `publish --only fees` should give
// readers. rebate has a wording waiting under its live numbers, which differs only in its link.
fn prepare_fee_change(succession: Succession) -> Map<Text, Text> {
  approve_both("rebate", 1, "Rebate\n\n[[fees|Charges]]", "Remise\n\n[[fees|Charges]]")
  approve_samples([apply])
  approve_both("fees", 1, "Fees\n\n$5 [[hours]]", "Droits\n\n5 $ [[hours]]")
  approve_both("hours", 1, "Hours", "Heures")
  _ = both("publish")
  var expected = with_new_fee(live_files())

  write_file("guide/drafts/section-rebate/en-1.txt", "Rebate\n\n[[fees]]")
  _ = both("approve rebate --en 1 --fr 1")
  (english, french) = ("Fees for 2027\n\n$9 [[hours]]", "Droits pour 2027\n\n9 $ [[hours]]")
  if succession is :edited_in_place {
    write_file("guide/drafts/section-fees/en-1.txt", english)
    write_file("guide/drafts/section-fees/fr-1.txt", french)
    _ = both("approve fees --en 1 --fr 1")
    expected["contents.txt"] = live_files()["contents.txt"]
  } else {
    approve_both("fees", 2, english, french)
  }

  if succession is :withdrawn { _ = both("withdraw fees --en 1 --fr 1") }
  expected
}

// The first two are for the pages of fees, and the others for the contents.
fn damage_fees(damages: [Damage; 4]) {
  damage_page("en/section-fees.html", "Fees", damages[0])
  damage_page("fr/section-fees.html", "Droits", damages[1])
  damage_page("en/index.html", "Fees", damages[2])
  damage_page("fr/index.html", "Droits", damages[3])
}

test "whatever is done to the named entry's pages and the contents, its publish repairs just them" (
  succession: Succession,
  damages: [Damage; 4],
) with scenarios {
  set_time_limit(120s)
  with_workspace(() => {
    expected = prepare_fee_change(succession)
    damage_fees(damages)
    expect both("publish --only fees").starts_with("Published fees")
    expect live_files() == expected
  })
}

test "however the named entry's pages are damaged, a refusal names just the other changed entry" (
  succession: Succession,
  damages: [Damage; 4],
) with scenarios {
  set_time_limit(120s)
  with_workspace(() => {
    _ = prepare_fee_change(succession)
    damage_fees(damages)
    (name, text) = each(("apply", ">Fees<"), ("apply", ">See "), ("rebate", ">Charges<"))
    path = "guide/editions/1/en/section-{name}.html"
    write_file(path, (read_file(path) else "").replace(text, "{text[..2]}x{text[2..]}"))
    expect refusal("publish --only fees")
      .contains(": {name} has live pages that match none of its approved pairs. ")
  })
}

test "a refusal doesn't blame an entry for the damage to a page that it links to" (
  damages: [Damage; 2],
) with scenarios {
  set_time_limit(120s)
  with_workspace(() => {
    publish_three()
    approve_both("hours", 2, "Hours\n\n8", "Heures\n\n8")
    patch("en/section-fees.html", "The fee", "A fee")
    damage_fees([damages[0], damages[1], each(Damage.untouched, :removed), :untouched])
    expect refusal("publish --only hours")
      .contains(": fees has live pages that match none of its approved pairs. ")
  })
}

test "a link that's patched to match a patched title is still a changed page" with scenarios {
  with_workspace(() => {
    publish_three()
    approve_samples([retitled_fee])
    for name in ["section-apply", each("section-fees", "index")] {
      patch("en/{name}.html", ">Fees<", ">Fees for 2027<")
    }

    expect refusal_of_only("fees").contains(": apply has live pages that match none")
  })
}

test "with the live wording's approval gone, a page or the links still tell its title"
    with scenarios {
  set_time_limit(120s)
  with_workspace(() => {
    is_withdrawn = each(false, true)
    expected = prepare_fee_change(if is_withdrawn { :withdrawn } else { :edited_in_place })
    remove_file(fees_approvals)
    _ = both(if is_withdrawn { "approve fees --en 2 --fr 2" } else { "approve fees --en 1 --fr 1" })

    own = each(Damage.untouched, :retitled(0), :cut_in_title)
    can_lose_both = is_withdrawn or own is :untouched
    listed = if can_lose_both { each(Damage.untouched, :removed) } else { Damage.untouched }
    damage_fees([own, own, listed, listed])
    expect both("publish --only fees").starts_with("Published fees")
    expect live_files() == expected
  })
}

test "an entry is already live beside damage that its publish wouldn't repair" with scenarios {
  with_workspace(() => {
    publish_three()
    patch("en/section-fees.html", "Fees", "Charges")
    if each(false, true) { patch("en/index.html", "Hours", "Times") }
    expect both("publish --only apply") == "apply (en 1 = fr 1) is already live.\n"
  })
}
