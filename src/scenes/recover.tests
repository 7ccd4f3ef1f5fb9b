// Tests `recover`, and the recovery that every publish starts with.
import file_details
import io
import server/scenarios {
  check_concurrent, main_host, power_loss, read_file, remove_file, run_command, write_file,
}
import ../main { with_workspace }
import ./helpers/disk {
  Stray, files_in, live_files, live_names, live_number, names_in, plant, restore_next,
  rewind_to_step,
}
import ./helpers/editor { approve_both, both, refusal, save_both }
import ./helpers/messages { discarded, finished, no_interruption, summary }
import ./helpers/samples {
  approve_samples, first_fee, prepare_change, publish_three, raised_fee, rebate,
}

test "a whole staging is finished, and any other is discarded" with scenarios {
  with_workspace(() => {
    prepare_change(is_first: false)
    before = live_files()
    _ = both("publish")
    after = live_files()
    step = each(1, 2, 3)
    rewind_to_step(step)
    _ = both("status")  // This has to leave all of it for `recover`.
    if step == 3 {
      expect both("recover").starts_with(finished)
      expect live_files() == after
    } else {
      expect both("recover").starts_with(discarded)
      expect live_files() == before and names_in("guide/editions") == "1"
    }

    expect both("recover").starts_with(no_interruption)
  })
}

test "recovery doesn't replace something else that's named live" with scenarios {
  with_workspace(() => {
    prepare_change(is_first: false)
    _ = both("publish")
    rewind_to_step(3)
    main_host().run_function(() => io.remove("guide/live"))
    write_file("guide/live", "mine")
    expect refusal(each("recover", "publish"))
      == "guide/live isn't a link to an edition, so move it away"
    expect read_file("guide/live") == "mine"

    remove_file("guide/live")
    expect both("recover").starts_with(finished)
  })
}

// Leaves edition 2 waiting to be finished, with hours as en 2 = fr 2.
fn interrupt_new_hours() {
  approve_both("hours", 2, "Hours\n\nWe open at 3.\n", "Heures\n\nNous ouvrons à 3 h.\n")
  _ = both("publish")
  rewind_to_step(3)
}

test "recovery discards an edition with a wording or an entry that was taken back" with scenarios {
  set_time_limit(120s)
  with_workspace(() => {
    publish_three()
    before = live_files()
    interrupt_new_hours()
    is_retired = each(false, true)
    _ = both(if is_retired { "retire hours" } else { "withdraw hours --en 2 --fr 2" })
    if not is_retired and each(false, true) {
      write_file("guide/drafts/section-hours/fr-2.txt", "Heures\n\nNous ouvrons à 15 h.\n")
      _ = both("approve hours --en 2 --fr 2")
    }

    if each(false, true) {
      expect both("publish --only fees") == "{discarded}fees (en 1 = fr 1) is already live.\n"
    } else {
      expect both("recover").starts_with("{discarded}Edition 1 is ")
    }

    power_loss()
    expect live_files() == before and names_in("guide/editions") == "1 2"
    approve_both("fees", 2, "Fees\n\n$9", "Droits\n\n9 $")
    expect both("publish").starts_with("Edition 3 is now live")
  })
}

test "recovery finishes an edition that nothing is taken back from any more" with scenarios {
  with_workspace(() => {
    publish_three()
    interrupt_new_hours()
    match each(0..4) {
      0 => for command in ["withdraw", "approve"] { _ = both("{command} hours --en 2 --fr 2") }
      1 => for command in ["retire", "reinstate"] { _ = both("{command} hours") }
      2 => {
        _ = both("withdraw hours --en 1 --fr 1")
        remove_file("guide/approvals/section-hours.json")
      }
      else => remove_file("guide/editions/2/contents.txt")  // Nothing was ever taken back.
    }

    expect both("recover").starts_with(finished)
    expect live_files()["en/section-hours.html"].contains("We open at 3.")
  })
}

test "recovery discards an edition if it can't tell what was taken back from it" with scenarios {
  set_time_limit(120s)
  with_workspace(() => {
    publish_three()
    before = live_files()
    write_file("guide/drafts/section-hours/fr-11.txt", "Heures")
    save_both("hours", "Hours\n\nWe open at 3.\n", "Heures\n\nNous ouvrons à 3 h.\n")
    _ = both("approve hours --en 2 --fr 12")
    _ = both("publish")
    rewind_to_step(3)
    _ = both("withdraw hours --en 2 --fr 12")

    first_lines = "apply en 1 = fr 1\nfees en 1 = fr 1\n"
    match each(0..5) {
      0 => plant(each(Stray.all), "removals.json")
      1 => plant(each(Stray.all), each("editions/2", "editions/2/contents.txt"))
      2 => remove_file("guide/editions/2/contents.txt")
      3 => write_file("guide/editions/2/contents.txt", first_lines + each("", "hours en 2 = fr 1"))
      else => {
        // This wording has the very pages of the withdrawn one.
        write_file("guide/drafts/section-hours/en-2.txt", "Hours\nWe open at 3.")
        _ = both("approve hours --en 2 --fr 12")
        if each(false, true) { write_file("guide/approvals/section-hours.json", "damaged") }
      }
    }

    expect run_command("guide recover").stdout.starts_with(discarded)
    expect live_files() == before and not names_in("guide").contains("next")
  })
}

test "no failure lets recovery finish an edition with a withdrawn wording" with scenarios {
  set_time_limit(120s)
  with_workspace(() => {
    publish_three()
    before = live_files()
    interrupt_new_hours()
    _ = both("withdraw hours --en 2 --fr 2")
    _ = simulate(() => run_command("guide recover"))
    expect live_files() == before
    _ = both("recover")
    expect live_files() == before
  })
}

test "recovery takes turns with a withdrawal" with scenarios {
  set_time_limit(120s)
  with_workspace(() => {
    approve_both("hours", 1, "Hours", "Heures")
    _ = both("publish")
    interrupt_new_hours()
    check_concurrent("guide recover", "guide withdraw hours --en 2 --fr 2")
  })
}

test "a restored link doesn't take readers back to an old edition" with scenarios {
  with_workspace(() => {
    publish_three()
    interrupt_new_hours()
    _ = both("recover")
    approve_both("fees", 2, "Fees\n\n$9", "Droits\n\n9 $")
    expect both("publish").starts_with("Edition 3 is now live")
    before = live_files()

    restore_next("editions/{each(2, 3)}")
    if each(false, true) {
      expect both("publish --only hours") == "{discarded}hours (en 2 = fr 2) is already live.\n"
    } else {
      expect both("recover").starts_with("{discarded}Edition 3 is still current")
    }

    expect live_files() == before and names_in("guide/editions") == "1 2 3"
    expect both("recover").starts_with(no_interruption)
  })
}

// Leaves fees and rebate live as en 1 = fr 1 in edition 1, and rebate retired.
fn retire_live_rebate() {
  approve_samples([first_fee, rebate])
  expect both("publish") == summary(1, "now live", "2 sections")
  expect both("retire rebate") == "Retired rebate.\nrebate will be left out.\n"
}

// Leaves edition 2 waiting to be finished, without rebate, and a new fee approved after it.
fn interrupt_retirement() {
  retire_live_rebate()
  _ = both("publish")
  rewind_to_step(3)
  approve_samples([raised_fee])
}

// Puts back a staging that has rebate's English page, and not its French one.
fn restore_half_of_rebate() {
  page = "<title>Rebate</title>\n<p>You get $2 back.</p>\n"
  write_file("guide/editions/staging/en/section-rebate.html", page)
}

const names_with_just_fees =
  "contents.txt en en/index.html en/section-fees.html fr fr/index.html fr/section-fees.html"

test "an old staging is discarded if no edition is waiting" with scenarios {
  with_workspace(() => {
    retire_live_rebate()
    restore_half_of_rebate()
    expect both("publish") == discarded + summary(2, "now live")
    expect both("status") == summary(2, "still current")

    approve_samples([raised_fee])
    restore_half_of_rebate()
    write_file("guide/editions/staging/fr/term-child.html", "<title>enfant</title>\n")
    write_file("guide/editions/staging/notes/old.txt", "Old\n")
    write_file("guide/editions/staging/contents.txt", "fees en 1 = fr 1\nrebate en 1 = fr 1\n")
    expect both("publish --only fees") == "{discarded}Published fees (en 2 = fr 2) in edition 3.\n"

    restore_half_of_rebate()
    expect both("recover") == discarded + summary(3, "still current")
    expect both("recover") == no_interruption + summary(3, "still current")
  })
}

test "an old staging beside a waiting edition doesn't bring a retired section back" with scenarios {
  with_workspace(() => {
    interrupt_retirement()
    restore_half_of_rebate()
    if each(false, true) {
      expect both("publish --only fees") == "{finished}Published fees (en 2 = fr 2) in edition 3.\n"
    } else {
      expect both("publish") == finished + summary(3, "now live")
    }

    expect live_names() == names_with_just_fees
    expect both("status") == summary(3, "still current")
  })
}

test "an old staging beside a waiting edition isn't left for a second recovery" with scenarios {
  with_workspace(() => {
    interrupt_retirement()
    restore_half_of_rebate()
    first = both("recover")
    expect live_number() == 2
    expect first == finished + both("status")
    expect both("recover") == no_interruption + both("status")
  })
}

// Where something may be left, and the way from there up to editions/.
table Spot  | path: Str                                 | way_up: Str {
  staging   | "editions/staging"                        | ""
  contents  | "editions/staging/contents.txt"           | "../"
  language  | "editions/staging/fr"                     | "../"
  own_page  | "editions/staging/en/section-fees.html"   | "../../"
  old_page  | "editions/staging/en/section-rebate.html" | "../../"
  elsewhere | "editions/staging/notes/.old"             | "../../"
}

type Leftover = stray(Spot, Stray) | link_to_edition(Spot) | link_to_page(Spot)
type Leftovers = List<Leftover> where 1 <= it.size <= 4

// It replaces whatever is in its way. The links lead into edition 1.
fn leave(leftover: Leftover) {
  spot = match leftover {
    :stray(at, _) | :link_to_edition(at) | :link_to_page(at) => at
  }

  main_host().run_function(() => {
    folder = io.Folder.open_to_edit("guide")
    var above = "editions"
    for name in spot.path.trim_prefix("editions/").split('/') {
      if folder.stat(above)?.kind != :folder {
        folder.remove(above)
        folder.make_folders(above)
      }

      above.add("/{name}")
    }

    folder.remove_tree(spot.path)
    if leftover is not :stray(_, _) {
      target = if leftover is :link_to_page(_) { "1/en/section-rebate.html" } else { "1" }
      file_details.make_symlink_below(folder, spot.path, "{spot.way_up}{target}")
      folder.sync_tree("editions")
    }
  })

  if leftover is :stray(_, stray) { plant(stray, spot.path) }
}

// What recovery finds, apart from the staging.
type Interruption = no_link | unnumbered | waiting | superseded | taken_back

// Leaves a new fee to publish, and edition 2 without rebate live unless it's waiting or taken back.
fn interrupt(interruption: Interruption) {
  retire_live_rebate()
  approve_samples([raised_fee])
  _ = both("publish")
  match interruption {
    :no_link => {}
    :unnumbered => restore_next("editions/3")
    :superseded => restore_next("editions/2")
    :waiting | :taken_back => rewind_to_step(3)
  }

  if interruption is :taken_back { _ = both("withdraw fees --en 2 --fr 2") }
  approve_both("fees", 3, "Fees\n\n$12", "Droits\n\n12 $")
}

test "whatever is left in the staging, it's gone after one recovery, and is in no edition" (
  leftovers: Leftovers,
) with scenarios {
  set_time_limit(120s)
  with_workspace(() => {
    interruption = each(Interruption.all)
    interrupt(interruption)
    linked_to = files_in("guide/editions/1/")
    for leftover in leftovers { leave(leftover) }

    recovery = if interruption is :waiting { finished } else { discarded }
    match each(0..3) {
      0 => {
        expect both("recover") == recovery + both("status")
        power_loss()
        expect both("recover") == no_interruption + both("status")
        expect both("publish") == summary(3, "now live")
      }
      // While edition 1 is live, its retired section stops `--only`.
      1 if interruption is not :taken_back => expect both("publish --only fees")
        == "{recovery}Published fees (en 3 = fr 3) in edition 3.\n"
      else => expect both("publish") == recovery + summary(3, "now live")
    }

    power_loss()
    expect live_names() == names_with_just_fees and names_in("guide/editions") == "1 2 3"
    expect both("status") == summary(3, "still current")
    expect files_in("guide/editions/1/") == linked_to
  })
}

test "no link is followed, whether it's in the staging or in its place" with scenarios {
  set_time_limit(120s)
  with_workspace(() => {
    interrupt_retirement()
    linked_to = live_files()
    leave(:link_to_edition(each(Spot.all)))
    expect both("publish") == finished + summary(3, "now live")
    expect live_names() == names_with_just_fees and files_in("guide/editions/1/") == linked_to
  })
}

test "whatever fails, nothing that was left in the staging reaches readers" with scenarios {
  set_time_limit(120s)
  with_workspace(() => {
    interrupt_retirement()
    before = live_files()
    leave(:stray(:old_page, :file))
    leave(:link_to_edition(:language))
    command = each("recover", "publish", "publish --only fees")
    outcome = simulate(() => run_command("guide {command}"))
    expect live_files() == before or live_names() == names_with_just_fees

    // If a read failed, recovery couldn't tell whether edition 2 has rebate.
    was_discarded = live_number() == 1 and not names_in("guide").contains("next")
    if outcome.exit_code == 0 and not outcome.stdout.starts_with(discarded) {
      expect not was_discarded
    }

    if outcome.exit_code != 0 { _ = both("recover") }
    power_loss()
    expect if was_discarded { live_files() == before } else { live_names() == names_with_just_fees }
    expect both("recover").starts_with(no_interruption)
    _ = both("publish")
    expect live_names() == names_with_just_fees and files_in("guide/editions/1/") == before
  })
}

test "a staging that can't be removed stops a new edition, but not the waiting one" with scenarios {
  with_workspace(() => {
    interrupt_retirement()
    restore_half_of_rebate()
    main_host().run_function(() => file_details.chmod("guide/editions/staging/en", 0o555))
    command = each("recover", "publish", "publish --only fees")
    cause = "guide/editions/staging: access is denied"
    expect refusal(command)
      == "finished an interrupted publish of edition 2, but can't clear the staging: {cause}"
    expect refusal(command) == cause
    expect live_number() == 2 and names_in("guide/editions") == "1 2 staging"

    main_host().run_function(() => file_details.chmod("guide/editions/staging/en", 0o755))
    expect both("publish") == discarded + summary(3, "now live")
    expect live_names() == names_with_just_fees
  })
}
