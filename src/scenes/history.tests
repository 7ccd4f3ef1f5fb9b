// Tests `history`.
import server/scenarios { remove_file }
import ../main { with_workspace }
import ./helpers/disk { fees_approvals }
import ./helpers/editor { approve_both, both, save_fees }

test "a history lists each pair of numbers once, highest first" with scenarios {
  with_workspace(() => {
    approve_both("term:fees", 1, "fees", "droits")
    for number in 1..=10 { _ = save_fees(:en, "Fees {number}") }
    expect both("history fees") == "No pairs.\n"
    _ = both("retire fees")
    expect both("history fees") == "fees is retired.\nNo pairs.\n"
    _ = both("reinstate fees")

    for number in 1..=3 { _ = save_fees(:fr, "Droits {number}") }
    for (english, french) in [(9, 1), (10, 1), (9, 3), (9, 1), (2, 2)] {
      _ = both("approve fees --en {english} --fr {french}")
    }

    _ = both("publish")
    for command in [
      "withdraw term:fees --en 1 --fr 1",
      "withdraw fees --en 9 --fr 3",
      "retire fees",
    ] {
      _ = both(command)
    }

    expect both("history fees") == """
      fees is retired.
      en 10 = fr 1: approved
      en 9 = fr 3: withdrawn, live
      en 9 = fr 1: approved
      en 2 = fr 2: approved

      """
    remove_file(fees_approvals)
    expect both("history fees") == "fees is retired.\nen 9 = fr 3: withdrawn, live\n"
  })
}
