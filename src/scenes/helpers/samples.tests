// The entries that most scenes use, and the workspaces that they start from.
import server/scenarios { read_file, write_file }
import ./disk { fees_approvals }
import ./editor { approve_both, both }
import ./messages { headline, summary }

// A pair whose two revisions have the same number.
pub data Sample { name: Str, number: Int, english: Str, french: Str }

pub const apply = Sample {
  name: "apply",
  number: 1,
  english: "Apply\n\nSee [[fees]].\n",
  french: "Demande\n\nVoir [[fees]].\n",
}

pub const first_fee = Sample {
  name: "fees",
  number: 1,
  english: "Fees\n\nThe fee is $5.\n",
  french: "Droits\n\nLes droits sont de 5 $.\n",
}

pub const raised_fee = Sample {
  name: "fees",
  number: 2,
  english: "Fees\n\nThe fee is $9.\n",
  french: "Droits\n\nLes droits sont de 9 $.\n",
}

pub const retitled_fee = Sample {
  name: "fees",
  number: 2,
  english: "Fees for 2027\n\nThe fee is $9.\n",
  french: "Droits pour 2027\n\nLes droits sont de 9 $.\n",
}

pub const hours = Sample {
  name: "hours",
  number: 1,
  english: "Hours\n\nWe open at 9.\n",
  french: "Heures\n\nNous ouvrons à 9 h.\n",
}

pub const rebate = Sample {
  name: "rebate",
  number: 1,
  english: "Rebate\n\nYou get $2 back.\n",
  french: "Remise\n\nOn vous remet 2 $.\n",
}

pub fn approve_samples(samples: [Sample]) {
  for sample in samples {
    approve_both(sample.name, sample.number, sample.english, sample.french)
  }
}

// Leaves approvals that are ready to publish, either for the first time or over a live edition.
pub fn prepare_change(is_first: Bool) {
  approve_both("fees", 1, "Fees\n$20", "Droits\n20 $")
  if not is_first { _ = both("publish") }
  approve_both("term:child", 1, "child", "enfant")
  approve_both("fees", 2, "Fees\n$5 per [[term:child]]", "Droits\n5 $ par [[term:child]]")
}

// Leaves fees live as en 2 = fr 2, with apply referring to it. Returns a backup of its approvals
// that has only en 1 = fr 1.
pub fn publish_raised_fee() -> Text {
  approve_samples([first_fee])
  backup = read_file(fees_approvals) else panic("it was just approved")
  approve_samples([raised_fee, apply])
  expect both("publish") == summary(1, "now live", "2 sections")
  backup
}

// Leaves apply, fees and hours live as en 1 = fr 1 in edition 1. apply refers to fees.
pub fn publish_three() {
  approve_samples([apply, first_fee, hours])
  expect both("publish").starts_with(headline(1, "now live", "3 sections"))
}

// Leaves four sections live. start refers to apply, and apply to fees and rebate. The French of
// fees (en 2 = fr 2) is wrong.
pub fn publish_manual() {
  approve_both(
    "apply",
    1,
    "Apply\n\nSee [[fees]] and [[rebate]].\n",
    "Demande\n\nVoir [[fees]] et [[rebate]].\n",
  )
  mistranslated_fee = Sample { ..raised_fee, french: "Droits\n\nLes droits sont fixés à 5 $.\n" }
  approve_samples([first_fee, mistranslated_fee, rebate])
  approve_both(
    "start",
    1,
    "Start here\n\nFirst read [[apply]].\n",
    "Pour commencer\n\nLisez [[apply]].\n",
  )
  expect both("publish") == summary(1, "now live", "4 sections")
}

// Leaves what the program wrote for a garbled pair, en 2 = fr 2, when it still accepted them.
pub fn write_garbled_pair() {
  write_file("guide/drafts/section-fees/en-2.txt", "F\u{0}e\u{0}e\u{0}s\u{0}")
  write_file("guide/drafts/section-fees/fr-2.txt", "Droits\r\r5 $\r")
  write_file(
    fees_approvals,
    `{"approvals":[{"english":{"revision":2,"text":"F\u0000e\u0000e\u0000s\u0000"},`
      + `"french":{"revision":2,"text":"Droits\r\r5 $\r"},`
      + `"checksum":"39e9cec902274c548aad7974e722fe2e0b1e8939b145ed7e93123f59f8b68eea"}]}`,
  )
}
