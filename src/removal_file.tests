import ./helpers { id, pair_of }
import ./manifest { Listing }

fn sample() -> Removals {
  Removals()
    .after(:withdraw(Listing { id: id("fees"), english: 2, french: 1 }))
    .after(:approve(id("fees"), pair_of(2, 1, "Été")))
    .after(:retire(id("term:a")))
}

test "any removals that are saved can be read" (removed: Removals) {
  expect decode(encode(removed)) == removed
}

// The checksum is of the JSON, so this would notice a change in how that's written.
test "a record that this version saved still reads" {
  saved = `{"removals":{"withdrawals":[[{"id":{"kind":"section","name":"fees"},`
    + `"english":2,"french":1},[{"english":"Title\nÉté","french":"Titre\nÉté"}]]],`
    + `"retirements":[[{"kind":"term","name":"a"},true]]},`
    + `"checksum":"99ea1addcd4a1a78f8fc955393e52f088bfc9e0f7755d8628733355623e71d4d"}`
  expect decode(saved) == sample()
}

test "a change to any byte is noticed, and so is a file that's cut short" {
  saved = encode(sample()).into_bytes()
  for at in 0..saved.size {
    var damaged = copy saved
    damaged[at] ^= 1
    expect decode(damaged) is none
    expect decode(saved[..at]) is none
  }
}
