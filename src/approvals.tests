import ./helpers { id, pair_of, revision }

fn saved_pair() -> List<u8> {
  approval = approval_of(id("fees"), pair_of(2, 1, "\"Été\" [[term:a]]"))
  json.encode(Record { approvals: [approval] }).into_bytes()
}

test "an approval reads back, but only for its own entry" {
  expect decode(id("fees"), saved_pair()) == [pair_of(2, 1, "\"Été\" [[term:a]]")]
  expect decode(id("appeals"), saved_pair()) is none
}

test "a change to any byte is noticed, and so is a file that's cut short" {
  for at in 0..saved_pair().size {
    var damaged = saved_pair()
    damaged[at] ^= 1
    expect decode(id("fees"), damaged) is none
    expect decode(id("fees"), saved_pair()[..at]) is none
  }
}

// The proof says what a saved file can read back as. This says that it's accepted at all.
test "any pairs that are saved can be read" (sides: List<(Number, Text, Number, Text)>) {
  pairs = sides.filter_map(((english, english_text, french, french_text)) => {
    Pair(revision(english, "A\n{english_text}"), revision(french, "B\n{french_text}")) catch _ {
      none
    }
  })

  expect decode(id("term:a"), encode(id("term:a"), pairs)) == pairs
}
