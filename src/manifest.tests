import ./edition { Approved }
import ./helpers { id, pair_of }

test "a manifest reads back as the edition's pairs" (pairs: Map<Id, (Number, Number)>) {
  var approved = Approved(), expected = List<Listing>()
  for name, (english, french) in pairs {
    approved[name] = [pair_of(english, french)]
    expected.push(Listing { id: name, english, french })
  }

  expect decode(encode(edition.assemble(approved), pairs.keys())).keys() == expected
}

test "a line that isn't a pair is passed over, and hides no other" {
  stray: List<u8> = each(
    concat([""]),
    concat(["Stray"]),
    concat(["late en 1"]),
    concat(["late fr 1 = en 1"]),
    concat(["late en 0 = fr 1"]),
    concat(["late en +1 = fr 1"]),
    concat(["late en 1 = fr 99999999999999999999"]),
    concat(["late en 1 = fr 1 maybe"]),
    concat(["../late en 1 = fr 1"]),
    concat(["fees en 2 = fr 1"]),
    [0xff],
  )

  expect decode(concat(["fees en 2 = fr 1\r\n", stray, "\nterm:a en 3 = fr 4"])).keys() == [
    Listing { id: id("fees"), english: 2, french: 1 },
    Listing { id: id("term:a"), english: 3, french: 4 },
  ]
}
