const setup = Setup { machine: "p7", mold: "M-88", resin: "PP", heat: Heat { low: 225, high: 235 } }

test "a heat reads back the same" (heat: Heat) { expect Heat.from_range(heat.range()) == heat }

test "a heat is two whole numbers from 0 to 999, in order" {
  expect Heat.from_range("0-999") == Heat { low: 0, high: 999 }
  expect Heat.from_range("007-7") == Heat { low: 7, high: 7 }
  range =
    each("250-240", "0-1000", "-1-5", "+1-5", "1-+5", "5", "5-", "-5", "1-2-3", "1.0-2", "a-b")
  expect Heat.from_range(range) is none
}

test "a mold or a resin fits only if it's the planned one, exactly" {
  reading: Label = each("M-88", "m-88", "M-8", "M-880", "PP", "pp", "p7", "230")
  expect setup.fits(:tool, reading) == (reading == "M-88")
  expect setup.fits(:material, reading) == (reading == "PP")
  expect not setup.fits(each(Station.all), none)
}

test "a temperature fits if it's a whole number in the range, ends included" {
  for fitting in ["225", "230", "235", "230".pad_start(32, '0')] {
    expect setup.fits(:temperature, Label.of(fitting))
  }

  // The last is 230 more than 2^64.
  reading: Label =
    each("224", "236", "-230", "230.0", "230C", "2_30", "225-235", "18446744073709551846")
  expect not setup.fits(:temperature, reading)
}
