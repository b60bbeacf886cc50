import ./scheme { Limits }
import ./standard_plan { standard_plan }

test "a band runs from its own start to just below the next one's" {
  bands = standard_plan().bands
  sizes: List<LotSize> = [1, 150, 151, 3200, 3201, 10_000, 10_001, 1_000_000_000]
  expect sizes.map(size => bands.covering(size).normal.first) == [5, 5, 8, 32, 50, 50, 80, 125]
}

test "four thousand hinges get a larger sample at each stricter level" {
  band = standard_plan().bands.covering(4000)
  expect Level.all.map(level => band.scheme(level).first) == [20, 50, 80]
  expect band.normal.major == Limits { accept: 1, reject: 4, accept_both: 4 }
  expect band.normal.minor == Limits { accept: 3, reject: 7, accept_both: 8 }
}

test "a new band splits an old one, and removing it joins them again" {
  var bands = standard_plan().bands
  bands.put(Band { ..bands.covering(4000), from: 5000, cartons: 9 })
  expect (bands.covering(4999).cartons, bands.covering(5000).cartons) == (5, 9)
  bands.remove(5000)
  bands.remove(1)
  expect bands == standard_plan().bands
}

test "a saved plan that leaves some lots without a band isn't read" {
  saved = json.encode(standard_plan())
  expect json.try_decode<Plan>(saved) == standard_plan()
  expect json.try_decode<Plan>(saved.replace(`"from":1,`, `"from":2,`)) is none
}
