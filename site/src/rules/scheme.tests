const usual = Scheme {
  first: 50,
  second: 50,
  major: Limits { accept: 1, reject: 4, accept_both: 4 },
  minor: Limits { accept: 3, reject: 7, accept_both: 8 },
}

expect usual.fitted(100) == usual

test "a short second sample gets lower limits" {
  expect usual.fitted(70) == Scheme {
    first: 50,
    second: 20,
    major: Limits { accept: 1, reject: 3, accept_both: 2 },
    minor: Limits { accept: 3, reject: 6, accept_both: 5 },
  }
}

test "a lot that's examined whole can't be inconclusive" {
  expect usual.fitted(20) == Scheme {
    first: 20,
    second: 0,
    major: Limits { accept: 0, reject: 1, accept_both: 0 },
    minor: Limits { accept: 1, reject: 2, accept_both: 1 },
  }
}
