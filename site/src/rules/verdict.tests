const small = Scheme {
  first: 5,
  second: 4,
  major: Limits { accept: 0, reject: 2, accept_both: 1 },
  minor: Limits { accept: 1, reject: 3, accept_both: 3 },
}

// A `b` or a `B` is a piece with a minor or a major fault, which has only been begun.
table grade_of(mark: u8) -> Grade {
  '.'        => :sound
  'm' or 'b' => :faulty(:minor)
  'M' or 'B' => :faulty(:major)
  'C'        => :faulty(:critical)
  else       => :unexamined
}

fn verdict_on(marks: Str, scheme: Scheme = small) -> Verdict {
  pieces = marks.replace(" ", "")
  examined = pieces.bytes.find_where(mark => mark is '?' | 'b' | 'B') else pieces.size
  judge(scheme, pieces.bytes.map(grade_of), examined)
}

test "the first sample accepts only once it's complete" {
  expect verdict_on("????? ????") == :unfinished(:first)
  expect verdict_on("....? ????") == :unfinished(:first)
  expect verdict_on("....m ????") == :accepted(:first)
}

test "a lot is rejected without waiting for the rest of the sample" {
  expect verdict_on("C???? ????") == :rejected(:first, :critical)
  expect verdict_on("M?M?? ????") == :rejected(:first, :major)
  expect verdict_on("mmm?? ????") == :rejected(:first, :minor)
}

test "the second sample opens when the first is complete and between its limits" {
  expect verdict_on("M...? ????") == :unfinished(:first)
  expect verdict_on("M.... ????") == :unfinished(:second)
  expect verdict_on("mm... ????") == :unfinished(:second)
  expect verdict_on("MC... ????") == :rejected(:first, :critical)
}

test "the two samples are counted together, for both severities" {
  expect verdict_on("Mmm.. m..?") == :unfinished(:second)
  expect verdict_on("Mmm.. m...") == :accepted(:second)
  expect verdict_on("M.... M???") == :rejected(:second, :major)
  expect verdict_on("Mm... mmm.") == :rejected(:second, :minor)
}

test "pieces that are no longer required count against what both samples may have" {
  expect verdict_on("..... MM??") == :rejected(:first, :major)
  expect verdict_on("m???? mmm?") == :rejected(:first, :minor)
  expect verdict_on("M.... ...? M") == :rejected(:second, :major)
  expect verdict_on("..... .C??") == :rejected(:first, :critical)
  expect verdict_on("M.... .... C") == :rejected(:second, :critical)
}

test "they never call for a second sample, nor stand in for a required piece" {
  expect verdict_on("m.... Mmm?") == :accepted(:first)
  expect verdict_on("....? ....") == :unfinished(:first)
  expect verdict_on("M.... ...? ..") == :unfinished(:second)
}

test "with no second sample, they count against the first one's limit" {
  limits = Limits { accept: 1, reject: 2, accept_both: 3 }
  single = Scheme { first: 2, second: 0, major: limits, minor: limits }
  expect verdict_on("..mM", scheme: single) == :accepted(:first)
  expect verdict_on(".mmM", scheme: single) == :rejected(:first, :minor)
}

// This follows from counting a piece only once. README.md gives it as a limit.
test "a worse fault takes a piece out of the minor count" {
  expect verdict_on("mmm.. ????") == :rejected(:first, :minor)
  expect verdict_on("mmM.. ????") == :unfinished(:second)
}

test "a fault on an unfinished piece counts toward rejection, but nothing else goes ahead" {
  expect verdict_on("B?B?? ????") == :rejected(:first, :major)
  expect verdict_on("M.... B???") == :rejected(:second, :major)
  expect verdict_on("..... BB??") == :rejected(:first, :major)
  expect verdict_on("....b ????") == :unfinished(:first)
  expect verdict_on("....B ????") == :unfinished(:first)
  expect verdict_on("M.... ...b") == :unfinished(:second)
  expect verdict_on("..... B???") == :accepted(:first)
}
