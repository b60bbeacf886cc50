import ./faults { Grade }
import ./scheme { Limits }
import ./verdict { judge }

// Judges every way that ten pieces could turn out, and adds up the chances of those that pass.
test "the odds agree with the verdicts" {
  limits = Limits { accept: 1, reject: 4, accept_both: 4 }
  scheme = Scheme {
    first: 6,
    second: 4,
    major: limits,
    minor: Limits { accept: 0, reject: 1, accept_both: 0 },
  }

  share = each(0.0, 0.1, 0.45)
  var expected = 0.0
  for bits in 0..1024 {
    grades = List.filled_by(10, at => if (bits >> at) % 2 == 1 {
      Grade.faulty(:major)
    } else {
      Grade.sound
    })

    faulty = F64(grades.count(grade => grade != :sound))

    // The second sample's faults are only known if the first one calls for it.
    var verdict = judge(scheme, grades[..6] + List.filled(4, Grade.unexamined), 6)
    if verdict == :unfinished(:second) { verdict = judge(scheme, grades, 10) }
    if verdict is :accepted(_) {
      expected += share.pow(faulty) * (1.0 - share).pow(10.0 - faulty)
    }
  }

  expect (chance_of_acceptance(scheme, share) - expected).abs() < 1e-9
}
