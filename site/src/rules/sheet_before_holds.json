{
  "number": 1,
  "started": "2027-03-01T09:00:00.000252Z",
  "delivery": {"supplier": "Acme", "part": "", "reference": ""},
  "lot": {"size": 1, "per_carton": 1},
  "history": {"start": "normal", "lots": [{"outcome": "rejected"}, {"outcome": "rejected"}]},
  "band": {"from": 1, "cartons": 2, "reduced": {"first": 2, "second": 2, "major": {"accept": 0, "reject": 1, "accept_both": 0}, "minor": {"accept": 0, "reject": 1, "accept_both": 0}}, "normal": {"first": 5, "second": 5, "major": {"accept": 0, "reject": 1, "accept_both": 0}, "minor": {"accept": 0, "reject": 2, "accept_both": 1}}, "tightened": {"first": 8, "second": 8, "major": {"accept": 0, "reject": 1, "accept_both": 0}, "minor": {"accept": 0, "reject": 2, "accept_both": 1}}},
  "switching": {"window": 5, "to_normal": 5, "to_reduced": 10},
  "picks": [{"carton": 1, "nth": 1}],
  "entries": [{"is_passed": false, "faults": [{"severity": "critical", "name": "Cracked"}], "note": ""}],
  "records": [{"at": "2027-03-01T09:00:00.000252Z", "inspector": "Ines", "outcome": "rejected", "next": {"level": "normal", "run": 0, "notice": 4}, "switching": {"window": 5, "to_normal": 5, "to_reduced": 10}}],
  "is_open": false
}
