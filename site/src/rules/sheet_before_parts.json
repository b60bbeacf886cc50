{
  "stet_version": 2,
  "number": 1,
  "started": "2027-01-15T08:00:00.000Z",
  "delivery": {"supplier": "Acme", "part": "Hinge", "reference": ""},
  "lot": {"size": 10, "per_carton": 10},
  "history": {"start": "normal", "lots": []},
  "band": {"from": 1, "cartons": 2, "reduced": {"first": 2, "second": 2, "major": {"accept": 0, "reject": 1, "accept_both": 0}, "minor": {"accept": 0, "reject": 1, "accept_both": 0}}, "normal": {"first": 5, "second": 5, "major": {"accept": 0, "reject": 1, "accept_both": 0}, "minor": {"accept": 0, "reject": 2, "accept_both": 1}}, "tightened": {"first": 8, "second": 8, "major": {"accept": 0, "reject": 1, "accept_both": 0}, "minor": {"accept": 0, "reject": 2, "accept_both": 1}}},
  "switching": {"window": 5, "to_normal": 5, "to_reduced": 10},
  "picks": [{"carton": 1, "nth": 1}, {"carton": 1, "nth": 2}, {"carton": 1, "nth": 3}, {"carton": 1, "nth": 4}, {"carton": 1, "nth": 5}, {"carton": 1, "nth": 6}, {"carton": 1, "nth": 7}, {"carton": 1, "nth": 8}, {"carton": 1, "nth": 9}, {"carton": 1, "nth": 10}],
  "entries": [{"is_passed": true, "faults": [], "note": ""}, {"is_passed": true, "faults": [], "note": ""}, {"is_passed": true, "faults": [], "note": ""}, {"is_passed": false, "faults": [{"severity": "minor", "name": "Burr"}], "note": ""}, {"is_passed": true, "faults": [], "note": ""}, {"is_passed": true, "faults": [], "note": ""}, {"is_passed": true, "faults": [], "note": ""}, {"is_passed": true, "faults": [], "note": ""}, {"is_passed": true, "faults": [], "note": ""}, {"is_passed": true, "faults": [], "note": ""}],
  "records": [{"at": "2027-03-01T09:00:00.000252Z", "inspector": "Ines", "outcome": "accepted_on_second", "next": {"level": "normal", "run": 0, "notice": 0}, "switching": {"window": 5, "to_normal": 5, "to_reduced": 10}}],
  "is_open": false
}
