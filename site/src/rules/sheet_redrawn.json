{
  "stet_version": 2,
  "number": 1,
  "started": "2027-01-08T09:20:00.000Z",
  "delivery": {"supplier": "Acme", "part": "Hinge", "reference": ""},
  "lot": {"size": 1000, "per_carton": 100},
  "history": {"start": "normal", "lots": []},
  "band": {"from": 501, "cartons": 4, "reduced": {"first": 8, "second": 8, "major": {"accept": 0, "reject": 1, "accept_both": 0}, "minor": {"accept": 0, "reject": 2, "accept_both": 1}}, "normal": {"first": 20, "second": 20, "major": {"accept": 0, "reject": 2, "accept_both": 1}, "minor": {"accept": 1, "reject": 4, "accept_both": 4}}, "tightened": {"first": 32, "second": 32, "major": {"accept": 0, "reject": 2, "accept_both": 1}, "minor": {"accept": 1, "reject": 4, "accept_both": 4}}},
  "switching": {"window": 5, "to_normal": 5, "to_reduced": 10},
  "picks": [{"carton": 6, "nth": 1}, {"carton": 4, "nth": 1}, {"carton": 3, "nth": 1}, {"carton": 6, "nth": 2}, {"carton": 4, "nth": 2}, {"carton": 3, "nth": 2}, {"carton": 6, "nth": 3}, {"carton": 4, "nth": 3}, {"carton": 3, "nth": 3}, {"carton": 6, "nth": 4}, {"carton": 4, "nth": 4}, {"carton": 3, "nth": 4}, {"carton": 6, "nth": 5}, {"carton": 4, "nth": 5}, {"carton": 3, "nth": 5}, {"carton": 1, "nth": 1}, {"carton": 1, "nth": 2}, {"carton": 1, "nth": 3}, {"carton": 1, "nth": 4}, {"carton": 1, "nth": 5}, {"carton": 6, "nth": 6}, {"carton": 4, "nth": 6}, {"carton": 3, "nth": 6}, {"carton": 1, "nth": 6}, {"carton": 6, "nth": 7}, {"carton": 4, "nth": 7}, {"carton": 3, "nth": 7}, {"carton": 1, "nth": 7}, {"carton": 6, "nth": 8}, {"carton": 4, "nth": 8}, {"carton": 3, "nth": 8}, {"carton": 1, "nth": 8}, {"carton": 6, "nth": 9}, {"carton": 4, "nth": 9}, {"carton": 3, "nth": 9}, {"carton": 1, "nth": 9}, {"carton": 6, "nth": 10}, {"carton": 4, "nth": 10}, {"carton": 3, "nth": 10}, {"carton": 1, "nth": 10}, {"carton": 6, "nth": 11}, {"carton": 4, "nth": 11}, {"carton": 3, "nth": 11}, {"carton": 1, "nth": 11}, {"carton": 6, "nth": 12}, {"carton": 4, "nth": 12}, {"carton": 3, "nth": 12}, {"carton": 1, "nth": 12}, {"carton": 6, "nth": 13}, {"carton": 4, "nth": 13}, {"carton": 3, "nth": 13}, {"carton": 1, "nth": 13}, {"carton": 6, "nth": 14}, {"carton": 4, "nth": 14}, {"carton": 3, "nth": 14}, {"carton": 1, "nth": 14}, {"carton": 6, "nth": 15}, {"carton": 4, "nth": 15}, {"carton": 3, "nth": 15}, {"carton": 1, "nth": 15}, {"carton": 6, "nth": 16}, {"carton": 4, "nth": 16}, {"carton": 3, "nth": 16}, {"carton": 1, "nth": 16}, {"carton": 15, "nth": 1}, {"carton": 15, "nth": 2}, {"carton": 15, "nth": 3}, {"carton": 15, "nth": 4}, {"carton": 15, "nth": 5}],
  "entries": [{"is_passed": true, "faults": [], "note": "", "readings": []}, {"is_passed": true, "faults": [], "note": "", "readings": []}, {"is_passed": true, "faults": [], "note": "", "readings": []}, {"is_passed": true, "faults": [], "note": "", "readings": []}, {"is_passed": true, "faults": [], "note": "", "readings": []}, {"is_passed": true, "faults": [], "note": "", "readings": []}, {"is_passed": true, "faults": [], "note": "", "readings": []}, {"is_passed": true, "faults": [], "note": "", "readings": []}, {"is_passed": true, "faults": [], "note": "", "readings": []}, {"is_passed": true, "faults": [], "note": "", "readings": []}, {"is_passed": true, "faults": [], "note": "", "readings": []}, {"is_passed": true, "faults": [], "note": "", "readings": []}, {"is_passed": true, "faults": [], "note": "", "readings": []}, {"is_passed": true, "faults": [], "note": "", "readings": []}, {"is_passed": true, "faults": [], "note": "", "readings": []}, {"is_passed": true, "faults": [], "note": "", "readings": []}, {"is_passed": true, "faults": [], "note": "", "readings": []}, {"is_passed": true, "faults": [], "note": "", "readings": []}, {"is_passed": true, "faults": [], "note": "", "readings": []}, {"is_passed": true, "faults": [], "note": "", "readings": []}, {"is_passed": false, "faults": [], "note": "", "readings": []}, {"is_passed": false, "faults": [], "note": "", "readings": []}, {"is_passed": false, "faults": [], "note": "", "readings": []}, {"is_passed": false, "faults": [], "note": "", "readings": []}, {"is_passed": false, "faults": [], "note": "", "readings": []}, {"is_passed": false, "faults": [], "note": "", "readings": []}, {"is_passed": false, "faults": [], "note": "", "readings": []}, {"is_passed": false, "faults": [], "note": "", "readings": []}, {"is_passed": false, "faults": [], "note": "", "readings": []}, {"is_passed": false, "faults": [], "note": "", "readings": []}, {"is_passed": false, "faults": [], "note": "", "readings": []}, {"is_passed": false, "faults": [], "note": "", "readings": []}, {"is_passed": false, "faults": [], "note": "", "readings": []}, {"is_passed": false, "faults": [], "note": "", "readings": []}, {"is_passed": false, "faults": [], "note": "", "readings": []}, {"is_passed": false, "faults": [], "note": "", "readings": []}, {"is_passed": false, "faults": [], "note": "", "readings": []}, {"is_passed": false, "faults": [], "note": "", "readings": []}, {"is_passed": false, "faults": [], "note": "", "readings": []}, {"is_passed": false, "faults": [], "note": "", "readings": []}, {"is_passed": false, "faults": [], "note": "", "readings": []}, {"is_passed": false, "faults": [], "note": "", "readings": []}, {"is_passed": false, "faults": [], "note": "", "readings": []}, {"is_passed": false, "faults": [], "note": "", "readings": []}, {"is_passed": false, "faults": [], "note": "", "readings": []}, {"is_passed": false, "faults": [], "note": "", "readings": []}, {"is_passed": false, "faults": [], "note": "", "readings": []}, {"is_passed": false, "faults": [], "note": "", "readings": []}, {"is_passed": false, "faults": [], "note": "", "readings": []}, {"is_passed": false, "faults": [], "note": "", "readings": []}, {"is_passed": false, "faults": [], "note": "", "readings": []}, {"is_passed": false, "faults": [], "note": "", "readings": []}, {"is_passed": false, "faults": [], "note": "", "readings": []}, {"is_passed": false, "faults": [], "note": "", "readings": []}, {"is_passed": false, "faults": [], "note": "", "readings": []}, {"is_passed": false, "faults": [], "note": "", "readings": []}, {"is_passed": false, "faults": [], "note": "", "readings": []}, {"is_passed": false, "faults": [], "note": "", "readings": []}, {"is_passed": false, "faults": [], "note": "", "readings": []}, {"is_passed": false, "faults": [], "note": "", "readings": []}, {"is_passed": false, "faults": [], "note": "", "readings": []}, {"is_passed": false, "faults": [], "note": "", "readings": []}, {"is_passed": false, "faults": [], "note": "", "readings": []}, {"is_passed": false, "faults": [], "note": "", "readings": []}, {"is_passed": false, "faults": [{"severity": "minor", "name": "Scratch"}], "note": "", "readings": []}, {"is_passed": false, "faults": [{"severity": "minor", "name": "Scratch"}], "note": "", "readings": []}, {"is_passed": false, "faults": [{"severity": "minor", "name": "Scratch"}], "note": "", "readings": []}, {"is_passed": false, "faults": [{"severity": "minor", "name": "Scratch"}], "note": "", "readings": []}, {"is_passed": true, "faults": [], "note": "", "readings": []}],
  "records": [],
  "is_open": true,
  "earlier": [{"lot": {"size": 1000, "per_carton": 50}, "asked": [{"carton": 6, "nth": 1}, {"carton": 4, "nth": 1}, {"carton": 15, "nth": 1}, {"carton": 3, "nth": 1}, {"carton": 6, "nth": 2}, {"carton": 4, "nth": 2}, {"carton": 15, "nth": 2}, {"carton": 3, "nth": 2}, {"carton": 6, "nth": 3}, {"carton": 4, "nth": 3}, {"carton": 15, "nth": 3}, {"carton": 3, "nth": 3}, {"carton": 6, "nth": 4}, {"carton": 4, "nth": 4}, {"carton": 15, "nth": 4}, {"carton": 3, "nth": 4}, {"carton": 6, "nth": 5}, {"carton": 4, "nth": 5}, {"carton": 15, "nth": 5}, {"carton": 3, "nth": 5}], "others": [{"carton": 6, "nth": 6}, {"carton": 4, "nth": 6}, {"carton": 15, "nth": 6}, {"carton": 3, "nth": 6}, {"carton": 6, "nth": 7}, {"carton": 4, "nth": 7}, {"carton": 15, "nth": 7}, {"carton": 3, "nth": 7}, {"carton": 6, "nth": 8}, {"carton": 4, "nth": 8}, {"carton": 15, "nth": 8}, {"carton": 3, "nth": 8}, {"carton": 6, "nth": 9}, {"carton": 4, "nth": 9}, {"carton": 15, "nth": 9}, {"carton": 3, "nth": 9}, {"carton": 6, "nth": 10}, {"carton": 4, "nth": 10}, {"carton": 15, "nth": 10}, {"carton": 3, "nth": 10}, {"carton": 6, "nth": 11}, {"carton": 4, "nth": 11}, {"carton": 15, "nth": 11}, {"carton": 3, "nth": 11}, {"carton": 6, "nth": 12}, {"carton": 4, "nth": 12}, {"carton": 15, "nth": 12}, {"carton": 3, "nth": 12}, {"carton": 6, "nth": 13}, {"carton": 4, "nth": 13}, {"carton": 15, "nth": 13}, {"carton": 3, "nth": 13}, {"carton": 6, "nth": 14}, {"carton": 4, "nth": 14}, {"carton": 15, "nth": 14}, {"carton": 3, "nth": 14}, {"carton": 6, "nth": 15}, {"carton": 4, "nth": 15}, {"carton": 15, "nth": 15}, {"carton": 3, "nth": 15}, {"carton": 6, "nth": 16}, {"carton": 4, "nth": 16}, {"carton": 15, "nth": 16}, {"carton": 3, "nth": 16}], "worked": [{"carton": 6, "nth": 1}, {"carton": 4, "nth": 1}, {"carton": 15, "nth": 1}, {"carton": 3, "nth": 1}, {"carton": 6, "nth": 2}, {"carton": 4, "nth": 2}, {"carton": 15, "nth": 2}, {"carton": 3, "nth": 2}, {"carton": 6, "nth": 3}, {"carton": 4, "nth": 3}, {"carton": 15, "nth": 3}, {"carton": 3, "nth": 3}, {"carton": 6, "nth": 4}, {"carton": 4, "nth": 4}, {"carton": 15, "nth": 4}, {"carton": 3, "nth": 4}, {"carton": 6, "nth": 5}, {"carton": 4, "nth": 5}, {"carton": 15, "nth": 5}, {"carton": 3, "nth": 5}]}]
}
