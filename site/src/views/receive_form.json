{
  "draft": {
    "delivery": {"supplier": "Acme", "part": "Hinge", "reference": "DN-7"},
    "owner": "",
    "edits": {"": {
      "was": {"start": "normal", "lots": []},
      "typed": {"start": "normal", "lots": [{"outcome": "rejected", "tightens": false}]}
    }},
    "is_drawn": false
  },
  "size": 4000,
  "per_carton": 100
}
