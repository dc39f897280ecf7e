{
  "agreement": {"leave_per_day_aboard": 1, "longest_stay": 15, "least_ashore": 5},
  "from": "2027-01-04",
  "through": "2027-01-24",
  "posts": [
    {
      "name": "Rigger",
      "rotation": {"first_boards": "2027-01-04", "first_days": 14, "second_days": 14},
      "first": {
        "name": "Ana",
        "stays": [{"boarded": "2027-01-04", "landed": "2027-01-14"}],
        "training": [{"from": "2027-02-09", "through": "2027-02-11"}]
      },
      "second": {"name": "João", "stays": [{"boarded": "2027-01-18"}]}
    }
  ],
  "reliefs": [
    {
      "name": "Rui",
      "covers": ["Rigger"],
      "stays": [{"post": "Rigger", "boarded": "2027-01-14", "landed": "2027-01-18"}]
    }
  ]
}
