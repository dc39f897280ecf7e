{
  "agreement": {"leave_per_day_aboard": 1, "longest_stay": 15, "make_up_days": 30},
  "from": "2026-11-02",
  "through": "2027-01-06",
  "posts": [
    {
      "name": "Crane operator",
      "rotation": {"first_boards": "2026-11-02", "first_days": 14, "second_days": 14},
      "first": {
        "name": "Ana",
        "stays": [
          {"boarded": "2026-11-02", "landed": "2026-11-17"},
          {"boarded": "2026-11-30", "landed": "2026-12-14"},
          {"boarded": "2026-12-26"}
        ],
        "payouts": [{"date": "2027-01-05", "days": 0.5}]
      },
      "second": {
        "name": "João",
        "brought_forward": 14,
        "stays": [
          {"boarded": "2026-11-17", "landed": "2026-11-30"},
          {"boarded": "2026-12-14", "landed": "2026-12-26"}
        ],
        "standby": [{"from": "2026-11-16"}],
        "training": [{"from": "2026-12-07", "through": "2026-12-09"}]
      }
    }
  ]
}
