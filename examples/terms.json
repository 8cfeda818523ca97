{
  "cycles": [
    {"name": "timely", "deadline": {"day": -1, "at": "13:00"}, "flows_from": {"day": 0, "at": "09:00"}},
    {"name": "evening", "deadline": {"day": -1, "at": "18:00"}, "flows_from": {"day": 0, "at": "09:00"}},
    {"name": "id1", "deadline": {"day": 0, "at": "10:00"}, "flows_from": {"day": 0, "at": "14:00"}},
    {"name": "id2", "deadline": {"day": 0, "at": "14:30"}, "flows_from": {"day": 0, "at": "18:00"}},
    {"name": "id3", "deadline": {"day": 0, "at": "19:00"}, "flows_from": {"day": 0, "at": "22:00"}}
  ],
  "max_pipeline_dth": 60000,
  "max_storage_dth": 10000,
  "storage_usd_per_dth": 0.25,
  "intraday_usd_per_dth": 0.5,
  "penalties": [
    {"basis": "daily", "side": "either", "tolerance_percent": 5, "usd_per_dth": 2},
    {"basis": "running", "side": "shortfall", "tolerance_dth": 2000, "usd_per_dth": 3},
    {"basis": "running", "side": "surplus", "tolerance_dth": 2000, "usd_per_dth": 1}
  ]
}
