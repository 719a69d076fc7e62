{
  "first_day": "2027-03-01",
  "last_day": "2027-03-31",
  "versions": [{"name": "1"}, {"name": "2"}],
  "servers": [
    {"name": "a", "capacity": 100, "version": "1"},
    {"name": "b", "capacity": 100, "version": "2"}
  ],
  "customers": [
    {
      "name": "Solo", "size": 10, "server": "a",
      "move_minutes": 60, "retreat_minutes": 30,
      "windows": ["Sat 22:00-06:00"],
      "freezes": []
    }
  ]
}
