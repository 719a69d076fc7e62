{
  "first_day": "2027-03-01",
  "last_day": "2027-03-31",
  "versions": [{"name": "1"}, {"name": "2"}],
  "servers": [
    {"name": "a", "capacity": 100, "version": "1"},
    {"name": "b", "capacity": 100, "version": "1"},
    {"name": "c", "capacity": 100, "version": "1"},
    {"name": "d", "capacity": 30, "version": "2"}
  ],
  "customers": [
    {
      "name": "Bank", "size": 10, "server": "a",
      "move_minutes": 30, "retreat_minutes": 15,
      "windows": ["daily 01:00-03:00"],
      "freezes": [{"from": "2027-03-01", "to": "2027-03-10"}]
    },
    {
      "name": "School", "size": 10, "server": "b",
      "move_minutes": 60, "retreat_minutes": 30,
      "windows": ["daily 01:00-03:00"],
      "freezes": [{"from": "2027-03-01", "to": "2027-03-10"}]
    },
    {
      "name": "Mill", "size": 95, "server": "c",
      "move_minutes": 120, "retreat_minutes": 60,
      "windows": ["Sat 08:00-16:00"]
    }
  ]
}
