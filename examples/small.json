{
  "first_day": "2027-03-01",
  "last_day": "2027-03-31",
  "versions": [
    {"name": "7.0"},
    {"name": "7.1"},
    {"name": "8.0", "required": true},
    {"name": "9.0"}
  ],
  "servers": [
    {"name": "ash", "capacity": 100, "version": "7.0"},
    {"name": "birch", "capacity": 100, "version": "7.1"},
    {"name": "cedar", "capacity": 100, "version": "7.0"}
  ],
  "customers": [
    {
      "name": "Acme", "size": 60, "server": "ash",
      "move_minutes": 120, "retreat_minutes": 60,
      "windows": ["Sat 22:00-04:00"]
    },
    {
      "name": "Bakery", "size": 30, "server": "birch",
      "move_minutes": 60, "retreat_minutes": 30,
      "windows": ["Mon-Fri 14:00-16:00"]
    },
    {
      "name": "Tax Office", "size": 10, "server": "birch",
      "move_minutes": 30, "retreat_minutes": 15,
      "windows": ["daily 01:00-03:00"],
      "freezes": [{"from": "2027-03-01", "to": "2027-03-15"}]
    }
  ]
}
