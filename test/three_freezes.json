{
  "first_day": "2027-03-01",
  "last_day": "2027-03-31",
  "versions": [{"name": "1"}, {"name": "2"}],
  "servers": [
    {"name": "a", "capacity": 100, "version": "1"},
    {"name": "b", "capacity": 100, "version": "2"}
  ],
  "customers": [
    {
      "name": "Payroll", "size": 40, "server": "a",
      "move_minutes": 60, "retreat_minutes": 60,
      "windows": ["Mon 23:00-02:00"],
      "freezes": [
        {"from": "2027-03-02", "to": "2027-03-12"},
        {"from": "2027-03-10", "to": "2027-04-30"}
      ]
    },
    {
      "name": "Florist", "size": 10, "server": "a",
      "move_minutes": 30, "retreat_minutes": 15,
      "windows": ["daily 01:00-03:00"],
      "freezes": [{"from": "2027-03-01", "to": "2027-03-03"}]
    },
    {
      "name": "Clinic", "size": 40, "server": "a",
      "move_minutes": 60, "retreat_minutes": 30,
      "windows": ["Wed 02:00-05:00"],
      "freezes": [{"from": "2027-03-01", "to": "2027-03-20"}]
    }
  ]
}
