{
  "priorities": {
    "urgent": {"first_reply_minutes": 30, "update_minutes": 60, "fix_minutes": 240},
    "normal": {
      "first_reply_minutes": 120, "update_minutes": 480, "fix_minutes": 1440, "working_hours": true
    }
  },
  "ladder": [75, 100],
  "teams": {
    "support": {"owner": "Sam", "escalates_to": ["Lee", "Max"]},
    "billing": {"owner": "Bea", "escalates_to": ["Kim", "Max"]}
  },
  "hours": {
    "time_zone": "America/New_York",
    "week": {
      "mon": ["09:00-17:00"],
      "tue": ["09:00-17:00"],
      "wed": ["09:00-17:00"],
      "thu": ["09:00-17:00"],
      "fri": ["09:00-12:00", "13:00-17:00"]
    },
    "holidays": ["2027-01-18"]
  }
}
