{
  "priorities": {
    "urgent": {"first_reply_minutes": 30, "update_minutes": 60, "fix_minutes": 240},
    "normal": {"first_reply_minutes": 120, "update_minutes": 480, "fix_minutes": 1440}
  },
  "ladder": [75, 100],
  "teams": {
    "support": {"owner": "Sam", "escalates_to": ["Lee", "Max"]},
    "billing": {"owner": "Bea", "escalates_to": ["Kim", "Max"]}
  }
}
