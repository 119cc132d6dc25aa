{"at": "2027-01-08T16:55:00-05:00", "ticket": "A", "event": "open", "priority": "normal", "team": "support"}
{"at": "2027-01-11T09:05:00-05:00", "ticket": "A", "event": "reply", "from": "agent"}
