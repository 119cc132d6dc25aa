{"at": "2027-01-04T09:00:00Z", "ticket": "T-1", "event": "open", "priority": "urgent", "team": "support"}
{"at": "2027-01-04T09:01:00Z", "ticket": "T-1", "event": "reply", "from": "automation"}
{"at": "2027-01-04T09:40:00Z", "ticket": "T-1", "event": "transfer", "team": "billing"}
{"at": "2027-01-04T09:45:00Z", "ticket": "T-1", "event": "reply", "from": "agent"}
{"at": "2027-01-04T10:00:00Z", "ticket": "T-1", "event": "resolve"}
{"at": "2027-01-04T11:00:00Z", "ticket": "T-1", "event": "reopen"}

{"at": "2027-01-04T11:10:00Z", "ticket": "T-2", "event": "open", "priority": "normal", "team": "support"}
{"at": "2027-01-04T11:20:00Z", "ticket": "T-2", "event": "merge", "into": "T-1"}
