As of 2027-01-04T11:35:00Z: 2 tickets, 1 broken promise

T-1 (urgent): running, with billing
  Next deadline: update by 2027-01-04T11:45:00Z, in 10m
  Responsible: Kim (rung 1)
  Age: 155m = support 40m + billing 55m + paused 60m
  ! first reply: 45m of 30m, fulfilled; BROKEN at 2027-01-04T09:30:00Z with support
  - first reply from T-2: 25m of 120m, running
  - update: 50m of 60m, running
  - fix: 95m of 240m, running
  Escalated to Lee at 2027-01-04T09:23:00Z, for the first reply
  Escalated to Max at 2027-01-04T09:30:00Z, for the first reply
  Escalated to Kim at 2027-01-04T11:30:00Z, for the update

T-2 (normal): merged into T-1
  Age: 10m = support 10m + paused 0m
  - fix: 10m of 1440m, superseded in a merge

Team     Minutes  Broken promises
support       50                1
billing       55                0
