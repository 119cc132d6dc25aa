As of 2027-01-11T09:10:00-05:00: 1 ticket, 0 broken promises

A (normal): running, with support
  Next deadline: update by 2027-01-12T09:05:00-05:00, in 1435m
  Responsible: Sam
  Age: 3855m = support 15m + paused 3840m (3840m out of hours)
  - first reply: 10m of 120m in working hours, fulfilled
  - update: 5m of 480m in working hours, running
  - fix: 15m of 1440m in working hours, running

Team     Minutes  Broken promises
support       15                0
billing        0                0
