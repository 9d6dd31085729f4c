run 8h
job bridge 3h 600MB

desktop ann
  present 1 02:30-08:00
desktop bob
  present 1 00:00-01:00
