# Two weeks at a small consultancy. Day 1 is a Monday.
run 14d

speed 10MB/s
loss 5%
duplicates 1%
delay 1s-3s

job bridge-stress  90h  2GB
job flood-model   120h  12GB
job wind-tunnel    60h  800MB
job tax-forecast   20h  50MB   from 3 10:00
job traffic-study  45h  5GB    from 4 15:30

# Ann keeps regular hours, with a break in the morning.
desktop ann
  present 1-5,8-12 09:00-10:30 10:45-12:30 13:30-17:30

# Bo is in and out all day, and came in one Saturday.
desktop bo
  present 1,3,5,8,10,12 08:10-09:00 09:10-11:00 11:20-13:00 13:40-15:00 15:05-19:00
  present 2,4,9,11 08:40-10:00 10:10-12:45 13:30-16:00 16:15-18:20
  present 6 11:00-14:00

# Cy works three mornings a week.
desktop cy
  present 1,2,4,8,9,11 08:30-13:00

# The cleaners borrow this socket twice a week.
desktop reception
  present 1-5,8-12 08:00-18:00
  unplugged 2,5,9,12 20:00-20:45
