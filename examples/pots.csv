batch,time,temperature
stew,2027-01-05 12:00,40
stew,2027-01-05 12:40,120
stew,2027-01-05 13:20,185
stew,2027-01-05 14:00,135
stew,2027-01-05 15:00,105
stew,2027-01-05 15:20,98
stew,2027-01-05 15:50,170
stew,2027-01-05 16:30,135
stew,2027-01-05 17:30,70
stew,2027-01-05 18:30,41
