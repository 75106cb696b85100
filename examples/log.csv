batch,time,temperature
chili,2027-01-05 14:00,150
rice,2027-01-05 14:10,140
chili,2027-01-05 14:45,104
rice,2027-01-05 15:00,88
chili,2027-01-05 15:30,76
rice,2027-01-05 15:30,68
rice,2027-01-05 16:00,74
chili,2027-01-05 16:15,58
rice,2027-01-05 16:45,66
chili,2027-01-05 17:00,39
rice,2027-01-05 17:40,50
rice,2027-01-05 18:30,40
stock,2027-01-05 21:00,135
stock,2027-01-05 22:00,66
stock,2027-01-06 00:30,38
