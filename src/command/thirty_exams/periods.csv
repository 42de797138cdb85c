date,start,end
2027-05-10,09:00,12:00
2027-05-10,13:00,16:00
2027-05-10,16:30,18:30
2027-05-11,13:00,16:00
2027-05-11,16:30,18:30
2027-05-12,09:00,12:00
2027-05-12,13:00,16:00
2027-05-12,16:30,18:30
