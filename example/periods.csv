date,start,end
2027-05-10,09:00,12:00
2027-05-10,13:00,15:00
2027-05-10,16:00,18:00
2027-05-11,09:00,12:00
