room,seats,site
H0,10,Main
H1,15,Main
