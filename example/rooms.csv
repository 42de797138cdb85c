room,seats,site
Great Hall,8,Old Campus
Library,4,Old Campus
Gym,6,Riverside
