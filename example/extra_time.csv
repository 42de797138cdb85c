student,percent
Bea,25
Ivan,50
