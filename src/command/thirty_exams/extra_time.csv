student,percent
u29,25
u34,25
u36,25
u37,25
