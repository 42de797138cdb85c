student,exam
Ada,Calculus
Ada,Latin
Ada,Physics
Bea,Calculus
Bea,Music
Bea,Physics
Chen,Calculus
Chen,Physics
Dev,Calculus
Dev,Physics
Eve,Calculus
Eve,History
Femi,Calculus
Femi,History
Gus,Calculus
Hana,Calculus
Ivan,Calculus
Ivan,Physics
Jo,Calculus
Kai,History
Kai,Latin
Lena,History
Lena,Music
