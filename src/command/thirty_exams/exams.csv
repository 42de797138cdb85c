exam,minutes
E0,120
E1,90
E2,120
E3,120
E4,120
E5,120
E6,180
E7,120
E8,90
E9,90
E10,120
E11,90
E12,90
E13,120
E14,90
E15,120
E16,120
E17,120
E18,180
E19,120
E20,120
E21,180
E22,180
E23,120
E24,120
E25,120
E26,180
E27,90
E28,180
E29,90
