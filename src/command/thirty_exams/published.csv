student,exam,date,start,room
u0,E18,2027-05-11,09:00,H0
u0,E5,2027-05-12,16:30,H1
u0,E22,2027-05-10,09:00,H1
u1,E12,2027-05-12,09:00,H1
u1,E3,2027-05-10,13:00,H1
u1,E1,2027-05-10,16:30,H1
u2,E26,2027-05-12,09:00,H0
u2,E18,2027-05-11,09:00,H0
u2,E20,2027-05-12,16:30,H1
u3,E22,2027-05-10,09:00,H1
u3,E19,2027-05-11,09:00,H1
u3,E29,2027-05-12,09:00,H1
u4,E2,2027-05-11,16:30,H1
u4,E28,2027-05-10,09:00,H0
u4,E4,2027-05-11,13:00,H0
u5,E8,2027-05-10,16:30,H0
u5,E26,2027-05-12,09:00,H0
u5,E27,2027-05-11,16:30,H0
u6,E8,2027-05-10,16:30,H0
u6,E4,2027-05-11,13:00,H0
u6,E29,2027-05-12,09:00,H1
u7,E27,2027-05-11,16:30,H0
u7,E17,2027-05-12,16:30,H0
u7,E1,2027-05-10,16:30,H1
u8,E14,2027-05-10,16:30,H1
u8,E4,2027-05-11,13:00,H0
u8,E3,2027-05-10,13:00,H1
u9,E3,2027-05-10,13:00,H1
u9,E5,2027-05-12,16:30,H1
u9,E6,2027-05-11,13:00,H1
u10,E7,2027-05-10,13:00,H0
u10,E17,2027-05-12,16:30,H0
u10,E26,2027-05-12,09:00,H0
u11,E8,2027-05-10,16:30,H0
u11,E18,2027-05-11,09:00,H0
u11,E27,2027-05-11,16:30,H0
u12,E12,2027-05-12,09:00,H1
u12,E11,2027-05-10,16:30,H0
u12,E16,2027-05-11,09:00,H1
u13,E2,2027-05-11,16:30,H1
u13,E21,2027-05-11,09:00,H0
u13,E22,2027-05-10,09:00,H1
u14,E6,2027-05-11,13:00,H1
u14,E9,2027-05-12,13:00,H0
u14,E23,2027-05-10,13:00,H1
u15,E7,2027-05-10,13:00,H0
u15,E14,2027-05-10,16:30,H1
u15,E4,2027-05-11,13:00,H0
u16,E22,2027-05-10,09:00,H1
u16,E15,2027-05-12,16:30,H1
u16,E19,2027-05-11,09:00,H1
u17,E3,2027-05-10,13:00,H1
u17,E2,2027-05-11,16:30,H1
u17,E9,2027-05-12,13:00,H0
u18,E14,2027-05-10,16:30,H1
u18,E12,2027-05-12,09:00,H1
u18,E28,2027-05-10,09:00,H0
u19,E14,2027-05-10,16:30,H1
u19,E10,2027-05-12,13:00,H1
u19,E6,2027-05-11,13:00,H1
u20,E18,2027-05-11,09:00,H0
u20,E27,2027-05-11,16:30,H0
u20,E12,2027-05-12,09:00,H1
u21,E22,2027-05-10,09:00,H1
u21,E1,2027-05-10,16:30,H1
u21,E25,2027-05-12,13:00,H1
u22,E0,2027-05-12,13:00,H1
u22,E4,2027-05-11,13:00,H0
u22,E23,2027-05-10,13:00,H1
u23,E20,2027-05-12,16:30,H1
u23,E28,2027-05-10,09:00,H0
u23,E27,2027-05-11,16:30,H0
u24,E15,2027-05-12,16:30,H1
u24,E7,2027-05-10,13:00,H0
u24,E26,2027-05-12,09:00,H0
u25,E8,2027-05-10,16:30,H0
u25,E9,2027-05-12,13:00,H0
u25,E22,2027-05-10,09:00,H1
u26,E29,2027-05-12,09:00,H1
u26,E5,2027-05-12,16:30,H1
u26,E13,2027-05-11,16:30,H1
u27,E25,2027-05-12,13:00,H1
u27,E3,2027-05-10,13:00,H1
u27,E21,2027-05-11,09:00,H0
u28,E1,2027-05-10,16:30,H1
u28,E22,2027-05-10,09:00,H1
u28,E17,2027-05-12,16:30,H0
u29,E9,2027-05-12,13:00,H0
u29,E27,2027-05-11,16:30,H0
u29,E3,2027-05-10,13:00,H1
u30,E6,2027-05-11,13:00,H1
u30,E19,2027-05-11,09:00,H1
u30,E25,2027-05-12,13:00,H1
u31,E22,2027-05-10,09:00,H1
u31,E2,2027-05-11,16:30,H1
u31,E20,2027-05-12,16:30,H1
u32,E22,2027-05-10,09:00,H1
u32,E24,2027-05-11,16:30,H1
u32,E20,2027-05-12,16:30,H1
u33,E2,2027-05-11,16:30,H1
u33,E4,2027-05-11,13:00,H0
u33,E14,2027-05-10,16:30,H1
u34,E3,2027-05-10,13:00,H1
u34,E19,2027-05-11,09:00,H1
u34,E25,2027-05-12,13:00,H1
u35,E17,2027-05-12,16:30,H0
u35,E4,2027-05-11,13:00,H0
u35,E28,2027-05-10,09:00,H0
u36,E0,2027-05-12,13:00,H1
u36,E16,2027-05-11,09:00,H1
u36,E7,2027-05-10,13:00,H0
u37,E24,2027-05-11,16:30,H1
u37,E9,2027-05-12,13:00,H0
u37,E3,2027-05-10,13:00,H1
u38,E21,2027-05-11,09:00,H0
u38,E5,2027-05-12,16:30,H1
u38,E2,2027-05-11,16:30,H1
u39,E15,2027-05-12,16:30,H1
u39,E9,2027-05-12,13:00,H0
u39,E6,2027-05-11,13:00,H1
u40,E23,2027-05-10,13:00,H1
u40,E8,2027-05-10,16:30,H0
u40,E21,2027-05-11,09:00,H0
u41,E15,2027-05-12,16:30,H1
u41,E14,2027-05-10,16:30,H1
u41,E19,2027-05-11,09:00,H1
u42,E14,2027-05-10,16:30,H1
u42,E2,2027-05-11,16:30,H1
u42,E26,2027-05-12,09:00,H0
u43,E15,2027-05-12,16:30,H1
u43,E28,2027-05-10,09:00,H0
u43,E19,2027-05-11,09:00,H1
u44,E17,2027-05-12,16:30,H0
u44,E23,2027-05-10,13:00,H1
u44,E21,2027-05-11,09:00,H0
u45,E28,2027-05-10,09:00,H0
u45,E11,2027-05-10,16:30,H0
u45,E16,2027-05-11,09:00,H1
u46,E28,2027-05-10,09:00,H0
u46,E7,2027-05-10,13:00,H0
u46,E17,2027-05-12,16:30,H0
u47,E25,2027-05-12,13:00,H1
u47,E19,2027-05-11,09:00,H1
u47,E24,2027-05-11,16:30,H1
u48,E27,2027-05-11,16:30,H0
u48,E17,2027-05-12,16:30,H0
u48,E22,2027-05-10,09:00,H1
u49,E6,2027-05-11,13:00,H1
u49,E8,2027-05-10,16:30,H0
u49,E25,2027-05-12,13:00,H1
u50,E9,2027-05-12,13:00,H0
u50,E13,2027-05-11,16:30,H1
u50,E1,2027-05-10,16:30,H1
u51,E3,2027-05-10,13:00,H1
u51,E5,2027-05-12,16:30,H1
u51,E27,2027-05-11,16:30,H0
u52,E6,2027-05-11,13:00,H1
u52,E10,2027-05-12,13:00,H1
u52,E23,2027-05-10,13:00,H0
u53,E3,2027-05-10,13:00,H1
u53,E22,2027-05-10,09:00,H1
u53,E0,2027-05-12,13:00,H1
u54,E7,2027-05-10,13:00,H0
u54,E27,2027-05-11,16:30,H0
u54,E9,2027-05-12,13:00,H0
u55,E20,2027-05-12,16:30,H1
u55,E1,2027-05-10,16:30,H1
u55,E12,2027-05-12,09:00,H1
u56,E10,2027-05-12,13:00,H1
u56,E26,2027-05-12,09:00,H0
u56,E16,2027-05-11,09:00,H1
u57,E19,2027-05-11,09:00,H1
u57,E13,2027-05-11,16:30,H1
u57,E8,2027-05-10,16:30,H0
u58,E2,2027-05-11,16:30,H1
u58,E21,2027-05-11,09:00,H0
u58,E14,2027-05-10,16:30,H1
u59,E26,2027-05-12,09:00,H0
u59,E3,2027-05-10,13:00,H1
u59,E4,2027-05-11,13:00,H0
u60,E16,2027-05-11,09:00,H1
u60,E27,2027-05-11,16:30,H0
u60,E26,2027-05-12,09:00,H0
u61,E9,2027-05-12,13:00,H0
u61,E4,2027-05-11,13:00,H0
u61,E8,2027-05-10,16:30,H0
u62,E19,2027-05-11,09:00,H1
u62,E7,2027-05-10,13:00,H0
u62,E26,2027-05-12,09:00,H0
u63,E1,2027-05-10,16:30,H1
u63,E13,2027-05-11,16:30,H1
u63,E17,2027-05-12,16:30,H0
