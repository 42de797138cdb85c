student,exam
u0,E18
u0,E5
u0,E22
u1,E12
u1,E3
u1,E1
u2,E26
u2,E18
u2,E20
u3,E22
u3,E19
u3,E29
u4,E2
u4,E28
u4,E4
u5,E8
u5,E26
u5,E27
u6,E8
u6,E4
u6,E29
u7,E27
u7,E17
u7,E1
u8,E14
u8,E4
u8,E3
u9,E3
u9,E5
u9,E6
u10,E7
u10,E17
u10,E26
u11,E8
u11,E18
u11,E27
u12,E12
u12,E11
u12,E16
u13,E2
u13,E21
u13,E22
u14,E6
u14,E9
u14,E23
u15,E7
u15,E14
u15,E4
u16,E22
u16,E15
u16,E19
u17,E3
u17,E2
u17,E9
u18,E14
u18,E12
u18,E28
u19,E14
u19,E10
u19,E6
u20,E18
u20,E27
u20,E12
u21,E22
u21,E1
u21,E25
u22,E0
u22,E4
u22,E23
u23,E20
u23,E28
u23,E27
u24,E15
u24,E7
u24,E26
u25,E8
u25,E9
u25,E22
u26,E29
u26,E5
u26,E13
u27,E25
u27,E3
u27,E21
u28,E1
u28,E22
u28,E17
u29,E9
u29,E27
u29,E3
u30,E6
u30,E19
u30,E25
u31,E22
u31,E2
u31,E20
u32,E22
u32,E24
u32,E20
u33,E2
u33,E4
u33,E14
u34,E3
u34,E19
u34,E25
u35,E17
u35,E4
u35,E28
u36,E0
u36,E16
u36,E7
u37,E24
u37,E9
u37,E3
u38,E21
u38,E5
u38,E2
u39,E15
u39,E9
u39,E6
u40,E23
u40,E8
u40,E21
u41,E15
u41,E14
u41,E19
u42,E14
u42,E2
u42,E26
u43,E15
u43,E28
u43,E19
u44,E17
u44,E23
u44,E21
u45,E28
u45,E11
u45,E16
u46,E28
u46,E7
u46,E17
u47,E25
u47,E19
u47,E24
u48,E27
u48,E17
u48,E22
u49,E6
u49,E8
u49,E25
u50,E9
u50,E13
u50,E1
u51,E3
u51,E5
u51,E27
u52,E6
u52,E10
u52,E23
u53,E3
u53,E22
u53,E0
u54,E7
u54,E27
u54,E9
u55,E20
u55,E1
u55,E12
u56,E10
u56,E26
u56,E16
u57,E19
u57,E13
u57,E8
u58,E2
u58,E21
u58,E14
u59,E26
u59,E3
u59,E4
u60,E16
u60,E27
u60,E26
u61,E9
u61,E4
u61,E8
u62,E19
u62,E7
u62,E26
u63,E1
u63,E13
u63,E17
