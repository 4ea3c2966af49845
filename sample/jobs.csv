job,date,truck,make,model,engine,odometer,symptoms,codes,repairs
J1001,2025-09-02,T15,DAF,XF,MX-13,446814,,,annual inspection
J1002,2025-09-06,T09,Volvo,FM,D13,517325,,,annual inspection
J1003,2025-09-07,T17,DAF,XF,MX-13,591372,,,oil service
J1004,2025-09-08,T14,DAF,XF,MX-13,146423,,,oil service
J1005,2025-09-09,T10,Volvo,FM,D13,298090,air leak; slow air build-up,,air dryer cartridge
J1006,2025-09-14,T11,Volvo,FM,D11,210435,air leak; slow air build-up,,air dryer purge valve
J1007,2025-09-17,T23,Peterbilt,579,X15,521873,loses power on hills,P0401,air filter
J1008,2025-09-19,T10,Volvo,FM,D13,301516,air leak; slow air build-up,,air dryer purge valve
J1009,2025-09-20,T20,Kenworth,T680,X15,129977,,,oil service
J1010,2025-09-22,T13,DAF,XF,MX-13,408388,ABS light on,,cleared codes
J1011,2025-09-22,T22,Peterbilt,579,X15,602667,loses power on hills,P0299,turbocharger; boost hose
J1012,2025-09-25,T02,Volvo,FH,D13,155036,loses power; whistle under load,,boost hose; hose clamps
J1013,2025-09-25,T21,Kenworth,T680,X15,493166,,,annual inspection
J1014,2025-09-25,T23,Peterbilt,579,X15,524881,loses power,P0401,EGR valve
J1015,2025-09-26,T13,DAF,XF,MX-13,409930,ABS light on,C0035,wheel speed sensor
J1016,2025-09-29,T01,Volvo,FH,D13,573898,overheating,SPN 110 FMI 0,radiator cap
J1017,2025-09-29,T16,DAF,XF,MX-13,418463,air leak overnight; slow air build-up,,air dryer cartridge
J1018,2025-10-02,T07,Volvo,FH,D13,472398,overheating,SPN 110 FMI 0,thermostat
J1019,2025-10-04,T05,Volvo,FH,D13,419981,,,oil service
,2025-10-08,T04,Volvo,FH,D13,373610,,,
J1021,2025-10-09,T19,Kenworth,T680,MX-13,496042,low power; whistle under load,,turbocharger; boost hose
J1022,2025-10-17,T12,Volvo,FM,D11,216897,loses power,,boost hose
J1023,2025-10-17,T16,DAF,XF,MX-13,425370,air leak; slow air build-up,,air dryer purge valve
,2025-10-18,T06,Volvo,FH,D13,483937,,,
J1025,2025-10-20,T01,Volvo,FH,D13,581754,overheating; losing coolant,SPN 110 FMI 0,water pump; thermostat
J1026,2025-10-23,T07,Volvo,FH,D13,478913,overheats on hills,SPN 110 FMI 0,radiator cap
J1027,2025-10-26,T03,Volvo,FH,D13,541219,,,oil service
J1028,2025-10-26,T15,DAF,XF,MX-13,459731,low power; whistle under load,P0299,turbocharger; boost hose
J1029,2025-10-27,T08,Volvo,FM,D13,383533,,,oil service
J1030,2025-10-27,T18,Kenworth,T680,MX-13,363615,loses power; black smoke,P0401,EGR valve
J1031,2025-11-03,T17,DAF,XF,MX-13,609125,,,oil service
,2025-11-10,T11,Volvo,FM,D11,225866,,,
J1033,2025-11-12,T07,Volvo,FH,D13,485115,overheating; losing coolant,SPN 110 FMI 0,fan clutch
J1034,2025-11-18,T14,DAF,XF,MX-13,174048,,,oil service
,2025-11-26,T23,Peterbilt,579,X15,547666,,,
J1036,2025-12-09,T10,Volvo,FM,D13,329178,power loss under load,P0299,air filter
J1037,2025-12-15,T04,Volvo,FH,D13,399326,,,oil service
J1038,2025-12-23,T08,Volvo,FM,D13,401684,power loss under load,,turbocharger; boost hose
J1039,2025-12-27,T10,Volvo,FM,D13,335395,low power,P0299,boost hose; hose clamps
,2025-12-28,T22,Peterbilt,579,X15,635629,,,
J1041,2025-12-29,T13,DAF,XF,MX-13,444582,air leak overnight,,air dryer cartridge
J1042,2025-12-30,T12,Volvo,FM,D11,235283,frequent regeneration,SPN 3251 FMI 0,forced regeneration
,2025-12-30,T20,Kenworth,T680,X15,158081,,,
J1044,2025-12-31,T09,Volvo,FM,D13,550582,,,annual inspection
J1045,2026-01-01,T02,Volvo,FH,D13,177977,loses power; whistle under load,P0299,boost pressure sensor
J1046,2026-01-05,T03,Volvo,FH,D13,568293,,,oil service
J1047,2026-01-11,T18,Kenworth,T680,MX-13,391603,low power; hard to start,SPN 94 FMI 18,fuel filter; water separator
J1048,2026-01-13,T12,Volvo,FM,D11,238820,frequent regeneration,SPN 3251 FMI 0,DPF clean; DPF pressure sensor
J1049,2026-01-14,T05,Volvo,FH,D13,446849,DPF light on,SPN 3251 FMI 0,forced regeneration
J1050,2026-01-16,T02,Volvo,FH,D13,181502,loses power on hills; whistle under load,P0299,boost hose
J1051,2026-01-16,T13,DAF,XF,MX-13,451257,air leak overnight; slow air build-up,,air dryer purge valve
,2026-01-17,T14,DAF,XF,MX-13,197434,,,
J1053,2026-01-20,T16,DAF,XF,MX-13,461734,,,oil service
J1054,2026-01-20,T21,Kenworth,T680,X15,541267,,,oil service
J1055,2026-01-22,T15,DAF,XF,MX-13,480826,overheating; losing coolant,,water pump; thermostat
J1056,2026-01-26,T07,Volvo,FH,D13,508383,ABS light on,C0035,wheel speed sensor
J1057,2026-01-27,T05,Volvo,FH,D13,450357,frequent regeneration,SPN 3251 FMI 0,DPF clean
J1058,2026-02-09,T06,Volvo,FH,D13,527039,power loss under load; black smoke,,air filter
J1059,2026-02-11,T19,Kenworth,T680,MX-13,539862,power loss under load,P0401,forced regeneration
J1060,2026-02-12,T10,Volvo,FM,D13,351470,overheating,,radiator cap
J1061,2026-02-14,T06,Volvo,FH,D13,528992,power loss under load; black smoke,P0401,EGR valve
J1062,2026-02-18,T01,Volvo,FH,D13,626937,DPF light on,SPN 3251 FMI 0,forced regeneration
,2026-02-18,T17,DAF,XF,MX-13,642361,,,
J1064,2026-02-21,T01,Volvo,FH,D13,628080,DPF light on,SPN 3251 FMI 0,DPF clean; DPF pressure sensor
J1065,2026-02-21,T23,Peterbilt,579,X15,579637,,,annual inspection
J1066,2026-02-24,T03,Volvo,FH,D13,587361,,,annual inspection
J1067,2026-02-28,T11,Volvo,FM,D11,255611,,,annual inspection
J1068,2026-03-02,T19,Kenworth,T680,MX-13,546523,power loss under load,P0401,EGR valve
J1069,2026-03-05,T10,Volvo,FM,D13,358706,overheating; losing coolant,SPN 110 FMI 0,thermostat
J1070,2026-03-11,T08,Volvo,FM,D13,426412,,,oil service
J1071,2026-03-18,T10,Volvo,FM,D13,363162,overheats on hills,,water pump; thermostat
,2026-03-21,T07,Volvo,FH,D13,525210,,,
J1073,2026-03-25,T09,Volvo,FM,D13,574691,,,oil service
J1074,2026-04-01,T18,Kenworth,T680,MX-13,421050,,,oil service
,2026-04-01,T21,Kenworth,T680,X15,570526,,,
J1076,2026-04-11,T03,Volvo,FH,D13,604965,,,annual inspection
J1077,2026-04-15,T11,Volvo,FM,D11,268112,air leak overnight; slow air build-up,,air dryer purge valve
J1078,2026-04-17,T04,Volvo,FH,D13,445728,power loss under load,P0299,air filter
J1079,2026-04-18,T06,Volvo,FH,D13,552892,power loss under load,P0401,forced regeneration
J1080,2026-04-21,T20,Kenworth,T680,X15,189280,,,annual inspection
J1081,2026-04-22,T04,Volvo,FH,D13,447626,loses power,P0299,boost pressure sensor
J1082,2026-04-28,T06,Volvo,FH,D13,556697,power loss under load,P0401,EGR valve
,2026-04-29,T08,Volvo,FM,D13,442001,,,
J1084,2026-04-30,T02,Volvo,FH,D13,205900,,,oil service
,2026-04-30,T14,DAF,XF,MX-13,237577,,,
J1086,2026-04-30,T22,Peterbilt,579,X15,677415,,,oil service
J1087,2026-05-03,T15,DAF,XF,MX-13,505019,low power; hard to start,,fuel filter; water separator
J1088,2026-05-03,T19,Kenworth,T680,MX-13,568272,overheating,,radiator cap
J1089,2026-05-06,T04,Volvo,FH,D13,452936,power loss under load,P0299,turbocharger; boost hose
J1090,2026-05-11,T12,Volvo,FM,D11,268086,,,oil service
J1091,2026-05-11,T23,Peterbilt,579,X15,608689,loses power on hills,SPN 94 FMI 18,fuel filter
J1092,2026-05-12,T13,DAF,XF,MX-13,493981,overheating,SPN 110 FMI 0,water pump; thermostat
J1093,2026-05-13,T05,Volvo,FH,D13,478243,loses power; hard to start,SPN 94 FMI 18,fuel filter
J1094,2026-05-16,T19,Kenworth,T680,MX-13,572879,overheating,SPN 110 FMI 0,water pump; thermostat
J1095,2026-05-17,T16,DAF,XF,MX-13,506475,loses power,,air filter
J1096,2026-05-24,T17,DAF,XF,MX-13,671855,,,annual inspection
J1097,2026-05-28,T16,DAF,XF,MX-13,510679,loses power on hills,P0401,forced regeneration
J1098,2026-05-29,T10,Volvo,FM,D13,387738,loses power on hills,P0299,boost hose
J1099,2026-06-02,T01,Volvo,FH,D13,665828,loses power,P0401,forced regeneration
J1100,2026-06-06,T07,Volvo,FH,D13,549102,overheating; losing coolant,SPN 110 FMI 0,radiator cap
J1101,2026-06-12,T01,Volvo,FH,D13,669610,loses power,P0401,EGR valve
J1102,2026-06-16,T09,Volvo,FM,D13,598447,power loss under load,P0401,forced regeneration
J1103,2026-06-17,T16,DAF,XF,MX-13,518356,loses power,,EGR valve
J1104,2026-06-23,T11,Volvo,FM,D11,286819,,,oil service
J1105,2026-06-23,T18,Kenworth,T680,MX-13,451676,,,oil service
J1106,2026-06-24,T07,Volvo,FH,D13,554746,overheating; losing coolant,SPN 110 FMI 0,thermostat
J1107,2026-07-03,T07,Volvo,FH,D13,557547,overheats on hills,SPN 110 FMI 0,water pump; thermostat
J1108,2026-07-07,T09,Volvo,FM,D13,604501,loses power,P0401,air filter
J1109,2026-07-09,T06,Volvo,FH,D13,583962,,,annual inspection
,2026-07-13,T05,Volvo,FH,D13,494329,,,
J1111,2026-07-14,T03,Volvo,FH,D13,640788,,,oil service
J1112,2026-07-15,T20,Kenworth,T680,X15,212949,,,annual inspection
J1113,2026-07-18,T08,Volvo,FM,D13,467423,power loss under load,P0299,turbocharger; boost hose
J1114,2026-07-21,T09,Volvo,FM,D13,608574,loses power; black smoke,P0401,EGR valve
J1115,2026-07-24,T15,DAF,XF,MX-13,524687,overheats on hills,SPN 110 FMI 0,fan clutch
J1116,2026-07-24,T21,Kenworth,T680,X15,617418,overheating; losing coolant,SPN 110 FMI 0,radiator cap
J1117,2026-07-25,T12,Volvo,FM,D11,286718,,,oil service
J1118,2026-07-25,T17,DAF,XF,MX-13,691138,,,oil service
J1119,2026-07-30,T14,DAF,XF,MX-13,273043,loses power on hills; whistle under load,P0299,fuel filter
J1120,2026-08-05,T21,Kenworth,T680,X15,622389,overheats on hills,SPN 110 FMI 0,thermostat
J1121,2026-08-10,T02,Volvo,FH,D13,229833,,,oil service
J1122,2026-08-10,T14,DAF,XF,MX-13,277386,low power; whistle under load,P0299,boost hose
,2026-08-14,T18,Kenworth,T680,MX-13,470870,,,
J1124,2026-08-17,T13,DAF,XF,MX-13,529764,,,annual inspection
J1125,2026-08-17,T21,Kenworth,T680,X15,627378,overheats on hills; losing coolant,SPN 110 FMI 0,water pump; thermostat
J1126,2026-08-22,T19,Kenworth,T680,MX-13,607199,loses power; whistle under load,P0299,air filter
J1127,2026-08-24,T19,Kenworth,T680,MX-13,607925,loses power on hills,P0299,boost pressure sensor
J1128,2026-08-25,T04,Volvo,FH,D13,494805,ABS light on,C0035,wheel speed sensor
J1129,2026-09-03,T19,Kenworth,T680,MX-13,611503,loses power,P0299,boost hose
J1130,2026-09-04,T23,Peterbilt,579,X15,651294,,,annual inspection
J1131,2026-09-05,T05,Volvo,FH,D13,508584,loses power,P0299,fuel filter
J1132,2026-09-06,T10,Volvo,FM,D13,421891,frequent regeneration,SPN 3251 FMI 0,DPF clean
J1133,2026-09-06,T22,Peterbilt,579,X15,721223,low power; whistle under load,P0299,boost hose; hose clamps
J1134,2026-09-17,T11,Volvo,FM,D11,310049,frequent regeneration,SPN 3251 FMI 0,forced regeneration
J1135,2026-09-18,T06,Volvo,FH,D13,610817,,,annual inspection
,2026-09-18,T08,Volvo,FM,D13,487137,,,
J1137,2026-09-22,T11,Volvo,FM,D11,311419,frequent regeneration; loses power,SPN 3251 FMI 0,DPF clean; DPF pressure sensor
J1138,2026-09-25,T05,Volvo,FH,D13,513845,loses power; whistle under load,P0299,turbocharger; boost hose
J1139,2026-09-30,T01,Volvo,FH,D13,710676,,,oil service
J1140,2026-10-02,T18,Kenworth,T680,MX-13,488942,,,oil service
J1141,2026-10-03,T12,Volvo,FM,D11,304160,,,oil service
J1142,2026-10-13,T07,Volvo,FH,D13,589225,,,oil service
J1143,2026-10-14,T16,DAF,XF,MX-13,563883,,,oil service
J1144,2026-10-17,T21,Kenworth,T680,X15,652535,power loss under load; whistle under load,P0299,boost hose
J1145,2026-10-18,T15,DAF,XF,MX-13,545251,low power,SPN 94 FMI 18,air filter
J1146,2026-10-27,T20,Kenworth,T680,X15,241946,loses power,SPN 94 FMI 18,fuel filter
J1147,2026-10-29,T15,DAF,XF,MX-13,547907,loses power,SPN 94 FMI 18,
J1148,2026-11-07,T06,Volvo,FH,D13,629725,loses power; whistle under load,P0299,boost hose
J1149,2026-11-10,T03,Volvo,FH,D13,686208,,,annual inspection
J1150,2026-11-10,T15,DAF,XF,MX-13,550811,loses power on hills; hard to start,SPN 94 FMI 18,fuel filter; water separator
,2026-11-11,T09,Volvo,FM,D13,640950,,,
J1152,2026-11-13,T04,Volvo,FH,D13,524992,loses power; whistle under load,P0299,boost hose
J1153,2026-11-15,T10,Volvo,FM,D13,445833,air leak overnight,,air dryer cartridge
,2026-11-16,T02,Volvo,FH,D13,252847,,,
J1155,2026-11-16,T22,Peterbilt,579,X15,745357,,,annual inspection
J1156,2026-11-20,T13,DAF,XF,MX-13,564730,DPF light on; loses power,SPN 3251 FMI 0,forced regeneration
J1157,2026-11-23,T10,Volvo,FM,D13,448570,air leak overnight; slow air build-up,,air dryer purge valve
J1158,2026-11-26,T17,DAF,XF,MX-13,729583,,,annual inspection
J1159,2026-11-29,T13,DAF,XF,MX-13,568047,DPF light on,SPN 3251 FMI 0,DPF clean; DPF pressure sensor
J1160,2026-12-13,T21,Kenworth,T680,X15,675991,,,oil service
J1161,2026-12-14,T14,DAF,XF,MX-13,326435,loses power on hills,P0299,boost hose
,2026-12-18,T02,Volvo,FH,D13,260335,,,
,2026-12-18,T03,Volvo,FH,D13,700686,,,
,2026-12-18,T04,Volvo,FH,D13,538187,,,
,2026-12-18,T05,Volvo,FH,D13,535937,,,
,2026-12-18,T07,Volvo,FH,D13,609685,,,
,2026-12-18,T09,Volvo,FM,D13,651532,,,
,2026-12-18,T10,Volvo,FM,D13,457095,,,
,2026-12-18,T11,Volvo,FM,D11,334909,,,
,2026-12-18,T12,Volvo,FM,D11,323008,,,
,2026-12-18,T14,DAF,XF,MX-13,327991,,,
,2026-12-18,T15,DAF,XF,MX-13,559893,,,
,2026-12-18,T16,DAF,XF,MX-13,588713,,,
,2026-12-18,T18,Kenworth,T680,MX-13,517278,,,
,2026-12-18,T20,Kenworth,T680,X15,256402,,,
,2026-12-18,T23,Peterbilt,579,X15,689829,,,
