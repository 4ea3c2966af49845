job,date,truck,make,model,odometer,symptoms,codes,repairs
J1,2026-01-05,T1,Volvo,FH,100000,loses power,P0299,fuel filter
J2,2026-01-09,T1,,,101500,still losing power,,boost hose
,2026-03-02,T1,,,115000,,,
J3,2026-02-10,T2,DAF,XF,50000,low power; black smoke,,turbo; boost hose
,2026-03-01,T2,,,54000,,,
