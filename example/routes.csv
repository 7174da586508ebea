route,waste,days,near,alternate_week
G1,garbage,Mon,G2,
G2,garbage,Tue,G3,
G3,garbage,Wed,,
R1,recycling,Mon,,2027-01-04
