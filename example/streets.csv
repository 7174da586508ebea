street,route,kg_per_week
Elm St,G1,700
Hill Rd,G1,350
Mill Lane,G1,560
Church St,G1,420
Oak Ave,G2,700
Pine St,G2,700
Quay St,G3,840
Elm St,R1,140
Hill Rd,R1,70
Oak Ave,R1,140
