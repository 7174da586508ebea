date 2027-01-05
done truck 7
missed garbage Elm St

truck 7 garbage 1800 G3
truck 9 garbage 1400 G1
truck 12 recycling 800 R1
