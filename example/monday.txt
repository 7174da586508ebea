# Snow stopped the garbage truck after one street.
date 2027-01-04
done garbage Church St
done route R1
blocked Hill Rd

truck 7 garbage 2400 G2
