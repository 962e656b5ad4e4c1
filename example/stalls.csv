stall,frontage,power,water,neighbors
A1,3,yes,yes,A2
A2,3,yes,no,A1;A3
A3,3,no,no,A2;A4
A4,4.5,no,no,A3
B1,3,no,yes,B2
B2,3,no,no,B1;B3
B3,2,no,no,B2
