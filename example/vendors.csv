vendor,sells,frontage,power,water,seniority,prefers
Hill Farm,vegetables;eggs,4,no,no,14,A4
Rosa's Bakery,bread,3,no,no,11,A2;B2
Bean There,coffee,3,yes,yes,8,A1
Green Acre,vegetables,3,no,no,6,A3;B1
Cake Box,cakes,2,no,no,4,B3
Crepe Cart,crepes,3,yes,no,2,
Leaf & Pot,tea,3,yes,no,1.5,A2
Rug World,rugs,6,no,no,1,
