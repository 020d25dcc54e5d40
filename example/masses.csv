element,monoisotopic,average
H,1.00782503223,1.008
D,2.01410177812,2.01410177812
C,12,12.011
13C,13.00335483507,13.00335483507
N,14.00307400443,14.007
O,15.99491461957,15.999
F,18.99840316273,18.998
Na,22.9897692820,22.990
Si,27.97692653465,28.085
P,30.97376199842,30.974
S,31.9720711744,32.06
Cl,34.968852682,35.45
37Cl,36.965902602,36.965902602
K,38.9637064864,39.098
Br,78.9183376,79.904
81Br,80.9162897,80.9162897
I,126.9044719,126.90
