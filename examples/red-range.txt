Red Range mine, July to September 2026
Amount owed       336,319.44
Company's figure  227,062.50
Understated by    109,256.94

Bridge
227,062.50  Company's figure
+28,525.00  Sale S-2: sold to a related company at 90, below the benchmark of 125
+44,450.00  Sale S-2: the agreement's rate is 3%, not 2%
+25,205.56  Sale S-3: 30,000 came from the land, not 20,000
 +3,356.48  Cost rail: 125,000.00 is over its cap
 +2,685.18  Cost port: 100,000.00 belongs to other land
 +5,034.72  Cost marketing fee: 187,500.00 isn't named in the agreement
336,319.44  Amount owed

Sales from the land
Sale  Product   Quantity  Price         Value  Rate     Royalty
S-1   iron ore    50,000    110  5,500,000.00  2.5%  137,500.00
S-2   iron ore    40,000    125  5,000,000.00    3%  150,000.00
S-3   iron ore    30,000    100  3,000,000.00  2.5%   75,000.00

Costs
Category          Claimed  Land's share     Allowed
rail           800,000.00    800,000.00  675,000.00
port           400,000.00    300,000.00  300,000.00
marketing fee  187,500.00    187,500.00        0.00

Calculation
Value of the whole mine's sales  18,000,000.00
Value of the land's sales (A)    13,500,000.00
Deductions, after all caps (B)      975,000.00
Royalty before deductions (C)       362,500.00
Royalty, C x (A - B) / A            336,319.44
Minimum payment                     150,000.00
Amount owed                         336,319.44
