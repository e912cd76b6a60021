Red Range mine, January to September 2025
As at               2026-10-30
Total royalty owed    8,500.00
Total interest          126.63
Total paid            7,540.00
Balance               1,086.63
Of which interest        86.63
Daily interest            0.33

Statements
Period              Company's figure  Amount owed  Difference  Recouped
2025-01 to 2025-03          2,000.00     2,000.00        0.00      0.00
2025-04 to 2025-06          2,000.00     2,000.00        0.00  1,000.00
2025-07 to 2025-09          2,500.00     4,500.00   +2,000.00    500.00

Account
Date        Days  Rate  On royalty  Interest   Charges  Payments   Balance
2025-01-01     0   10%        0.00      0.00      0.00      0.00      0.00
2025-04-30   119   10%        0.00      0.00  2,000.00  2,000.00      0.00
2025-07-30    91   10%        0.00      0.00  2,000.00  2,000.00      0.00
2025-10-30    92   10%        0.00      0.00  4,500.00  2,500.00  2,000.00
2026-01-11    73   10%    2,000.00     40.00      0.00  1,040.00  1,000.00
2026-07-01   171   10%    1,000.00     46.85      0.00      0.00  1,046.85
2026-10-30   121   12%    1,000.00     39.78      0.00      0.00  1,086.63
Unpaid royalty is now 1,000.00, and the rate is 12%.

2025-01 to 2025-03
Amount owed       2,000.00
Company's figure  2,000.00
Gap                   0.00

Bridge
 2,000.00  Company's figure
-1,500.00  The company topped 500.00 up to the minimum payment
+1,500.00  Top-up to the minimum payment of 2,000.00
 2,000.00  Amount owed

Sales from the land
Sale  Product   Quantity  Price      Value  Rate  Royalty
S-1   iron ore       100    100  10,000.00    5%   500.00

Costs
Category  Claimed  Land's share  Allowed

Calculation
Value of the whole mine's sales  10,000.00
Value of the land's sales (A)    10,000.00
Deductions, after all caps (B)        0.00
Royalty before deductions (C)       500.00
Royalty, C x (A - B) / A            500.00
Minimum payment                   2,000.00
Amount owed                       2,000.00

2025-04 to 2025-06
Amount owed       2,000.00
Company's figure  2,000.00
Gap                   0.00

Bridge
 2,000.00  Company's figure
+1,000.00  The company recouped 1,000.00
-1,000.00  Recouped from earlier top-ups
 2,000.00  Amount owed

Sales from the land
Sale  Product   Quantity  Price      Value  Rate   Royalty
S-1   iron ore       600    100  60,000.00    5%  3,000.00

Costs
Category  Claimed  Land's share  Allowed

Calculation
Value of the whole mine's sales  60,000.00
Value of the land's sales (A)    60,000.00
Deductions, after all caps (B)        0.00
Royalty before deductions (C)     3,000.00
Royalty, C x (A - B) / A          3,000.00
Minimum payment                   2,000.00
Recouped from earlier top-ups    -1,000.00
Amount owed                       2,000.00

2025-07 to 2025-09
Amount owed       4,500.00
Company's figure  2,500.00
Understated by    2,000.00

Bridge
 2,500.00  Company's figure
  +500.00  The company recouped 500.00
+2,000.00  Sale S-1: sold to a related company at 60, below the benchmark of 100
  -500.00  Recouped from earlier top-ups
 4,500.00  Amount owed

Sales from the land
Sale  Product   Quantity  Price       Value  Rate   Royalty
S-1   iron ore     1,000    100  100,000.00    5%  5,000.00

Costs
Category  Claimed  Land's share  Allowed

Calculation
Value of the whole mine's sales  100,000.00
Value of the land's sales (A)    100,000.00
Deductions, after all caps (B)         0.00
Royalty before deductions (C)      5,000.00
Royalty, C x (A - B) / A           5,000.00
Minimum payment                    2,500.00
Recouped from earlier top-ups       -500.00
Amount owed                        4,500.00
