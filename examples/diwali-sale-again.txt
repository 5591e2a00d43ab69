Order RO-4417 for गंगा ज्वेलर्स, as of 2027-10-23

Placements
Id  Edition             Share  Lost   Shortfall  What ran
P1  Patna City   ₹1,88,528.68   20%  ₹37,705.74  1 day late (20%)
P2  Patna Rural    ₹57,456.36   25%  ₹14,364.09  20% small (25%)
P3  Gaya           ₹49,376.56  100%  ₹49,376.56  never ran
P4  Purnia         ₹36,807.98  100%  ₹36,807.98  3 days late (50%), 25% small (25%), wrong page (40%)
P5  Patna City   ₹1,17,830.42    0%       ₹0.00  not due yet

Earlier make-goods
Id  Edition     Date             Value  Lost  Counts for  What ran
S1  Patna City  2027-10-22  ₹52,033.91    0%  ₹52,033.91  no fault
S2  Gaya        2027-10-23  ₹49,376.55  100%       ₹0.00  never ran

Districts
District   Shortfall       Given  Still owed  Overpaid
Patna     ₹52,069.83  ₹52,069.83       ₹0.00     ₹0.00
Gaya      ₹49,376.56       ₹0.01  ₹49,376.55     ₹0.00
Purnia    ₹36,807.98  ₹36,807.98       ₹0.00     ₹0.00

Replacement schedule
Date        Slot  District  Edition  Page              Size       Value
2027-10-24  S3    Gaya      Gaya     inside  32.9 x 15.1 cm  ₹49,059.56

Credit note
District   Credit
Gaya      ₹316.99

Package price      ₹4,50,000.00
Shortfall          ₹1,38,254.37
Already given        ₹88,877.82
Replacement value    ₹49,059.56
Credit                  ₹316.99
Overpaid                  ₹0.00
