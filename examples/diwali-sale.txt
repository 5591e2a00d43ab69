Order RO-4417 for गंगा ज्वेलर्स, as of 2027-10-20

Placements
Id  Edition             Share  Lost   Shortfall  What ran
P1  Patna City   ₹1,88,528.68   20%  ₹37,705.74  1 day late (20%)
P2  Patna Rural    ₹57,456.36   25%  ₹14,364.09  20% small (25%)
P3  Gaya           ₹49,376.56  100%  ₹49,376.56  never ran
P4  Purnia         ₹36,807.98  100%  ₹36,807.98  3 days late (50%), 25% small (25%), wrong page (40%)
P5  Patna City   ₹1,17,830.42    0%       ₹0.00  not due yet

Replacement schedule
Date        Slot  District  Edition     Page              Size       Value
2027-10-22  S1    Patna     Patna City  inside  16.0 x 13.8 cm  ₹52,033.91
2027-10-23  S2    Gaya      Gaya        page 3  16.0 x 25.0 cm  ₹49,376.55

Credit note
District      Credit
Patna         ₹35.92
Gaya           ₹0.01
Purnia    ₹36,807.98

Package price      ₹4,50,000.00
Shortfall          ₹1,38,254.37
Replacement value  ₹1,01,410.46
Credit               ₹36,843.91
