Within the limits: 500 W at 5 A and 100 V
Held by: maximum voltage
Cost of the limits: 337.385 W (40.2903%)
Bypassed modules: none
Open-circuit voltage: 188.291 V
Allowed currents: 5 to 9 A
Certified: no scanned point within the limits beats this one.
A missed peak within them could beat it by at most about 0.04 W.

Highest power point: 837.385 W at 4.95187 A and 169.105 V

Every peak in the scan:
peak  scanned W  refined W  current A  voltage V
   1    837.385    837.385    4.95187    169.105  highest

Modules at the highest power point:
module  name   voltage V  found by
     1  sun      35.1506  bracket [35.150596003734535, 35.15059600373454]
     2  sun      35.1506  bracket [35.150596003734535, 35.15059600373454]
     3  sun      35.1506  bracket [35.150596003734535, 35.15059600373454]
     4  sun      35.1506  bracket [35.150596003734535, 35.15059600373454]
     5  shade    28.5023  bracket [28.50234901088382, 28.502349010883822]

Certified: none of the 10,001 scanned points beats the answer.
The highest of them has 837.385 W at 4.9518 A.
Resolution: steps of 0.0009 A, from 0 to 9 A.
That is the limit of this claim: a peak between scanned points can be missed.
Such a peak could beat the answer by at most about 0.152188 W.
