Within the limits: 25 W at 5 A and 5 V
Held by: none
Cost of the limits: 116.69 W (82.3558%)
Bypassed modules: 2
Open-circuit voltage: 80.1173 V
Allowed currents: 2 to 10 A
Certified: no scanned point within the limits beats this one.
A missed peak within them could beat it by at most about 11 W.

Highest power point: 141.69 W at 1.95827 A and 72.3544 V

Every peak in the scan:
peak  scanned W  refined W  current A  voltage V
   1    78.0776     141.69    1.95827    72.3544  highest
   2         25         25          5          5

Modules at the highest power point:
module  name   voltage V  found by
     1  line     8.04173  bracket [8.041726885780184, 8.041726885780186]
     2  cliff    64.3126  bracket [64.31263836731429, 64.3126383673143]

Certified: none of the 11 scanned points beats the answer.
The highest of them has 78.0776 W at 1 A.
Resolution: steps of 1 A, from 0 to 10 A.
That is the limit of this claim: a peak between scanned points can be missed.
Such a peak could beat the answer by at most about 14.4655 W.
