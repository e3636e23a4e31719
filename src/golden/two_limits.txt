Within the limits: 30 W at 1 A and 30 V
Held by: minimum voltage
Cost of the limits: 10 W (25%)
Bypassed modules: none
Open-circuit voltage: 40 V
Allowed currents: 0 to 1 A
Certified: no scanned point within the limits beats this one.
A missed peak within them could beat it by at most about 10 W.

Highest power point: 40 W at 2 A and 20 V

Every peak in the scan:
peak  scanned W  refined W  current A  voltage V
   1          0         40          2         20  highest

Modules at the highest power point:
module  name  voltage V  found by
     1  line         20  bracket [19.999999858579606, 19.99999985857961]

Certified: none of the 2 scanned points beats the answer.
The highest of them has 0 W at 0 A.
Resolution: steps of 4 A, from 0 to 4 A.
That is the limit of this claim: a peak between scanned points can be missed.
Such a peak could beat the answer by at most about 120 W.
