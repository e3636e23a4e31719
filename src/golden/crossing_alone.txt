Within the limits: 108 W at 9 A and 12 V
Held by: maximum voltage
Cost of the limits: 451.046 W (80.6814%)
Bypassed modules: 2
Open-circuit voltage: 142.825 V
Allowed currents: 9 to 9 A
Certified: no scanned point within the limits beats this one.
A missed peak within them could beat it by at most about 0 W.

Highest power point: 559.046 W at 8.78403 A and 63.6434 V

Every peak in the scan:
peak  scanned W  refined W  current A  voltage V
   1    331.551    331.551    2.47193    134.127
   2    559.046    559.046    8.78403    63.6434  highest

Modules at the highest power point:
module  name     voltage V  found by
     1  sun        64.1434  bracket [64.14343176286667, 64.14343176286668]
     2  chimney       -0.5  bypass diode

Certified: none of the 10,001 scanned points beats the answer.
The highest of them has 559.046 W at 8.784 A.
Resolution: steps of 0.0009 A, from 0 to 9 A.
That is the limit of this claim: a peak between scanned points can be missed.
Such a peak could beat the answer by at most about 0.0572792 W.
