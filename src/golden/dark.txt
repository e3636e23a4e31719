Within the limits: 0 W at 0 A and 0 V
Held by: minimum voltage
Cost of the limits: 0 W (0%)
Bypassed modules: none
Open-circuit voltage: 0 V
Allowed currents: 0 to 0 A
Certified: no scanned point within the limits beats this one.
A missed peak within them could beat it by at most about 0 W.

Highest power point: 0 W at 0 A and 0 V

Every peak in the scan:
peak  scanned W  refined W  current A  voltage V
   1          0          0          0          0  highest

Modules at the highest power point:
module  name    voltage V  found by
     1  snow 1          0  bracket [0, 0]
     2  snow 2          0  bracket [0, 0]

Certified: none of the 10,001 scanned points beats the answer.
The highest of them has 0 W at 0 A.
Resolution: steps of 0 A, from 0 to 0 A.
That is the limit of this claim: a peak between scanned points can be missed.
Such a peak could beat the answer by at most about 0 W.
