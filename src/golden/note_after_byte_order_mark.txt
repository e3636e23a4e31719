Within the limits: 332.653 W at 4.75218 A and 70 V
Held by: minimum voltage
Cost of the limits: 184.677 W (35.6981%)
Bypassed modules: 3
Open-circuit voltage: 111.536 V
Allowed currents: 0 to 4.75218 A
Certified: no scanned point within the limits beats this one.
A missed peak within them could beat it by at most about 0.00112286 W.

Highest power point: 517.329 W at 8.46697 A and 61.0997 V

Every peak in the scan:
peak  scanned W  refined W  current A  voltage V
   1    249.306    249.306    2.44338    102.033
   2    517.329    517.329    8.46697    61.0997  highest

Modules at the highest power point:
module  name     voltage V  found by
     1  sun        30.7999  bracket [30.799855291100783, 30.799855291100787]
     2  sun        30.7999  bracket [30.799855291100783, 30.799855291100787]
     3  chimney       -0.5  bypass diode

Certified: none of the 10,001 scanned points beats the answer.
The highest of them has 517.329 W at 8.4672 A.
Resolution: steps of 0.0009 A, from 0 to 9 A.
That is the limit of this claim: a peak between scanned points can be missed.
Such a peak could beat the answer by at most about 0.0549846 W.
