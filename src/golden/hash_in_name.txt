Highest power point: 256.548 W at 8.46329 A and 30.3131 V

Every peak in the scan:
peak  scanned W  refined W  current A  voltage V
   1    254.099    254.103    3.87373    65.5966
   2    256.548    256.548    8.46329    30.3131  highest

Modules at the highest power point:
module  name     voltage V  found by
     1  roof #1    30.8131  bracket [30.813081181034146, 30.81308118103415]
     2  roof #2       -0.5  bypass diode

Certified: none of the 1,001 scanned points beats the answer.
The highest of them has 256.548 W at 8.46 A.
Resolution: steps of 0.009 A, from 0 to 9 A.
That is the limit of this claim: a peak between scanned points can be missed.
Such a peak could beat the answer by at most about 0.27256 W.
