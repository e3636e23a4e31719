Highest power point: 9 W at 1.5 A and 6 V

Every peak in the scan:
peak  scanned W  refined W  current A  voltage V
   1          9          9        1.5          6  highest
   2          9          9          3          3

Modules at the highest power point:
module  name  voltage V  found by
     1  a           1.5  bracket [1.4999999999999998, 1.5]
     2  b           4.5  bracket [4.499999999999999, 4.5]

Certified: none of the 13 scanned points beats the answer.
The highest of them has 9 W at 1.5 A.
Resolution: steps of 0.5 A, from 0 to 6 A.
That is the limit of this claim: a peak between scanned points can be missed.
Such a peak could beat the answer by at most about 3 W.
