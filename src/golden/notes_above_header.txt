Highest power point: 452.799 W at 7.22721 A and 62.652 V

Every peak in the scan:
peak  scanned W  refined W  current A  voltage V
   1     248.35     248.35    2.44317    101.651
   2    452.799    452.799    7.22721     62.652  highest
   3    252.319    252.319    8.45576    29.8399

Modules at the highest power point:
module  name     voltage V  found by
     1  sun        33.1528  bracket [33.15280802660722, 33.152808026607225]
     2  tree       29.9992  bracket [29.999169552826153, 29.999169552826157]
     3  chimney       -0.5  bypass diode

Certified: none of the 10,001 scanned points beats the answer.
The highest of them has 452.799 W at 7.227 A.
Resolution: steps of 0.0009 A, from 0 to 9 A.
That is the limit of this claim: a peak between scanned points can be missed.
Such a peak could beat the answer by at most about 0.0563827 W.
