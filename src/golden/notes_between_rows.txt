Highest power point: 696.926 W at 7.29244 A and 95.5683 V

Every peak in the scan:
peak  scanned W  refined W  current A  voltage V
   1    696.925    696.926    7.29244    95.5683  highest
   2    517.326    517.329    8.46697    61.0997

Modules at the highest power point:
module  name  voltage V  found by
     1  sun     33.0741  bracket [33.07412816287369, 33.0741281628737]
     2  sun     33.0741  bracket [33.07412816287369, 33.0741281628737]
     3  tree      29.42  bracket [29.4200482085489, 29.420048208548902]

Certified: none of the 101 scanned points beats the answer.
The highest of them has 696.925 W at 7.29 A.
Resolution: steps of 0.09 A, from 0 to 9 A.
That is the limit of this claim: a peak between scanned points can be missed.
Such a peak could beat the answer by at most about 8.6024 W.
