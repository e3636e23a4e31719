Highest power point: 695.931 W at 7.28046 A and 95.5889 V

Every peak in the scan:
peak  scanned W  refined W  current A  voltage V
   1    695.931    695.931    7.28046    95.5889  highest
   2    517.329    517.329    8.46697    61.0997

Modules at the highest power point:
module  name  voltage V  found by
     1  sun     33.0888  bracket [33.08875982832482, 33.088759828324825]
     2  #2      33.0888  bracket [33.08875982832482, 33.088759828324825]
     3  #3      29.4114  bracket [29.41138530650565, 29.411385306505654]

Certified: none of the 10,001 scanned points beats the answer.
The highest of them has 695.931 W at 7.2801 A.
Resolution: steps of 0.0009 A, from 0 to 9 A.
That is the limit of this claim: a peak between scanned points can be missed.
Such a peak could beat the answer by at most about 0.0859994 W.
