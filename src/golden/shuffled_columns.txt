Highest power point: 314.861 W at 4.83839 A and 65.0756 V

Every peak in the scan:
peak  scanned W  refined W  current A  voltage V
   1    314.734    314.861    4.83839    65.0756  highest
   2    254.856    254.856    8.46031    30.1237

Modules at the highest power point:
module  name  voltage V  found by
     1          35.1927  bracket [35.19272577762769, 35.1927257776277]
     2          29.8828  bracket [29.88283880622581, 29.882838806225813]

Certified: none of the 201 scanned points beats the answer.
The highest of them has 314.734 W at 4.815 A.
Resolution: steps of 0.045 A, from 0 to 9 A.
That is the limit of this claim: a peak between scanned points can be missed.
Such a peak could beat the answer by at most about 2.81447 W.
