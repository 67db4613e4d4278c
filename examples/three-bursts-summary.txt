Port: 10G bits a second, with a buffer of 1,000 bytes
Capture: 13 slots of 1us from 3 inputs
Average load: 86.2%

Window  Peak load  Peak bytes  Allowance  Windows over
   1us     376.0%       4,700      2,250             4
   2us     192.0%       4,800      3,500             4
   5us      83.2%       5,200      7,250             0
  10us      80.0%      10,000     13,500             0
  13us      86.2%      14,000     17,250             0

Episodes: 3
Dropped: 4,700 bytes of 14,000
Buffer for no drops: 3,450 bytes

Input  Saved without it  Share  Episodes ended  Sole cause
cloud             4,650  98.9%               2           1
cdn               3,700  78.7%               1           0
isp                 300   6.4%               0           0

Worst episodes:
Episode 3: 2us from time_ns 11000, drops 2,450 bytes, or 50 without cloud
Episode 2: 4us from time_ns 5000, drops 1,300 bytes, or 0 without cloud (tied with 1 other)
Episode 1: 3us from time_ns 0, drops 950 bytes, or 0 without cloud
