Port: 10G bits a second, with a buffer of 1,000 bytes
Capture: 13 slots of 1us from 3 inputs
Average load: 86.2%

Window  Peak load  Peak bytes  Allowance  Windows over
   1us     376.0%       4,700      2,250             4
   2us     192.0%       4,800      3,500             4
   5us      83.2%       5,200      7,250             0
  10us      80.0%      10,000     13,500             0
  13us      86.2%      14,000     17,250             0

Episodes: 3

Episode 1: 3us from time_ns 0
Worst window: 1us from time_ns 1000, at 256.0% load and 950 bytes over
Sole cause: cloud
  Input    Bytes   Share  In worst window   Share
  cloud    3,400   85.0%            3,000   93.8%
  cdn        300    7.5%              100    3.1%
  isp        300    7.5%              100    3.1%
  (total)  4,000  100.0%            3,200  100.0%

Episode 2: 4us from time_ns 5000
Worst window: 2us from time_ns 6000, at 192.0% load and 1,300 bytes over
Coincidence: no input is too much alone, but cdn and cloud are together
  Input    Bytes   Share  In worst window   Share
  cloud    2,400   47.1%            2,300   47.9%
  cdn      2,300   45.1%            2,300   47.9%
  isp        400    7.8%              200    4.2%
  (total)  5,100  100.0%            4,800  100.0%

Episode 3: 2us from time_ns 11000
Worst window: 1us from time_ns 12000, at 376.0% load and 2,450 bytes over
Several causes: each of cdn and cloud is too much alone
  Input    Bytes   Share  In worst window   Share
  cloud    2,400   51.1%            2,400   51.1%
  cdn      2,300   48.9%            2,300   48.9%
  (total)  4,700  100.0%            4,700  100.0%
