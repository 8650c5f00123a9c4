OPEN 100
PING    0 100 255 180   0   0   0   0   0   0   0   0   0   0   0   0   0   0   0   0   0   0
PING  500 100 255 180   0   0   0   0  70 110  90   0   0   0   0   0   0   0   0   0   0   0
PING 1000 100 255 180   0   0   0   0 170 180 170 170   0   0   0   0   0   0   0   0   0   0
PING 1500 100 255 180   0   0   0   0  70 110  90   0   0   0   0   0   0   0   0   0   0   0
PING 2000 100 255 180   0   0   0   0   0 100  80   0   0   0   0   0   0   0   0   0   0   0
PING 2500 100 255 180   0   0   0   0   0   0   0   0   0   0   0   0   0   0   0   0   0   0
PING 3000 100 255 180   0   0   0   0   0   0   0   0   0   0   0   0   0   0   0   0   0   0
PING 3500 100 255 180   0   0   0   0   0   0   0   0   0   0   0   0   0   0   0   0   0   0
OPEN off
END
