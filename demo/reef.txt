PING    0 100 255 180   0   0   0 240 150   0   0   0 170  80   0   0   0  70   0   0   0   0
PING  500 100 255 120   0   0   0 240 150   0   0   0 170  80   0   0   0  70   0   0   0   0
PING 1000 100 255 200   0   0   0 240 150   0   0   0 170  80   0   0   0  70   0   0   0   0
PING 1500 100 255 180   0   0   0   0   0   0 240 150   0   0   0   0   0   0 170  80   0   0
PING 2000 100 255 120   0   0   0   0   0   0   0   0   0   0 240 150   0   0   0   0   0   0
PING 2500 100 255 200   0   0   0   0   0   0   0   0   0   0   0   0 240 150   0   0   0   0
PING 3000 100 255 180   0   0   0   0   0   0  80   0   0   0   0   0 240 150   0   0   0   0
PING 3500 100 255 120   0   0   0   0   0  70 110  90   0   0   0   0 240 150   0   0   0   0
PING 4000 100 255 200   0   0   0   0   0   0 100  80   0   0   0   0 240 150   0   0   0   0
PING 4500 100 255 180   0   0   0   0   0   0   0  70   0   0   0   0 240 150   0   0   0   0
PING 5000 100 255 255 240 200 130  60   0   0   0   0   0   0   0   0   0   0   0   0   0   0
PING 5500 100 255 200   0   0   0   0   0   0   0   0   0   0   0   0 240 150   0   0   0   0
PING 6000 100 255 180   0   0   0   0   0   0   0   0   0   0   0   0 240 150   0   0   0   0
END
