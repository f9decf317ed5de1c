VOL1B00203
HDR1CALIB.DAT        B0020300010001000100 88010 99365 000000DECFILE11A
EOF1CALIB.DAT        B0020300010001000100 88010 99365 000325DECFILE11A
