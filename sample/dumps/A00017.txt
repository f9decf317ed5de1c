VOL1A00017
HDR1CALIB.DAT        A0001700010001000100 87072 99365 000000DECFILE11A
EOF1CALIB.DAT        A0001700010001000100 87072 99365 000310DECFILE11A
HDR1RUN0042.RAW      A0001700010002000100 87073 99365 000000DECFILE11A
EOV1RUN0042.RAW      A0001700010002000100 87073 99365 018000DECFILE11A
