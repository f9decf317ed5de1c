VOL1C00018
HDR1RUN0042.RAW      A0001700020002000100 87073 99365 000000DECFILE11A
EOF1RUN0042.RAW      A0001700020002000100 87073 99365 004500DECFILE11A
HDR1RUN0043.RAW      A0001700010003000100 87074 99365 000000DECFILE11A
EOV1RUN0043.RAW      A0001700010003000100 87074 99365 013700DECFILE11A
