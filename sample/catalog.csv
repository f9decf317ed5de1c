name,date,blocks
CALIB.DAT,1987-03-13,310
CALIB.DAT,1988-01-10,325
RUN0042.RAW,1987-03-14,22500
RUN0043.RAW,1987-03-15,20100
RUN0044.RAW,1987-03-16,9000
