name,date
RUN0042.RAW,
CALIB.DAT,1987-03-13
