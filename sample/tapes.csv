serial,state,copy_of
A00018,unreadable,
B00203,lost,
C00018,ok,A00018
