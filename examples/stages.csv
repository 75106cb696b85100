start,target,allowed
135,70,2h
70,41,4h
