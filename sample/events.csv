event,date,policy
Levy bar mitzvah lunch,2027-01-03,Dairy
Adler wedding,2027-01-10,Meat
Day school breakfast,2027-01-12,Dairy
Community seder,2027-04-21,Passover
