time,symbol,type,order,price,quantity
09:00:00,ACME,reference,,10.00,
09:00:00,BOLT,reference,,50.00,
09:10:00,ACME,buy,a1,10.20,500
09:11:00,ACME,sell,a2,10.10,300
09:12:00,BOLT,buy,b1,54.00,100
09:13:00,BOLT,sell,b2,,100
09:25:00,ACME,imbalance,,,
09:30:00,ACME,uncross,,10.10,300
09:30:00,BOLT,uncross,,54.00,100
09:30:01,ACME,continuous,,,
09:30:01,BOLT,continuous,,,
10:15:00,ACME,sell,a3,10.20,50
11:00:00,ACME,uncross,,10.20,
