flight,from,to,departs,arrives
101/Mon,MEM,ORD,2027-01-04T03:00:00-06:00,2027-01-04T04:40:00-06:00
102/Mon,ORD,MEM,2027-01-04T06:00:00-06:00,2027-01-04T07:40:00-06:00
205/Mon,ORD,IND,2027-01-04T05:30:00-06:00,2027-01-04T07:30:00-05:00
310/Mon,MEM,DFW,2027-01-04T09:00:00-06:00,2027-01-04T10:30:00-06:00
412/Mon,IND,DFW,2027-01-04T22:00:00-05:00,2027-01-04T23:20:00-06:00
311/Tue,DFW,MEM,2027-01-05T01:00:00-06:00,2027-01-05T02:25:00-06:00
520/Tue,MEM,IND,2027-01-05T03:30:00-06:00,2027-01-05T05:50:00-05:00
900/Tue,MEM,ANC,2027-01-05T04:00:00-06:00,2027-01-05T08:10:00-09:00
