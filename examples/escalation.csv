ticket,time,event,calendar,allowance,reason
T-6,2027-03-19T16:00Z,open,london,normal,
T-6,2027-03-20T10:00Z,allow,,urgent,
T-6,2027-03-20T14:00Z,extend,,2h,
