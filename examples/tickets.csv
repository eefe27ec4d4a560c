ticket,time,event,calendar,allowance,reason
T-1,2027-03-25T13:00Z,open,london,8h,
T-2,2027-03-24T09:00Z,open,london,8h,
T-2,2027-03-24T10:00Z,hold,,,customer
T-2,2027-03-24T11:00Z,hold,,,supplier
T-2,2027-03-25T12:00Z,release,,,customer
T-3,2027-03-25T09:00Z,open,london,8h,
T-3,2027-03-25T12:00Z,move,tokyo,,
T-4,2027-03-24T15:00Z,open,london,4h,
T-5,2027-03-23T09:00+09:00,open,tokyo,4h30m,
T-5,2027-03-23T14:00+09:00,resolve,,,
