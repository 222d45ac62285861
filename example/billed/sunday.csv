id,member,plan,vehicle,fault,time,miles
C2,Ann Lee,Basic,ABC 123,battery,2027-01-03T17:30:00-05:00,12
