id,member,plan,vehicle,fault,time,miles
C1,Ann Lee,Basic,ABC 123,battery,2027-01-02T09:00:00-05:00,3
C2,Ann Lee,Basic,ABC 123,battery,2027-01-03T17:30:00-05:00,12
C3,Ann Lee,Basic,ABC 123,flat tire,2027-01-03T20:00:00-05:00,4.5
C4,Ann Lee,Basic,ABC 123,battery,2027-01-04T11:00:00-05:00,8
C5,Bob Diaz,Plus,XYZ 789,overheating,2027-01-04T12:15:00-05:00,112.25
