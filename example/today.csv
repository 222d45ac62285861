id,member,plan,vehicle,fault,time,miles
C1,Ann Lee,Basic,ABC 123,battery,2027-01-02T09:00:00-05:00,3
C6,Bob Diaz,Plus,XYZ 789,brakes,2027-01-05T08:00:00-05:00,20
