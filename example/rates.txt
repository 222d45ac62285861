# In dollars. The club pays the hookup fee on every tow.
hookup fee = 65.00
rate per mile = 4.50

# The miles that each plan covers per incident.
plan Basic = 5
plan Plus = 100
