id,farm_percent
101,4
102,18.5
103,25
104,28
105,71
106,6
