from,to,rise_m
Quay,Church,6.6590
Church,Bridge,-3.8364
Bridge,Quay,-2.8216
Quay,Pier,1.1443
Pier,Church,5.5113
Pier,Bridge,1.6763
Pier,Gauge,-1.6423
