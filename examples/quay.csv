from,to,rise_m,length_km
Quay,Church,6.6576,0.9
Church,Bridge,-3.8358,0.75
Quay,Bridge,2.8168,0.6
Quay,Gauge,-1.6423,0.02
Gauge,Quay,1.6403,0.02
Gauge,Staff,-0.5000,0.005
