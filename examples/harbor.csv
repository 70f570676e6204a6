from,to,rise_m
Customs House,Church,6.6576
Church,Rail Bridge,-3.8358
Rail Bridge,Fish Market,-4.0879
Fish Market,Slipway,-1.3315
Slipway,North Quay,0.7848
North Quay,Crane Base,0.2537
Crane Base,Customs House,1.5592
North Quay,Pier Root,0.4810
Pier Root,Pier Head,0.2553
Pier Head,Lighthouse,2.4142
Lighthouse,Crane Base,-2.8856
Slipway,Ferry Ramp,0.3162
Ferry Ramp,Pier Root,0.9373
Church,Town Hall,2.4377
Town Hall,Water Tower,7.4666
Water Tower,Rail Bridge,-13.7390
Pier Head,Gauge 1,-1.6423
Gauge 1,Pier Head,1.6421
Fish Market,Lock Gate,-0.7584
Lock Gate,Gauge 2,-0.9394
Lighthouse,Breakwater,-1.7516
Breakwater,Customs House,0.4260
Ferry Ramp,Fish Market,1.0151
Island BM,Jetty,-4.5564
Jetty,Gauge 3,-0.7569
Gauge 3,Island BM,5.3140
Jetty,Tide Staff,-1.3241
