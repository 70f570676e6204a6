from,to,rise_m
Customs House,Church,-4.8163
Church,Customs House,4.8154
Church,Rail Bridge,-2.9674
Rail Bridge,Church,2.9671
Rail Bridge,Fish Market,1.6763
Fish Market,Rail Bridge,-1.6752
Fish Market,Slipway,-0.7193
Slipway,Fish Market,0.7193
Slipway,North Quay,1.0503
North Quay,Slipway,-1.0502
North Quay,Crane Base,-1.4435
Crane Base,North Quay,1.4439
Crane Base,Customs House,7.2217
Customs House,Crane Base,-7.2213
North Quay,Pier Root,1.7447
Pier Root,North Quay,-1.7245
Pier Root,Pier Head,-1.7295
Pier Head,Pier Root,1.7297
Pier Head,Lighthouse,2.3525
Lighthouse,Pier Head,-2.3527
Lighthouse,Crane Base,-3.7911
Crane Base,Lighthouse,3.7909
Slipway,Ferry Ramp,3.0924
Ferry Ramp,Slipway,-3.0922
Ferry Ramp,Pier Root,-0.3177
Pier Root,Ferry Ramp,0.3180
Church,Town Hall,-3.0480
Town Hall,Church,3.0483
Town Hall,Water Tower,10.0248
Water Tower,Town Hall,-10.0250
Water Tower,Rail Bridge,-9.9441
Rail Bridge,Water Tower,9.9465
Pier Head,Gauge 1,0.8446
Gauge 1,Pier Head,-0.8445
Gauge 1,Pier Head,-0.8444
Pier Head,Gauge 1,0.8445
Lighthouse,Breakwater,5.7151
Breakwater,Lighthouse,-5.7150
Breakwater,Customs House,-2.2854
Customs House,Breakwater,2.2850
Ferry Ramp,Fish Market,-2.3733
Fish Market,Ferry Ramp,2.3729
