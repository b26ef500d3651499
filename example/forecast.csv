time,lat,lon,east,north
2027-08-01T00:00:00Z,78,-180,-1.1,7.7
2027-08-01T00:00:00Z,78,-150,3.0,7.3
2027-08-01T00:00:00Z,78,-120,6.3,4.8
2027-08-01T00:00:00Z,78,-90,7.9,1.1
2027-08-01T00:00:00Z,78,-60,7.4,-2.9
2027-08-01T00:00:00Z,78,-30,4.9,-6.2
2027-08-01T00:00:00Z,78,0,1.1,-7.7
2027-08-01T00:00:00Z,78,30,-3.0,-7.3
2027-08-01T00:00:00Z,78,60,-6.3,-4.8
2027-08-01T00:00:00Z,78,90,-7.9,-1.1
2027-08-01T00:00:00Z,78,120,-7.4,2.9
2027-08-01T00:00:00Z,78,150,-4.9,6.2
2027-08-01T00:00:00Z,81,-180,-1.1,7.8
2027-08-01T00:00:00Z,81,-150,3.0,7.3
2027-08-01T00:00:00Z,81,-120,6.3,4.9
2027-08-01T00:00:00Z,81,-90,7.9,1.1
2027-08-01T00:00:00Z,81,-60,7.4,-3.0
2027-08-01T00:00:00Z,81,-30,4.9,-6.2
2027-08-01T00:00:00Z,81,0,1.1,-7.8
2027-08-01T00:00:00Z,81,30,-3.0,-7.3
2027-08-01T00:00:00Z,81,60,-6.3,-4.9
2027-08-01T00:00:00Z,81,90,-7.9,-1.1
2027-08-01T00:00:00Z,81,120,-7.4,3.0
2027-08-01T00:00:00Z,81,150,-4.9,6.2
2027-08-01T00:00:00Z,84,-180,-1.1,7.9
2027-08-01T00:00:00Z,84,-150,3.0,7.4
2027-08-01T00:00:00Z,84,-120,6.3,4.9
2027-08-01T00:00:00Z,84,-90,7.9,1.1
2027-08-01T00:00:00Z,84,-60,7.4,-3.0
2027-08-01T00:00:00Z,84,-30,4.9,-6.3
2027-08-01T00:00:00Z,84,0,1.1,-7.9
2027-08-01T00:00:00Z,84,30,-3.0,-7.4
2027-08-01T00:00:00Z,84,60,-6.3,-4.9
2027-08-01T00:00:00Z,84,90,-7.9,-1.1
2027-08-01T00:00:00Z,84,120,-7.4,3.0
2027-08-01T00:00:00Z,84,150,-4.9,6.3
2027-08-01T00:00:00Z,87,-180,-1.1,7.9
2027-08-01T00:00:00Z,87,-150,3.0,7.4
2027-08-01T00:00:00Z,87,-120,6.3,4.9
2027-08-01T00:00:00Z,87,-90,7.9,1.1
2027-08-01T00:00:00Z,87,-60,7.4,-3.0
2027-08-01T00:00:00Z,87,-30,4.9,-6.3
2027-08-01T00:00:00Z,87,0,1.1,-7.9
2027-08-01T00:00:00Z,87,30,-3.0,-7.4
2027-08-01T00:00:00Z,87,60,-6.3,-4.9
2027-08-01T00:00:00Z,87,90,-7.9,-1.1
2027-08-01T00:00:00Z,87,120,-7.4,3.0
2027-08-01T00:00:00Z,87,150,-4.9,6.3
2027-08-01T00:00:00Z,90,-180,-1.1,7.9
2027-08-01T00:00:00Z,90,-150,3.0,7.4
2027-08-01T00:00:00Z,90,-120,6.3,4.9
2027-08-01T00:00:00Z,90,-90,7.9,1.1
2027-08-01T00:00:00Z,90,-60,7.4,-3.0
2027-08-01T00:00:00Z,90,-30,4.9,-6.3
2027-08-01T00:00:00Z,90,0,1.1,-7.9
2027-08-01T00:00:00Z,90,30,-3.0,-7.4
2027-08-01T00:00:00Z,90,60,-6.3,-4.9
2027-08-01T00:00:00Z,90,90,-7.9,-1.1
2027-08-01T00:00:00Z,90,120,-7.4,3.0
2027-08-01T00:00:00Z,90,150,-4.9,6.3
2027-08-04T00:00:00Z,78,-180,-5.7,8.0
2027-08-04T00:00:00Z,78,-150,-0.9,9.7
2027-08-04T00:00:00Z,78,-120,4.2,8.9
2027-08-04T00:00:00Z,78,-90,8.2,5.6
2027-08-04T00:00:00Z,78,-60,9.9,0.9
2027-08-04T00:00:00Z,78,-30,9.0,-4.1
2027-08-04T00:00:00Z,78,0,5.7,-8.0
2027-08-04T00:00:00Z,78,30,0.9,-9.7
2027-08-04T00:00:00Z,78,60,-4.2,-8.9
2027-08-04T00:00:00Z,78,90,-8.2,-5.6
2027-08-04T00:00:00Z,78,120,-9.9,-0.9
2027-08-04T00:00:00Z,78,150,-9.0,4.1
2027-08-04T00:00:00Z,81,-180,-5.7,8.1
2027-08-04T00:00:00Z,81,-150,-0.9,9.8
2027-08-04T00:00:00Z,81,-120,4.2,8.9
2027-08-04T00:00:00Z,81,-90,8.2,5.7
2027-08-04T00:00:00Z,81,-60,9.9,0.9
2027-08-04T00:00:00Z,81,-30,9.0,-4.1
2027-08-04T00:00:00Z,81,0,5.7,-8.1
2027-08-04T00:00:00Z,81,30,0.9,-9.8
2027-08-04T00:00:00Z,81,60,-4.2,-8.9
2027-08-04T00:00:00Z,81,90,-8.2,-5.7
2027-08-04T00:00:00Z,81,120,-9.9,-0.9
2027-08-04T00:00:00Z,81,150,-9.0,4.1
2027-08-04T00:00:00Z,84,-180,-5.7,8.1
2027-08-04T00:00:00Z,84,-150,-0.9,9.9
2027-08-04T00:00:00Z,84,-120,4.2,9.0
2027-08-04T00:00:00Z,84,-90,8.2,5.7
2027-08-04T00:00:00Z,84,-60,9.9,0.9
2027-08-04T00:00:00Z,84,-30,9.0,-4.2
2027-08-04T00:00:00Z,84,0,5.7,-8.1
2027-08-04T00:00:00Z,84,30,0.9,-9.9
2027-08-04T00:00:00Z,84,60,-4.2,-9.0
2027-08-04T00:00:00Z,84,90,-8.2,-5.7
2027-08-04T00:00:00Z,84,120,-9.9,-0.9
2027-08-04T00:00:00Z,84,150,-9.0,4.2
2027-08-04T00:00:00Z,87,-180,-5.7,8.1
2027-08-04T00:00:00Z,87,-150,-0.9,9.9
2027-08-04T00:00:00Z,87,-120,4.2,9.0
2027-08-04T00:00:00Z,87,-90,8.2,5.7
2027-08-04T00:00:00Z,87,-60,9.9,0.9
2027-08-04T00:00:00Z,87,-30,9.0,-4.2
2027-08-04T00:00:00Z,87,0,5.7,-8.1
2027-08-04T00:00:00Z,87,30,0.9,-9.9
2027-08-04T00:00:00Z,87,60,-4.2,-9.0
2027-08-04T00:00:00Z,87,90,-8.2,-5.7
2027-08-04T00:00:00Z,87,120,-9.9,-0.9
2027-08-04T00:00:00Z,87,150,-9.0,4.2
2027-08-04T00:00:00Z,90,-180,-5.7,8.2
2027-08-04T00:00:00Z,90,-150,-0.9,9.9
2027-08-04T00:00:00Z,90,-120,4.2,9.0
2027-08-04T00:00:00Z,90,-90,8.2,5.7
2027-08-04T00:00:00Z,90,-60,9.9,0.9
2027-08-04T00:00:00Z,90,-30,9.0,-4.2
2027-08-04T00:00:00Z,90,0,5.7,-8.2
2027-08-04T00:00:00Z,90,30,0.9,-9.9
2027-08-04T00:00:00Z,90,60,-4.2,-9.0
2027-08-04T00:00:00Z,90,90,-8.2,-5.7
2027-08-04T00:00:00Z,90,120,-9.9,-0.9
2027-08-04T00:00:00Z,90,150,-9.0,4.2
2027-08-07T00:00:00Z,78,-180,-3.8,6.1
2027-08-07T00:00:00Z,78,-150,-0.1,7.2
2027-08-07T00:00:00Z,78,-120,3.5,6.3
2027-08-07T00:00:00Z,78,-90,6.3,3.7
2027-08-07T00:00:00Z,78,-60,7.3,0.1
2027-08-07T00:00:00Z,78,-30,6.4,-3.5
2027-08-07T00:00:00Z,78,0,3.8,-6.1
2027-08-07T00:00:00Z,78,30,0.1,-7.2
2027-08-07T00:00:00Z,78,60,-3.5,-6.3
2027-08-07T00:00:00Z,78,90,-6.3,-3.7
2027-08-07T00:00:00Z,78,120,-7.3,-0.1
2027-08-07T00:00:00Z,78,150,-6.4,3.5
2027-08-07T00:00:00Z,81,-180,-3.8,6.2
2027-08-07T00:00:00Z,81,-150,-0.1,7.2
2027-08-07T00:00:00Z,81,-120,3.5,6.3
2027-08-07T00:00:00Z,81,-90,6.3,3.7
2027-08-07T00:00:00Z,81,-60,7.3,0.1
2027-08-07T00:00:00Z,81,-30,6.4,-3.5
2027-08-07T00:00:00Z,81,0,3.8,-6.2
2027-08-07T00:00:00Z,81,30,0.1,-7.2
2027-08-07T00:00:00Z,81,60,-3.5,-6.3
2027-08-07T00:00:00Z,81,90,-6.3,-3.7
2027-08-07T00:00:00Z,81,120,-7.3,-0.1
2027-08-07T00:00:00Z,81,150,-6.4,3.5
2027-08-07T00:00:00Z,84,-180,-3.8,6.2
2027-08-07T00:00:00Z,84,-150,-0.1,7.3
2027-08-07T00:00:00Z,84,-120,3.5,6.4
2027-08-07T00:00:00Z,84,-90,6.3,3.8
2027-08-07T00:00:00Z,84,-60,7.3,0.1
2027-08-07T00:00:00Z,84,-30,6.4,-3.5
2027-08-07T00:00:00Z,84,0,3.8,-6.2
2027-08-07T00:00:00Z,84,30,0.1,-7.3
2027-08-07T00:00:00Z,84,60,-3.5,-6.4
2027-08-07T00:00:00Z,84,90,-6.3,-3.8
2027-08-07T00:00:00Z,84,120,-7.3,-0.1
2027-08-07T00:00:00Z,84,150,-6.4,3.5
2027-08-07T00:00:00Z,87,-180,-3.8,6.3
2027-08-07T00:00:00Z,87,-150,-0.1,7.3
2027-08-07T00:00:00Z,87,-120,3.5,6.4
2027-08-07T00:00:00Z,87,-90,6.3,3.8
2027-08-07T00:00:00Z,87,-60,7.3,0.1
2027-08-07T00:00:00Z,87,-30,6.4,-3.5
2027-08-07T00:00:00Z,87,0,3.8,-6.3
2027-08-07T00:00:00Z,87,30,0.1,-7.3
2027-08-07T00:00:00Z,87,60,-3.5,-6.4
2027-08-07T00:00:00Z,87,90,-6.3,-3.8
2027-08-07T00:00:00Z,87,120,-7.3,-0.1
2027-08-07T00:00:00Z,87,150,-6.4,3.5
2027-08-07T00:00:00Z,90,-180,-3.8,6.3
2027-08-07T00:00:00Z,90,-150,-0.1,7.3
2027-08-07T00:00:00Z,90,-120,3.5,6.4
2027-08-07T00:00:00Z,90,-90,6.3,3.8
2027-08-07T00:00:00Z,90,-60,7.3,0.1
2027-08-07T00:00:00Z,90,-30,6.4,-3.5
2027-08-07T00:00:00Z,90,0,3.8,-6.3
2027-08-07T00:00:00Z,90,30,0.1,-7.3
2027-08-07T00:00:00Z,90,60,-3.5,-6.4
2027-08-07T00:00:00Z,90,90,-6.3,-3.8
2027-08-07T00:00:00Z,90,120,-7.3,-0.1
2027-08-07T00:00:00Z,90,150,-6.4,3.5
2027-08-10T00:00:00Z,78,-180,-0.1,6.1
2027-08-10T00:00:00Z,78,-150,3.1,5.3
2027-08-10T00:00:00Z,78,-120,5.4,3.1
2027-08-10T00:00:00Z,78,-90,6.3,0.1
2027-08-10T00:00:00Z,78,-60,5.4,-3.0
2027-08-10T00:00:00Z,78,-30,3.2,-5.3
2027-08-10T00:00:00Z,78,0,0.1,-6.1
2027-08-10T00:00:00Z,78,30,-3.1,-5.3
2027-08-10T00:00:00Z,78,60,-5.4,-3.1
2027-08-10T00:00:00Z,78,90,-6.3,-0.1
2027-08-10T00:00:00Z,78,120,-5.4,3.0
2027-08-10T00:00:00Z,78,150,-3.2,5.3
2027-08-10T00:00:00Z,81,-180,-0.1,6.2
2027-08-10T00:00:00Z,81,-150,3.1,5.4
2027-08-10T00:00:00Z,81,-120,5.4,3.1
2027-08-10T00:00:00Z,81,-90,6.3,0.1
2027-08-10T00:00:00Z,81,-60,5.4,-3.0
2027-08-10T00:00:00Z,81,-30,3.2,-5.3
2027-08-10T00:00:00Z,81,0,0.1,-6.2
2027-08-10T00:00:00Z,81,30,-3.1,-5.4
2027-08-10T00:00:00Z,81,60,-5.4,-3.1
2027-08-10T00:00:00Z,81,90,-6.3,-0.1
2027-08-10T00:00:00Z,81,120,-5.4,3.0
2027-08-10T00:00:00Z,81,150,-3.2,5.3
2027-08-10T00:00:00Z,84,-180,-0.1,6.2
2027-08-10T00:00:00Z,84,-150,3.1,5.4
2027-08-10T00:00:00Z,84,-120,5.4,3.2
2027-08-10T00:00:00Z,84,-90,6.3,0.1
2027-08-10T00:00:00Z,84,-60,5.4,-3.1
2027-08-10T00:00:00Z,84,-30,3.2,-5.4
2027-08-10T00:00:00Z,84,0,0.1,-6.2
2027-08-10T00:00:00Z,84,30,-3.1,-5.4
2027-08-10T00:00:00Z,84,60,-5.4,-3.2
2027-08-10T00:00:00Z,84,90,-6.3,-0.1
2027-08-10T00:00:00Z,84,120,-5.4,3.1
2027-08-10T00:00:00Z,84,150,-3.2,5.4
2027-08-10T00:00:00Z,87,-180,-0.1,6.2
2027-08-10T00:00:00Z,87,-150,3.1,5.4
2027-08-10T00:00:00Z,87,-120,5.4,3.2
2027-08-10T00:00:00Z,87,-90,6.3,0.1
2027-08-10T00:00:00Z,87,-60,5.4,-3.1
2027-08-10T00:00:00Z,87,-30,3.2,-5.4
2027-08-10T00:00:00Z,87,0,0.1,-6.2
2027-08-10T00:00:00Z,87,30,-3.1,-5.4
2027-08-10T00:00:00Z,87,60,-5.4,-3.2
2027-08-10T00:00:00Z,87,90,-6.3,-0.1
2027-08-10T00:00:00Z,87,120,-5.4,3.1
2027-08-10T00:00:00Z,87,150,-3.2,5.4
2027-08-10T00:00:00Z,90,-180,-0.1,6.3
2027-08-10T00:00:00Z,90,-150,3.1,5.4
2027-08-10T00:00:00Z,90,-120,5.4,3.2
2027-08-10T00:00:00Z,90,-90,6.3,0.1
2027-08-10T00:00:00Z,90,-60,5.4,-3.1
2027-08-10T00:00:00Z,90,-30,3.2,-5.4
2027-08-10T00:00:00Z,90,0,0.1,-6.3
2027-08-10T00:00:00Z,90,30,-3.1,-5.4
2027-08-10T00:00:00Z,90,60,-5.4,-3.2
2027-08-10T00:00:00Z,90,90,-6.3,-0.1
2027-08-10T00:00:00Z,90,120,-5.4,3.1
2027-08-10T00:00:00Z,90,150,-3.2,5.4
2027-08-13T00:00:00Z,78,-180,3.4,8.4
2027-08-13T00:00:00Z,78,-150,7.2,5.6
2027-08-13T00:00:00Z,78,-120,9.1,1.3
2027-08-13T00:00:00Z,78,-90,8.6,-3.3
2027-08-13T00:00:00Z,78,-60,5.8,-7.1
2027-08-13T00:00:00Z,78,-30,1.4,-9.0
2027-08-13T00:00:00Z,78,0,-3.4,-8.4
2027-08-13T00:00:00Z,78,30,-7.2,-5.6
2027-08-13T00:00:00Z,78,60,-9.1,-1.3
2027-08-13T00:00:00Z,78,90,-8.6,3.3
2027-08-13T00:00:00Z,78,120,-5.8,7.1
2027-08-13T00:00:00Z,78,150,-1.4,9.0
2027-08-13T00:00:00Z,81,-180,3.4,8.5
2027-08-13T00:00:00Z,81,-150,7.2,5.7
2027-08-13T00:00:00Z,81,-120,9.1,1.4
2027-08-13T00:00:00Z,81,-90,8.6,-3.3
2027-08-13T00:00:00Z,81,-60,5.8,-7.1
2027-08-13T00:00:00Z,81,-30,1.4,-9.0
2027-08-13T00:00:00Z,81,0,-3.4,-8.5
2027-08-13T00:00:00Z,81,30,-7.2,-5.7
2027-08-13T00:00:00Z,81,60,-9.1,-1.4
2027-08-13T00:00:00Z,81,90,-8.6,3.3
2027-08-13T00:00:00Z,81,120,-5.8,7.1
2027-08-13T00:00:00Z,81,150,-1.4,9.0
2027-08-13T00:00:00Z,84,-180,3.4,8.6
2027-08-13T00:00:00Z,84,-150,7.2,5.7
2027-08-13T00:00:00Z,84,-120,9.1,1.4
2027-08-13T00:00:00Z,84,-90,8.6,-3.4
2027-08-13T00:00:00Z,84,-60,5.8,-7.2
2027-08-13T00:00:00Z,84,-30,1.4,-9.1
2027-08-13T00:00:00Z,84,0,-3.4,-8.6
2027-08-13T00:00:00Z,84,30,-7.2,-5.7
2027-08-13T00:00:00Z,84,60,-9.1,-1.4
2027-08-13T00:00:00Z,84,90,-8.6,3.4
2027-08-13T00:00:00Z,84,120,-5.8,7.2
2027-08-13T00:00:00Z,84,150,-1.4,9.1
2027-08-13T00:00:00Z,87,-180,3.4,8.6
2027-08-13T00:00:00Z,87,-150,7.2,5.8
2027-08-13T00:00:00Z,87,-120,9.1,1.4
2027-08-13T00:00:00Z,87,-90,8.6,-3.4
2027-08-13T00:00:00Z,87,-60,5.8,-7.2
2027-08-13T00:00:00Z,87,-30,1.4,-9.1
2027-08-13T00:00:00Z,87,0,-3.4,-8.6
2027-08-13T00:00:00Z,87,30,-7.2,-5.8
2027-08-13T00:00:00Z,87,60,-9.1,-1.4
2027-08-13T00:00:00Z,87,90,-8.6,3.4
2027-08-13T00:00:00Z,87,120,-5.8,7.2
2027-08-13T00:00:00Z,87,150,-1.4,9.1
2027-08-13T00:00:00Z,90,-180,3.4,8.6
2027-08-13T00:00:00Z,90,-150,7.2,5.8
2027-08-13T00:00:00Z,90,-120,9.1,1.4
2027-08-13T00:00:00Z,90,-90,8.6,-3.4
2027-08-13T00:00:00Z,90,-60,5.8,-7.2
2027-08-13T00:00:00Z,90,-30,1.4,-9.1
2027-08-13T00:00:00Z,90,0,-3.4,-8.6
2027-08-13T00:00:00Z,90,30,-7.2,-5.8
2027-08-13T00:00:00Z,90,60,-9.1,-1.4
2027-08-13T00:00:00Z,90,90,-8.6,3.4
2027-08-13T00:00:00Z,90,120,-5.8,7.2
2027-08-13T00:00:00Z,90,150,-1.4,9.1
2027-08-16T00:00:00Z,78,-180,1.6,9.0
2027-08-16T00:00:00Z,78,-150,5.9,7.0
2027-08-16T00:00:00Z,78,-120,8.7,3.2
2027-08-16T00:00:00Z,78,-90,9.2,-1.5
2027-08-16T00:00:00Z,78,-60,7.2,-5.8
2027-08-16T00:00:00Z,78,-30,3.2,-8.6
2027-08-16T00:00:00Z,78,0,-1.6,-9.0
2027-08-16T00:00:00Z,78,30,-5.9,-7.0
2027-08-16T00:00:00Z,78,60,-8.7,-3.2
2027-08-16T00:00:00Z,78,90,-9.2,1.5
2027-08-16T00:00:00Z,78,120,-7.2,5.8
2027-08-16T00:00:00Z,78,150,-3.2,8.6
2027-08-16T00:00:00Z,81,-180,1.6,9.1
2027-08-16T00:00:00Z,81,-150,5.9,7.1
2027-08-16T00:00:00Z,81,-120,8.7,3.2
2027-08-16T00:00:00Z,81,-90,9.2,-1.5
2027-08-16T00:00:00Z,81,-60,7.2,-5.9
2027-08-16T00:00:00Z,81,-30,3.2,-8.6
2027-08-16T00:00:00Z,81,0,-1.6,-9.1
2027-08-16T00:00:00Z,81,30,-5.9,-7.1
2027-08-16T00:00:00Z,81,60,-8.7,-3.2
2027-08-16T00:00:00Z,81,90,-9.2,1.5
2027-08-16T00:00:00Z,81,120,-7.2,5.9
2027-08-16T00:00:00Z,81,150,-3.2,8.6
2027-08-16T00:00:00Z,84,-180,1.6,9.1
2027-08-16T00:00:00Z,84,-150,5.9,7.1
2027-08-16T00:00:00Z,84,-120,8.7,3.2
2027-08-16T00:00:00Z,84,-90,9.2,-1.6
2027-08-16T00:00:00Z,84,-60,7.2,-5.9
2027-08-16T00:00:00Z,84,-30,3.2,-8.7
2027-08-16T00:00:00Z,84,0,-1.6,-9.1
2027-08-16T00:00:00Z,84,30,-5.9,-7.1
2027-08-16T00:00:00Z,84,60,-8.7,-3.2
2027-08-16T00:00:00Z,84,90,-9.2,1.6
2027-08-16T00:00:00Z,84,120,-7.2,5.9
2027-08-16T00:00:00Z,84,150,-3.2,8.7
2027-08-16T00:00:00Z,87,-180,1.6,9.2
2027-08-16T00:00:00Z,87,-150,5.9,7.2
2027-08-16T00:00:00Z,87,-120,8.7,3.2
2027-08-16T00:00:00Z,87,-90,9.2,-1.6
2027-08-16T00:00:00Z,87,-60,7.2,-5.9
2027-08-16T00:00:00Z,87,-30,3.2,-8.7
2027-08-16T00:00:00Z,87,0,-1.6,-9.2
2027-08-16T00:00:00Z,87,30,-5.9,-7.2
2027-08-16T00:00:00Z,87,60,-8.7,-3.2
2027-08-16T00:00:00Z,87,90,-9.2,1.6
2027-08-16T00:00:00Z,87,120,-7.2,5.9
2027-08-16T00:00:00Z,87,150,-3.2,8.7
2027-08-16T00:00:00Z,90,-180,1.6,9.2
2027-08-16T00:00:00Z,90,-150,5.9,7.2
2027-08-16T00:00:00Z,90,-120,8.7,3.2
2027-08-16T00:00:00Z,90,-90,9.2,-1.6
2027-08-16T00:00:00Z,90,-60,7.2,-5.9
2027-08-16T00:00:00Z,90,-30,3.2,-8.7
2027-08-16T00:00:00Z,90,0,-1.6,-9.2
2027-08-16T00:00:00Z,90,30,-5.9,-7.2
2027-08-16T00:00:00Z,90,60,-8.7,-3.2
2027-08-16T00:00:00Z,90,90,-9.2,1.6
2027-08-16T00:00:00Z,90,120,-7.2,5.9
2027-08-16T00:00:00Z,90,150,-3.2,8.7
