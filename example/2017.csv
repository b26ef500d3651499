time,lat,lon,east,north
2017-08-16T00:00:00Z,78,-180,0.6,9.3
2017-08-16T00:00:00Z,78,-150,5.3,7.7
2017-08-16T00:00:00Z,78,-120,8.5,4.1
2017-08-16T00:00:00Z,78,-90,9.5,-0.6
2017-08-16T00:00:00Z,78,-60,7.9,-5.2
2017-08-16T00:00:00Z,78,-30,4.2,-8.4
2017-08-16T00:00:00Z,78,0,-0.6,-9.3
2017-08-16T00:00:00Z,78,30,-5.3,-7.7
2017-08-16T00:00:00Z,78,60,-8.5,-4.1
2017-08-16T00:00:00Z,78,90,-9.5,0.6
2017-08-16T00:00:00Z,78,120,-7.9,5.2
2017-08-16T00:00:00Z,78,150,-4.2,8.4
2017-08-16T00:00:00Z,81,-180,0.6,9.4
2017-08-16T00:00:00Z,81,-150,5.3,7.8
2017-08-16T00:00:00Z,81,-120,8.5,4.1
2017-08-16T00:00:00Z,81,-90,9.5,-0.6
2017-08-16T00:00:00Z,81,-60,7.9,-5.2
2017-08-16T00:00:00Z,81,-30,4.2,-8.4
2017-08-16T00:00:00Z,81,0,-0.6,-9.4
2017-08-16T00:00:00Z,81,30,-5.3,-7.8
2017-08-16T00:00:00Z,81,60,-8.5,-4.1
2017-08-16T00:00:00Z,81,90,-9.5,0.6
2017-08-16T00:00:00Z,81,120,-7.9,5.2
2017-08-16T00:00:00Z,81,150,-4.2,8.4
2017-08-16T00:00:00Z,84,-180,0.6,9.4
2017-08-16T00:00:00Z,84,-150,5.3,7.9
2017-08-16T00:00:00Z,84,-120,8.5,4.2
2017-08-16T00:00:00Z,84,-90,9.5,-0.6
2017-08-16T00:00:00Z,84,-60,7.9,-5.3
2017-08-16T00:00:00Z,84,-30,4.2,-8.5
2017-08-16T00:00:00Z,84,0,-0.6,-9.4
2017-08-16T00:00:00Z,84,30,-5.3,-7.9
2017-08-16T00:00:00Z,84,60,-8.5,-4.2
2017-08-16T00:00:00Z,84,90,-9.5,0.6
2017-08-16T00:00:00Z,84,120,-7.9,5.3
2017-08-16T00:00:00Z,84,150,-4.2,8.5
2017-08-16T00:00:00Z,87,-180,0.6,9.5
2017-08-16T00:00:00Z,87,-150,5.3,7.9
2017-08-16T00:00:00Z,87,-120,8.5,4.2
2017-08-16T00:00:00Z,87,-90,9.5,-0.6
2017-08-16T00:00:00Z,87,-60,7.9,-5.3
2017-08-16T00:00:00Z,87,-30,4.2,-8.5
2017-08-16T00:00:00Z,87,0,-0.6,-9.5
2017-08-16T00:00:00Z,87,30,-5.3,-7.9
2017-08-16T00:00:00Z,87,60,-8.5,-4.2
2017-08-16T00:00:00Z,87,90,-9.5,0.6
2017-08-16T00:00:00Z,87,120,-7.9,5.3
2017-08-16T00:00:00Z,87,150,-4.2,8.5
2017-08-16T00:00:00Z,90,-180,0.6,9.5
2017-08-16T00:00:00Z,90,-150,5.3,7.9
2017-08-16T00:00:00Z,90,-120,8.5,4.2
2017-08-16T00:00:00Z,90,-90,9.5,-0.6
2017-08-16T00:00:00Z,90,-60,7.9,-5.3
2017-08-16T00:00:00Z,90,-30,4.2,-8.5
2017-08-16T00:00:00Z,90,0,-0.6,-9.5
2017-08-16T00:00:00Z,90,30,-5.3,-7.9
2017-08-16T00:00:00Z,90,60,-8.5,-4.2
2017-08-16T00:00:00Z,90,90,-9.5,0.6
2017-08-16T00:00:00Z,90,120,-7.9,5.3
2017-08-16T00:00:00Z,90,150,-4.2,8.5
2017-08-19T00:00:00Z,78,-180,-3.1,5.6
2017-08-19T00:00:00Z,78,-150,0.2,6.4
2017-08-19T00:00:00Z,78,-120,3.4,5.4
2017-08-19T00:00:00Z,78,-90,5.7,3.0
2017-08-19T00:00:00Z,78,-60,6.5,-0.2
2017-08-19T00:00:00Z,78,-30,5.5,-3.3
2017-08-19T00:00:00Z,78,0,3.1,-5.6
2017-08-19T00:00:00Z,78,30,-0.2,-6.4
2017-08-19T00:00:00Z,78,60,-3.4,-5.4
2017-08-19T00:00:00Z,78,90,-5.7,-3.0
2017-08-19T00:00:00Z,78,120,-6.5,0.2
2017-08-19T00:00:00Z,78,150,-5.5,3.3
2017-08-19T00:00:00Z,81,-180,-3.1,5.7
2017-08-19T00:00:00Z,81,-150,0.2,6.4
2017-08-19T00:00:00Z,81,-120,3.4,5.5
2017-08-19T00:00:00Z,81,-90,5.7,3.0
2017-08-19T00:00:00Z,81,-60,6.5,-0.2
2017-08-19T00:00:00Z,81,-30,5.5,-3.4
2017-08-19T00:00:00Z,81,0,3.1,-5.7
2017-08-19T00:00:00Z,81,30,-0.2,-6.4
2017-08-19T00:00:00Z,81,60,-3.4,-5.5
2017-08-19T00:00:00Z,81,90,-5.7,-3.0
2017-08-19T00:00:00Z,81,120,-6.5,0.2
2017-08-19T00:00:00Z,81,150,-5.5,3.4
2017-08-19T00:00:00Z,84,-180,-3.1,5.7
2017-08-19T00:00:00Z,84,-150,0.2,6.5
2017-08-19T00:00:00Z,84,-120,3.4,5.5
2017-08-19T00:00:00Z,84,-90,5.7,3.1
2017-08-19T00:00:00Z,84,-60,6.5,-0.2
2017-08-19T00:00:00Z,84,-30,5.5,-3.4
2017-08-19T00:00:00Z,84,0,3.1,-5.7
2017-08-19T00:00:00Z,84,30,-0.2,-6.5
2017-08-19T00:00:00Z,84,60,-3.4,-5.5
2017-08-19T00:00:00Z,84,90,-5.7,-3.1
2017-08-19T00:00:00Z,84,120,-6.5,0.2
2017-08-19T00:00:00Z,84,150,-5.5,3.4
2017-08-19T00:00:00Z,87,-180,-3.1,5.7
2017-08-19T00:00:00Z,87,-150,0.2,6.5
2017-08-19T00:00:00Z,87,-120,3.4,5.5
2017-08-19T00:00:00Z,87,-90,5.7,3.1
2017-08-19T00:00:00Z,87,-60,6.5,-0.2
2017-08-19T00:00:00Z,87,-30,5.5,-3.4
2017-08-19T00:00:00Z,87,0,3.1,-5.7
2017-08-19T00:00:00Z,87,30,-0.2,-6.5
2017-08-19T00:00:00Z,87,60,-3.4,-5.5
2017-08-19T00:00:00Z,87,90,-5.7,-3.1
2017-08-19T00:00:00Z,87,120,-6.5,0.2
2017-08-19T00:00:00Z,87,150,-5.5,3.4
2017-08-19T00:00:00Z,90,-180,-3.1,5.7
2017-08-19T00:00:00Z,90,-150,0.2,6.5
2017-08-19T00:00:00Z,90,-120,3.4,5.5
2017-08-19T00:00:00Z,90,-90,5.7,3.1
2017-08-19T00:00:00Z,90,-60,6.5,-0.2
2017-08-19T00:00:00Z,90,-30,5.5,-3.4
2017-08-19T00:00:00Z,90,0,3.1,-5.7
2017-08-19T00:00:00Z,90,30,-0.2,-6.5
2017-08-19T00:00:00Z,90,60,-3.4,-5.5
2017-08-19T00:00:00Z,90,90,-5.7,-3.1
2017-08-19T00:00:00Z,90,120,-6.5,0.2
2017-08-19T00:00:00Z,90,150,-5.5,3.4
2017-08-22T00:00:00Z,78,-180,-5.1,5.3
2017-08-22T00:00:00Z,78,-150,-1.8,7.1
2017-08-22T00:00:00Z,78,-120,2.1,7.0
2017-08-22T00:00:00Z,78,-90,5.4,5.0
2017-08-22T00:00:00Z,78,-60,7.2,1.7
2017-08-22T00:00:00Z,78,-30,7.1,-2.0
2017-08-22T00:00:00Z,78,0,5.1,-5.3
2017-08-22T00:00:00Z,78,30,1.8,-7.1
2017-08-22T00:00:00Z,78,60,-2.1,-7.0
2017-08-22T00:00:00Z,78,90,-5.4,-5.0
2017-08-22T00:00:00Z,78,120,-7.2,-1.7
2017-08-22T00:00:00Z,78,150,-7.1,2.0
2017-08-22T00:00:00Z,81,-180,-5.1,5.3
2017-08-22T00:00:00Z,81,-150,-1.8,7.1
2017-08-22T00:00:00Z,81,-120,2.1,7.1
2017-08-22T00:00:00Z,81,-90,5.4,5.1
2017-08-22T00:00:00Z,81,-60,7.2,1.7
2017-08-22T00:00:00Z,81,-30,7.1,-2.1
2017-08-22T00:00:00Z,81,0,5.1,-5.3
2017-08-22T00:00:00Z,81,30,1.8,-7.1
2017-08-22T00:00:00Z,81,60,-2.1,-7.1
2017-08-22T00:00:00Z,81,90,-5.4,-5.1
2017-08-22T00:00:00Z,81,120,-7.2,-1.7
2017-08-22T00:00:00Z,81,150,-7.1,2.1
2017-08-22T00:00:00Z,84,-180,-5.1,5.3
2017-08-22T00:00:00Z,84,-150,-1.8,7.2
2017-08-22T00:00:00Z,84,-120,2.1,7.1
2017-08-22T00:00:00Z,84,-90,5.4,5.1
2017-08-22T00:00:00Z,84,-60,7.2,1.8
2017-08-22T00:00:00Z,84,-30,7.1,-2.1
2017-08-22T00:00:00Z,84,0,5.1,-5.3
2017-08-22T00:00:00Z,84,30,1.8,-7.2
2017-08-22T00:00:00Z,84,60,-2.1,-7.1
2017-08-22T00:00:00Z,84,90,-5.4,-5.1
2017-08-22T00:00:00Z,84,120,-7.2,-1.8
2017-08-22T00:00:00Z,84,150,-7.1,2.1
2017-08-22T00:00:00Z,87,-180,-5.1,5.4
2017-08-22T00:00:00Z,87,-150,-1.8,7.2
2017-08-22T00:00:00Z,87,-120,2.1,7.1
2017-08-22T00:00:00Z,87,-90,5.4,5.1
2017-08-22T00:00:00Z,87,-60,7.2,1.8
2017-08-22T00:00:00Z,87,-30,7.1,-2.1
2017-08-22T00:00:00Z,87,0,5.1,-5.4
2017-08-22T00:00:00Z,87,30,1.8,-7.2
2017-08-22T00:00:00Z,87,60,-2.1,-7.1
2017-08-22T00:00:00Z,87,90,-5.4,-5.1
2017-08-22T00:00:00Z,87,120,-7.2,-1.8
2017-08-22T00:00:00Z,87,150,-7.1,2.1
2017-08-22T00:00:00Z,90,-180,-5.1,5.4
2017-08-22T00:00:00Z,90,-150,-1.8,7.2
2017-08-22T00:00:00Z,90,-120,2.1,7.1
2017-08-22T00:00:00Z,90,-90,5.4,5.1
2017-08-22T00:00:00Z,90,-60,7.2,1.8
2017-08-22T00:00:00Z,90,-30,7.1,-2.1
2017-08-22T00:00:00Z,90,0,5.1,-5.4
2017-08-22T00:00:00Z,90,30,1.8,-7.2
2017-08-22T00:00:00Z,90,60,-2.1,-7.1
2017-08-22T00:00:00Z,90,90,-5.4,-5.1
2017-08-22T00:00:00Z,90,120,-7.2,-1.8
2017-08-22T00:00:00Z,90,150,-7.1,2.1
2017-08-25T00:00:00Z,78,-180,-4.3,9.0
2017-08-25T00:00:00Z,78,-150,0.9,9.9
2017-08-25T00:00:00Z,78,-120,5.8,8.1
2017-08-25T00:00:00Z,78,-90,9.2,4.2
2017-08-25T00:00:00Z,78,-60,10.1,-0.9
2017-08-25T00:00:00Z,78,-30,8.3,-5.7
2017-08-25T00:00:00Z,78,0,4.3,-9.0
2017-08-25T00:00:00Z,78,30,-0.9,-9.9
2017-08-25T00:00:00Z,78,60,-5.8,-8.1
2017-08-25T00:00:00Z,78,90,-9.2,-4.2
2017-08-25T00:00:00Z,78,120,-10.1,0.9
2017-08-25T00:00:00Z,78,150,-8.3,5.7
2017-08-25T00:00:00Z,81,-180,-4.3,9.1
2017-08-25T00:00:00Z,81,-150,0.9,10.0
2017-08-25T00:00:00Z,81,-120,5.8,8.2
2017-08-25T00:00:00Z,81,-90,9.2,4.2
2017-08-25T00:00:00Z,81,-60,10.1,-0.9
2017-08-25T00:00:00Z,81,-30,8.3,-5.8
2017-08-25T00:00:00Z,81,0,4.3,-9.1
2017-08-25T00:00:00Z,81,30,-0.9,-10.0
2017-08-25T00:00:00Z,81,60,-5.8,-8.2
2017-08-25T00:00:00Z,81,90,-9.2,-4.2
2017-08-25T00:00:00Z,81,120,-10.1,0.9
2017-08-25T00:00:00Z,81,150,-8.3,5.8
2017-08-25T00:00:00Z,84,-180,-4.3,9.2
2017-08-25T00:00:00Z,84,-150,0.9,10.1
2017-08-25T00:00:00Z,84,-120,5.8,8.3
2017-08-25T00:00:00Z,84,-90,9.2,4.2
2017-08-25T00:00:00Z,84,-60,10.1,-0.9
2017-08-25T00:00:00Z,84,-30,8.3,-5.8
2017-08-25T00:00:00Z,84,0,4.3,-9.2
2017-08-25T00:00:00Z,84,30,-0.9,-10.1
2017-08-25T00:00:00Z,84,60,-5.8,-8.3
2017-08-25T00:00:00Z,84,90,-9.2,-4.2
2017-08-25T00:00:00Z,84,120,-10.1,0.9
2017-08-25T00:00:00Z,84,150,-8.3,5.8
2017-08-25T00:00:00Z,87,-180,-4.3,9.2
2017-08-25T00:00:00Z,87,-150,0.9,10.1
2017-08-25T00:00:00Z,87,-120,5.8,8.3
2017-08-25T00:00:00Z,87,-90,9.2,4.3
2017-08-25T00:00:00Z,87,-60,10.1,-0.9
2017-08-25T00:00:00Z,87,-30,8.3,-5.8
2017-08-25T00:00:00Z,87,0,4.3,-9.2
2017-08-25T00:00:00Z,87,30,-0.9,-10.1
2017-08-25T00:00:00Z,87,60,-5.8,-8.3
2017-08-25T00:00:00Z,87,90,-9.2,-4.3
2017-08-25T00:00:00Z,87,120,-10.1,0.9
2017-08-25T00:00:00Z,87,150,-8.3,5.8
2017-08-25T00:00:00Z,90,-180,-4.3,9.2
2017-08-25T00:00:00Z,90,-150,0.9,10.1
2017-08-25T00:00:00Z,90,-120,5.8,8.3
2017-08-25T00:00:00Z,90,-90,9.2,4.3
2017-08-25T00:00:00Z,90,-60,10.1,-0.9
2017-08-25T00:00:00Z,90,-30,8.3,-5.8
2017-08-25T00:00:00Z,90,0,4.3,-9.2
2017-08-25T00:00:00Z,90,30,-0.9,-10.1
2017-08-25T00:00:00Z,90,60,-5.8,-8.3
2017-08-25T00:00:00Z,90,90,-9.2,-4.3
2017-08-25T00:00:00Z,90,120,-10.1,0.9
2017-08-25T00:00:00Z,90,150,-8.3,5.8
2017-08-28T00:00:00Z,78,-180,1.0,8.1
2017-08-28T00:00:00Z,78,-150,5.0,6.5
2017-08-28T00:00:00Z,78,-120,7.6,3.2
2017-08-28T00:00:00Z,78,-90,8.2,-0.9
2017-08-28T00:00:00Z,78,-60,6.6,-4.8
2017-08-28T00:00:00Z,78,-30,3.3,-7.5
2017-08-28T00:00:00Z,78,0,-1.0,-8.1
2017-08-28T00:00:00Z,78,30,-5.0,-6.5
2017-08-28T00:00:00Z,78,60,-7.6,-3.2
2017-08-28T00:00:00Z,78,90,-8.2,0.9
2017-08-28T00:00:00Z,78,120,-6.6,4.8
2017-08-28T00:00:00Z,78,150,-3.3,7.5
2017-08-28T00:00:00Z,81,-180,1.0,8.1
2017-08-28T00:00:00Z,81,-150,5.0,6.6
2017-08-28T00:00:00Z,81,-120,7.6,3.2
2017-08-28T00:00:00Z,81,-90,8.2,-1.0
2017-08-28T00:00:00Z,81,-60,6.6,-4.9
2017-08-28T00:00:00Z,81,-30,3.3,-7.5
2017-08-28T00:00:00Z,81,0,-1.0,-8.1
2017-08-28T00:00:00Z,81,30,-5.0,-6.6
2017-08-28T00:00:00Z,81,60,-7.6,-3.2
2017-08-28T00:00:00Z,81,90,-8.2,1.0
2017-08-28T00:00:00Z,81,120,-6.6,4.9
2017-08-28T00:00:00Z,81,150,-3.3,7.5
2017-08-28T00:00:00Z,84,-180,1.0,8.2
2017-08-28T00:00:00Z,84,-150,5.0,6.6
2017-08-28T00:00:00Z,84,-120,7.6,3.3
2017-08-28T00:00:00Z,84,-90,8.2,-1.0
2017-08-28T00:00:00Z,84,-60,6.6,-4.9
2017-08-28T00:00:00Z,84,-30,3.3,-7.6
2017-08-28T00:00:00Z,84,0,-1.0,-8.2
2017-08-28T00:00:00Z,84,30,-5.0,-6.6
2017-08-28T00:00:00Z,84,60,-7.6,-3.3
2017-08-28T00:00:00Z,84,90,-8.2,1.0
2017-08-28T00:00:00Z,84,120,-6.6,4.9
2017-08-28T00:00:00Z,84,150,-3.3,7.6
2017-08-28T00:00:00Z,87,-180,1.0,8.2
2017-08-28T00:00:00Z,87,-150,5.0,6.6
2017-08-28T00:00:00Z,87,-120,7.6,3.3
2017-08-28T00:00:00Z,87,-90,8.2,-1.0
2017-08-28T00:00:00Z,87,-60,6.6,-5.0
2017-08-28T00:00:00Z,87,-30,3.3,-7.6
2017-08-28T00:00:00Z,87,0,-1.0,-8.2
2017-08-28T00:00:00Z,87,30,-5.0,-6.6
2017-08-28T00:00:00Z,87,60,-7.6,-3.3
2017-08-28T00:00:00Z,87,90,-8.2,1.0
2017-08-28T00:00:00Z,87,120,-6.6,5.0
2017-08-28T00:00:00Z,87,150,-3.3,7.6
2017-08-28T00:00:00Z,90,-180,1.0,8.2
2017-08-28T00:00:00Z,90,-150,5.0,6.6
2017-08-28T00:00:00Z,90,-120,7.6,3.3
2017-08-28T00:00:00Z,90,-90,8.2,-1.0
2017-08-28T00:00:00Z,90,-60,6.6,-5.0
2017-08-28T00:00:00Z,90,-30,3.3,-7.6
2017-08-28T00:00:00Z,90,0,-1.0,-8.2
2017-08-28T00:00:00Z,90,30,-5.0,-6.6
2017-08-28T00:00:00Z,90,60,-7.6,-3.3
2017-08-28T00:00:00Z,90,90,-8.2,1.0
2017-08-28T00:00:00Z,90,120,-6.6,5.0
2017-08-28T00:00:00Z,90,150,-3.3,7.6
2017-08-31T00:00:00Z,78,-180,1.6,5.9
2017-08-31T00:00:00Z,78,-150,4.4,4.3
2017-08-31T00:00:00Z,78,-120,6.0,1.6
2017-08-31T00:00:00Z,78,-90,6.0,-1.5
2017-08-31T00:00:00Z,78,-60,4.4,-4.3
2017-08-31T00:00:00Z,78,-30,1.6,-5.9
2017-08-31T00:00:00Z,78,0,-1.6,-5.9
2017-08-31T00:00:00Z,78,30,-4.4,-4.3
2017-08-31T00:00:00Z,78,60,-6.0,-1.6
2017-08-31T00:00:00Z,78,90,-6.0,1.5
2017-08-31T00:00:00Z,78,120,-4.4,4.3
2017-08-31T00:00:00Z,78,150,-1.6,5.9
2017-08-31T00:00:00Z,81,-180,1.6,5.9
2017-08-31T00:00:00Z,81,-150,4.4,4.4
2017-08-31T00:00:00Z,81,-120,6.0,1.6
2017-08-31T00:00:00Z,81,-90,6.0,-1.6
2017-08-31T00:00:00Z,81,-60,4.4,-4.3
2017-08-31T00:00:00Z,81,-30,1.6,-5.9
2017-08-31T00:00:00Z,81,0,-1.6,-5.9
2017-08-31T00:00:00Z,81,30,-4.4,-4.4
2017-08-31T00:00:00Z,81,60,-6.0,-1.6
2017-08-31T00:00:00Z,81,90,-6.0,1.6
2017-08-31T00:00:00Z,81,120,-4.4,4.3
2017-08-31T00:00:00Z,81,150,-1.6,5.9
2017-08-31T00:00:00Z,84,-180,1.6,6.0
2017-08-31T00:00:00Z,84,-150,4.4,4.4
2017-08-31T00:00:00Z,84,-120,6.0,1.6
2017-08-31T00:00:00Z,84,-90,6.0,-1.6
2017-08-31T00:00:00Z,84,-60,4.4,-4.3
2017-08-31T00:00:00Z,84,-30,1.6,-6.0
2017-08-31T00:00:00Z,84,0,-1.6,-6.0
2017-08-31T00:00:00Z,84,30,-4.4,-4.4
2017-08-31T00:00:00Z,84,60,-6.0,-1.6
2017-08-31T00:00:00Z,84,90,-6.0,1.6
2017-08-31T00:00:00Z,84,120,-4.4,4.3
2017-08-31T00:00:00Z,84,150,-1.6,6.0
2017-08-31T00:00:00Z,87,-180,1.6,6.0
2017-08-31T00:00:00Z,87,-150,4.4,4.4
2017-08-31T00:00:00Z,87,-120,6.0,1.6
2017-08-31T00:00:00Z,87,-90,6.0,-1.6
2017-08-31T00:00:00Z,87,-60,4.4,-4.4
2017-08-31T00:00:00Z,87,-30,1.6,-6.0
2017-08-31T00:00:00Z,87,0,-1.6,-6.0
2017-08-31T00:00:00Z,87,30,-4.4,-4.4
2017-08-31T00:00:00Z,87,60,-6.0,-1.6
2017-08-31T00:00:00Z,87,90,-6.0,1.6
2017-08-31T00:00:00Z,87,120,-4.4,4.4
2017-08-31T00:00:00Z,87,150,-1.6,6.0
2017-08-31T00:00:00Z,90,-180,1.6,6.0
2017-08-31T00:00:00Z,90,-150,4.4,4.4
2017-08-31T00:00:00Z,90,-120,6.0,1.6
2017-08-31T00:00:00Z,90,-90,6.0,-1.6
2017-08-31T00:00:00Z,90,-60,4.4,-4.4
2017-08-31T00:00:00Z,90,-30,1.6,-6.0
2017-08-31T00:00:00Z,90,0,-1.6,-6.0
2017-08-31T00:00:00Z,90,30,-4.4,-4.4
2017-08-31T00:00:00Z,90,60,-6.0,-1.6
2017-08-31T00:00:00Z,90,90,-6.0,1.6
2017-08-31T00:00:00Z,90,120,-4.4,4.4
2017-08-31T00:00:00Z,90,150,-1.6,6.0
2017-09-03T00:00:00Z,78,-180,-1.5,8.4
2017-09-03T00:00:00Z,78,-150,3.0,8.1
2017-09-03T00:00:00Z,78,-120,6.7,5.5
2017-09-03T00:00:00Z,78,-90,8.6,1.5
2017-09-03T00:00:00Z,78,-60,8.2,-2.9
2017-09-03T00:00:00Z,78,-30,5.6,-6.6
2017-09-03T00:00:00Z,78,0,1.5,-8.4
2017-09-03T00:00:00Z,78,30,-3.0,-8.1
2017-09-03T00:00:00Z,78,60,-6.7,-5.5
2017-09-03T00:00:00Z,78,90,-8.6,-1.5
2017-09-03T00:00:00Z,78,120,-8.2,2.9
2017-09-03T00:00:00Z,78,150,-5.6,6.6
2017-09-03T00:00:00Z,81,-180,-1.5,8.5
2017-09-03T00:00:00Z,81,-150,3.0,8.1
2017-09-03T00:00:00Z,81,-120,6.7,5.6
2017-09-03T00:00:00Z,81,-90,8.6,1.5
2017-09-03T00:00:00Z,81,-60,8.2,-3.0
2017-09-03T00:00:00Z,81,-30,5.6,-6.6
2017-09-03T00:00:00Z,81,0,1.5,-8.5
2017-09-03T00:00:00Z,81,30,-3.0,-8.1
2017-09-03T00:00:00Z,81,60,-6.7,-5.6
2017-09-03T00:00:00Z,81,90,-8.6,-1.5
2017-09-03T00:00:00Z,81,120,-8.2,3.0
2017-09-03T00:00:00Z,81,150,-5.6,6.6
2017-09-03T00:00:00Z,84,-180,-1.5,8.6
2017-09-03T00:00:00Z,84,-150,3.0,8.2
2017-09-03T00:00:00Z,84,-120,6.7,5.6
2017-09-03T00:00:00Z,84,-90,8.6,1.5
2017-09-03T00:00:00Z,84,-60,8.2,-3.0
2017-09-03T00:00:00Z,84,-30,5.6,-6.7
2017-09-03T00:00:00Z,84,0,1.5,-8.6
2017-09-03T00:00:00Z,84,30,-3.0,-8.2
2017-09-03T00:00:00Z,84,60,-6.7,-5.6
2017-09-03T00:00:00Z,84,90,-8.6,-1.5
2017-09-03T00:00:00Z,84,120,-8.2,3.0
2017-09-03T00:00:00Z,84,150,-5.6,6.7
2017-09-03T00:00:00Z,87,-180,-1.5,8.6
2017-09-03T00:00:00Z,87,-150,3.0,8.2
2017-09-03T00:00:00Z,87,-120,6.7,5.6
2017-09-03T00:00:00Z,87,-90,8.6,1.5
2017-09-03T00:00:00Z,87,-60,8.2,-3.0
2017-09-03T00:00:00Z,87,-30,5.6,-6.7
2017-09-03T00:00:00Z,87,0,1.5,-8.6
2017-09-03T00:00:00Z,87,30,-3.0,-8.2
2017-09-03T00:00:00Z,87,60,-6.7,-5.6
2017-09-03T00:00:00Z,87,90,-8.6,-1.5
2017-09-03T00:00:00Z,87,120,-8.2,3.0
2017-09-03T00:00:00Z,87,150,-5.6,6.7
2017-09-03T00:00:00Z,90,-180,-1.5,8.6
2017-09-03T00:00:00Z,90,-150,3.0,8.2
2017-09-03T00:00:00Z,90,-120,6.7,5.6
2017-09-03T00:00:00Z,90,-90,8.6,1.5
2017-09-03T00:00:00Z,90,-60,8.2,-3.0
2017-09-03T00:00:00Z,90,-30,5.6,-6.7
2017-09-03T00:00:00Z,90,0,1.5,-8.6
2017-09-03T00:00:00Z,90,30,-3.0,-8.2
2017-09-03T00:00:00Z,90,60,-6.7,-5.6
2017-09-03T00:00:00Z,90,90,-8.6,-1.5
2017-09-03T00:00:00Z,90,120,-8.2,3.0
2017-09-03T00:00:00Z,90,150,-5.6,6.7
2017-09-06T00:00:00Z,78,-180,-6.3,7.6
2017-09-06T00:00:00Z,78,-150,-1.6,9.6
2017-09-06T00:00:00Z,78,-120,3.6,9.1
2017-09-06T00:00:00Z,78,-90,7.7,6.2
2017-09-06T00:00:00Z,78,-60,9.9,1.6
2017-09-06T00:00:00Z,78,-30,9.3,-3.5
2017-09-06T00:00:00Z,78,0,6.3,-7.6
2017-09-06T00:00:00Z,78,30,1.6,-9.6
2017-09-06T00:00:00Z,78,60,-3.6,-9.1
2017-09-06T00:00:00Z,78,90,-7.7,-6.2
2017-09-06T00:00:00Z,78,120,-9.9,-1.6
2017-09-06T00:00:00Z,78,150,-9.3,3.5
2017-09-06T00:00:00Z,81,-180,-6.3,7.7
2017-09-06T00:00:00Z,81,-150,-1.6,9.7
2017-09-06T00:00:00Z,81,-120,3.6,9.2
2017-09-06T00:00:00Z,81,-90,7.7,6.2
2017-09-06T00:00:00Z,81,-60,9.9,1.6
2017-09-06T00:00:00Z,81,-30,9.3,-3.5
2017-09-06T00:00:00Z,81,0,6.3,-7.7
2017-09-06T00:00:00Z,81,30,1.6,-9.7
2017-09-06T00:00:00Z,81,60,-3.6,-9.2
2017-09-06T00:00:00Z,81,90,-7.7,-6.2
2017-09-06T00:00:00Z,81,120,-9.9,-1.6
2017-09-06T00:00:00Z,81,150,-9.3,3.5
2017-09-06T00:00:00Z,84,-180,-6.3,7.7
2017-09-06T00:00:00Z,84,-150,-1.6,9.8
2017-09-06T00:00:00Z,84,-120,3.6,9.3
2017-09-06T00:00:00Z,84,-90,7.7,6.3
2017-09-06T00:00:00Z,84,-60,9.9,1.6
2017-09-06T00:00:00Z,84,-30,9.3,-3.5
2017-09-06T00:00:00Z,84,0,6.3,-7.7
2017-09-06T00:00:00Z,84,30,1.6,-9.8
2017-09-06T00:00:00Z,84,60,-3.6,-9.3
2017-09-06T00:00:00Z,84,90,-7.7,-6.3
2017-09-06T00:00:00Z,84,120,-9.9,-1.6
2017-09-06T00:00:00Z,84,150,-9.3,3.5
2017-09-06T00:00:00Z,87,-180,-6.3,7.7
2017-09-06T00:00:00Z,87,-150,-1.6,9.8
2017-09-06T00:00:00Z,87,-120,3.6,9.3
2017-09-06T00:00:00Z,87,-90,7.7,6.3
2017-09-06T00:00:00Z,87,-60,9.9,1.6
2017-09-06T00:00:00Z,87,-30,9.3,-3.6
2017-09-06T00:00:00Z,87,0,6.3,-7.7
2017-09-06T00:00:00Z,87,30,1.6,-9.8
2017-09-06T00:00:00Z,87,60,-3.6,-9.3
2017-09-06T00:00:00Z,87,90,-7.7,-6.3
2017-09-06T00:00:00Z,87,120,-9.9,-1.6
2017-09-06T00:00:00Z,87,150,-9.3,3.6
2017-09-06T00:00:00Z,90,-180,-6.3,7.7
2017-09-06T00:00:00Z,90,-150,-1.6,9.9
2017-09-06T00:00:00Z,90,-120,3.6,9.3
2017-09-06T00:00:00Z,90,-90,7.7,6.3
2017-09-06T00:00:00Z,90,-60,9.9,1.6
2017-09-06T00:00:00Z,90,-30,9.3,-3.6
2017-09-06T00:00:00Z,90,0,6.3,-7.7
2017-09-06T00:00:00Z,90,30,1.6,-9.9
2017-09-06T00:00:00Z,90,60,-3.6,-9.3
2017-09-06T00:00:00Z,90,90,-7.7,-6.3
2017-09-06T00:00:00Z,90,120,-9.9,-1.6
2017-09-06T00:00:00Z,90,150,-9.3,3.6
