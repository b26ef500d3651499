time,lat,lon,east,north
2016-08-16T00:00:00Z,78,-180,4.9,5.9
2016-08-16T00:00:00Z,78,-150,7.2,2.7
2016-08-16T00:00:00Z,78,-120,7.7,-1.2
2016-08-16T00:00:00Z,78,-90,6.0,-4.8
2016-08-16T00:00:00Z,78,-60,2.8,-7.1
2016-08-16T00:00:00Z,78,-30,-1.2,-7.5
2016-08-16T00:00:00Z,78,0,-4.9,-5.9
2016-08-16T00:00:00Z,78,30,-7.2,-2.7
2016-08-16T00:00:00Z,78,60,-7.7,1.2
2016-08-16T00:00:00Z,78,90,-6.0,4.8
2016-08-16T00:00:00Z,78,120,-2.8,7.1
2016-08-16T00:00:00Z,78,150,1.2,7.5
2016-08-16T00:00:00Z,81,-180,4.9,6.0
2016-08-16T00:00:00Z,81,-150,7.2,2.8
2016-08-16T00:00:00Z,81,-120,7.7,-1.2
2016-08-16T00:00:00Z,81,-90,6.0,-4.8
2016-08-16T00:00:00Z,81,-60,2.8,-7.1
2016-08-16T00:00:00Z,81,-30,-1.2,-7.6
2016-08-16T00:00:00Z,81,0,-4.9,-6.0
2016-08-16T00:00:00Z,81,30,-7.2,-2.8
2016-08-16T00:00:00Z,81,60,-7.7,1.2
2016-08-16T00:00:00Z,81,90,-6.0,4.8
2016-08-16T00:00:00Z,81,120,-2.8,7.1
2016-08-16T00:00:00Z,81,150,1.2,7.6
2016-08-16T00:00:00Z,84,-180,4.9,6.0
2016-08-16T00:00:00Z,84,-150,7.2,2.8
2016-08-16T00:00:00Z,84,-120,7.7,-1.2
2016-08-16T00:00:00Z,84,-90,6.0,-4.8
2016-08-16T00:00:00Z,84,-60,2.8,-7.2
2016-08-16T00:00:00Z,84,-30,-1.2,-7.6
2016-08-16T00:00:00Z,84,0,-4.9,-6.0
2016-08-16T00:00:00Z,84,30,-7.2,-2.8
2016-08-16T00:00:00Z,84,60,-7.7,1.2
2016-08-16T00:00:00Z,84,90,-6.0,4.8
2016-08-16T00:00:00Z,84,120,-2.8,7.2
2016-08-16T00:00:00Z,84,150,1.2,7.6
2016-08-16T00:00:00Z,87,-180,4.9,6.0
2016-08-16T00:00:00Z,87,-150,7.2,2.8
2016-08-16T00:00:00Z,87,-120,7.7,-1.2
2016-08-16T00:00:00Z,87,-90,6.0,-4.9
2016-08-16T00:00:00Z,87,-60,2.8,-7.2
2016-08-16T00:00:00Z,87,-30,-1.2,-7.7
2016-08-16T00:00:00Z,87,0,-4.9,-6.0
2016-08-16T00:00:00Z,87,30,-7.2,-2.8
2016-08-16T00:00:00Z,87,60,-7.7,1.2
2016-08-16T00:00:00Z,87,90,-6.0,4.9
2016-08-16T00:00:00Z,87,120,-2.8,7.2
2016-08-16T00:00:00Z,87,150,1.2,7.7
2016-08-16T00:00:00Z,90,-180,4.9,6.0
2016-08-16T00:00:00Z,90,-150,7.2,2.8
2016-08-16T00:00:00Z,90,-120,7.7,-1.2
2016-08-16T00:00:00Z,90,-90,6.0,-4.9
2016-08-16T00:00:00Z,90,-60,2.8,-7.2
2016-08-16T00:00:00Z,90,-30,-1.2,-7.7
2016-08-16T00:00:00Z,90,0,-4.9,-6.0
2016-08-16T00:00:00Z,90,30,-7.2,-2.8
2016-08-16T00:00:00Z,90,60,-7.7,1.2
2016-08-16T00:00:00Z,90,90,-6.0,4.9
2016-08-16T00:00:00Z,90,120,-2.8,7.2
2016-08-16T00:00:00Z,90,150,1.2,7.7
2016-08-19T00:00:00Z,78,-180,0.6,4.6
2016-08-19T00:00:00Z,78,-150,2.8,3.7
2016-08-19T00:00:00Z,78,-120,4.3,1.8
2016-08-19T00:00:00Z,78,-90,4.7,-0.5
2016-08-19T00:00:00Z,78,-60,3.8,-2.8
2016-08-19T00:00:00Z,78,-30,1.9,-4.3
2016-08-19T00:00:00Z,78,0,-0.6,-4.6
2016-08-19T00:00:00Z,78,30,-2.8,-3.7
2016-08-19T00:00:00Z,78,60,-4.3,-1.8
2016-08-19T00:00:00Z,78,90,-4.7,0.5
2016-08-19T00:00:00Z,78,120,-3.8,2.8
2016-08-19T00:00:00Z,78,150,-1.9,4.3
2016-08-19T00:00:00Z,81,-180,0.6,4.6
2016-08-19T00:00:00Z,81,-150,2.8,3.7
2016-08-19T00:00:00Z,81,-120,4.3,1.8
2016-08-19T00:00:00Z,81,-90,4.7,-0.5
2016-08-19T00:00:00Z,81,-60,3.8,-2.8
2016-08-19T00:00:00Z,81,-30,1.9,-4.3
2016-08-19T00:00:00Z,81,0,-0.6,-4.6
2016-08-19T00:00:00Z,81,30,-2.8,-3.7
2016-08-19T00:00:00Z,81,60,-4.3,-1.8
2016-08-19T00:00:00Z,81,90,-4.7,0.5
2016-08-19T00:00:00Z,81,120,-3.8,2.8
2016-08-19T00:00:00Z,81,150,-1.9,4.3
2016-08-19T00:00:00Z,84,-180,0.6,4.7
2016-08-19T00:00:00Z,84,-150,2.8,3.8
2016-08-19T00:00:00Z,84,-120,4.3,1.9
2016-08-19T00:00:00Z,84,-90,4.7,-0.6
2016-08-19T00:00:00Z,84,-60,3.8,-2.8
2016-08-19T00:00:00Z,84,-30,1.9,-4.3
2016-08-19T00:00:00Z,84,0,-0.6,-4.7
2016-08-19T00:00:00Z,84,30,-2.8,-3.8
2016-08-19T00:00:00Z,84,60,-4.3,-1.9
2016-08-19T00:00:00Z,84,90,-4.7,0.6
2016-08-19T00:00:00Z,84,120,-3.8,2.8
2016-08-19T00:00:00Z,84,150,-1.9,4.3
2016-08-19T00:00:00Z,87,-180,0.6,4.7
2016-08-19T00:00:00Z,87,-150,2.8,3.8
2016-08-19T00:00:00Z,87,-120,4.3,1.9
2016-08-19T00:00:00Z,87,-90,4.7,-0.6
2016-08-19T00:00:00Z,87,-60,3.8,-2.8
2016-08-19T00:00:00Z,87,-30,1.9,-4.3
2016-08-19T00:00:00Z,87,0,-0.6,-4.7
2016-08-19T00:00:00Z,87,30,-2.8,-3.8
2016-08-19T00:00:00Z,87,60,-4.3,-1.9
2016-08-19T00:00:00Z,87,90,-4.7,0.6
2016-08-19T00:00:00Z,87,120,-3.8,2.8
2016-08-19T00:00:00Z,87,150,-1.9,4.3
2016-08-19T00:00:00Z,90,-180,0.6,4.7
2016-08-19T00:00:00Z,90,-150,2.8,3.8
2016-08-19T00:00:00Z,90,-120,4.3,1.9
2016-08-19T00:00:00Z,90,-90,4.7,-0.6
2016-08-19T00:00:00Z,90,-60,3.8,-2.8
2016-08-19T00:00:00Z,90,-30,1.9,-4.3
2016-08-19T00:00:00Z,90,0,-0.6,-4.7
2016-08-19T00:00:00Z,90,30,-2.8,-3.8
2016-08-19T00:00:00Z,90,60,-4.3,-1.9
2016-08-19T00:00:00Z,90,90,-4.7,0.6
2016-08-19T00:00:00Z,90,120,-3.8,2.8
2016-08-19T00:00:00Z,90,150,-1.9,4.3
2016-08-22T00:00:00Z,78,-180,-0.9,5.5
2016-08-22T00:00:00Z,78,-150,2.1,5.2
2016-08-22T00:00:00Z,78,-120,4.4,3.5
2016-08-22T00:00:00Z,78,-90,5.6,0.8
2016-08-22T00:00:00Z,78,-60,5.3,-2.0
2016-08-22T00:00:00Z,78,-30,3.6,-4.3
2016-08-22T00:00:00Z,78,0,0.9,-5.5
2016-08-22T00:00:00Z,78,30,-2.1,-5.2
2016-08-22T00:00:00Z,78,60,-4.4,-3.5
2016-08-22T00:00:00Z,78,90,-5.6,-0.8
2016-08-22T00:00:00Z,78,120,-5.3,2.0
2016-08-22T00:00:00Z,78,150,-3.6,4.3
2016-08-22T00:00:00Z,81,-180,-0.9,5.5
2016-08-22T00:00:00Z,81,-150,2.1,5.2
2016-08-22T00:00:00Z,81,-120,4.4,3.5
2016-08-22T00:00:00Z,81,-90,5.6,0.9
2016-08-22T00:00:00Z,81,-60,5.3,-2.0
2016-08-22T00:00:00Z,81,-30,3.6,-4.4
2016-08-22T00:00:00Z,81,0,0.9,-5.5
2016-08-22T00:00:00Z,81,30,-2.1,-5.2
2016-08-22T00:00:00Z,81,60,-4.4,-3.5
2016-08-22T00:00:00Z,81,90,-5.6,-0.9
2016-08-22T00:00:00Z,81,120,-5.3,2.0
2016-08-22T00:00:00Z,81,150,-3.6,4.4
2016-08-22T00:00:00Z,84,-180,-0.9,5.6
2016-08-22T00:00:00Z,84,-150,2.1,5.3
2016-08-22T00:00:00Z,84,-120,4.4,3.5
2016-08-22T00:00:00Z,84,-90,5.6,0.9
2016-08-22T00:00:00Z,84,-60,5.3,-2.0
2016-08-22T00:00:00Z,84,-30,3.6,-4.4
2016-08-22T00:00:00Z,84,0,0.9,-5.6
2016-08-22T00:00:00Z,84,30,-2.1,-5.3
2016-08-22T00:00:00Z,84,60,-4.4,-3.5
2016-08-22T00:00:00Z,84,90,-5.6,-0.9
2016-08-22T00:00:00Z,84,120,-5.3,2.0
2016-08-22T00:00:00Z,84,150,-3.6,4.4
2016-08-22T00:00:00Z,87,-180,-0.9,5.6
2016-08-22T00:00:00Z,87,-150,2.1,5.3
2016-08-22T00:00:00Z,87,-120,4.4,3.5
2016-08-22T00:00:00Z,87,-90,5.6,0.9
2016-08-22T00:00:00Z,87,-60,5.3,-2.1
2016-08-22T00:00:00Z,87,-30,3.6,-4.4
2016-08-22T00:00:00Z,87,0,0.9,-5.6
2016-08-22T00:00:00Z,87,30,-2.1,-5.3
2016-08-22T00:00:00Z,87,60,-4.4,-3.5
2016-08-22T00:00:00Z,87,90,-5.6,-0.9
2016-08-22T00:00:00Z,87,120,-5.3,2.1
2016-08-22T00:00:00Z,87,150,-3.6,4.4
2016-08-22T00:00:00Z,90,-180,-0.9,5.6
2016-08-22T00:00:00Z,90,-150,2.1,5.3
2016-08-22T00:00:00Z,90,-120,4.4,3.6
2016-08-22T00:00:00Z,90,-90,5.6,0.9
2016-08-22T00:00:00Z,90,-60,5.3,-2.1
2016-08-22T00:00:00Z,90,-30,3.6,-4.4
2016-08-22T00:00:00Z,90,0,0.9,-5.6
2016-08-22T00:00:00Z,90,30,-2.1,-5.3
2016-08-22T00:00:00Z,90,60,-4.4,-3.6
2016-08-22T00:00:00Z,90,90,-5.6,-0.9
2016-08-22T00:00:00Z,90,120,-5.3,2.1
2016-08-22T00:00:00Z,90,150,-3.6,4.4
2016-08-25T00:00:00Z,78,-180,1.5,8.1
2016-08-25T00:00:00Z,78,-150,5.4,6.3
2016-08-25T00:00:00Z,78,-120,7.9,2.8
2016-08-25T00:00:00Z,78,-90,8.3,-1.4
2016-08-25T00:00:00Z,78,-60,6.4,-5.3
2016-08-25T00:00:00Z,78,-30,2.8,-7.7
2016-08-25T00:00:00Z,78,0,-1.5,-8.1
2016-08-25T00:00:00Z,78,30,-5.4,-6.3
2016-08-25T00:00:00Z,78,60,-7.9,-2.8
2016-08-25T00:00:00Z,78,90,-8.3,1.4
2016-08-25T00:00:00Z,78,120,-6.4,5.3
2016-08-25T00:00:00Z,78,150,-2.8,7.7
2016-08-25T00:00:00Z,81,-180,1.5,8.2
2016-08-25T00:00:00Z,81,-150,5.4,6.3
2016-08-25T00:00:00Z,81,-120,7.9,2.8
2016-08-25T00:00:00Z,81,-90,8.3,-1.5
2016-08-25T00:00:00Z,81,-60,6.4,-5.3
2016-08-25T00:00:00Z,81,-30,2.8,-7.8
2016-08-25T00:00:00Z,81,0,-1.5,-8.2
2016-08-25T00:00:00Z,81,30,-5.4,-6.3
2016-08-25T00:00:00Z,81,60,-7.9,-2.8
2016-08-25T00:00:00Z,81,90,-8.3,1.5
2016-08-25T00:00:00Z,81,120,-6.4,5.3
2016-08-25T00:00:00Z,81,150,-2.8,7.8
2016-08-25T00:00:00Z,84,-180,1.5,8.2
2016-08-25T00:00:00Z,84,-150,5.4,6.4
2016-08-25T00:00:00Z,84,-120,7.9,2.8
2016-08-25T00:00:00Z,84,-90,8.3,-1.5
2016-08-25T00:00:00Z,84,-60,6.4,-5.4
2016-08-25T00:00:00Z,84,-30,2.8,-7.8
2016-08-25T00:00:00Z,84,0,-1.5,-8.2
2016-08-25T00:00:00Z,84,30,-5.4,-6.4
2016-08-25T00:00:00Z,84,60,-7.9,-2.8
2016-08-25T00:00:00Z,84,90,-8.3,1.5
2016-08-25T00:00:00Z,84,120,-6.4,5.4
2016-08-25T00:00:00Z,84,150,-2.8,7.8
2016-08-25T00:00:00Z,87,-180,1.5,8.2
2016-08-25T00:00:00Z,87,-150,5.4,6.4
2016-08-25T00:00:00Z,87,-120,7.9,2.8
2016-08-25T00:00:00Z,87,-90,8.3,-1.5
2016-08-25T00:00:00Z,87,-60,6.4,-5.4
2016-08-25T00:00:00Z,87,-30,2.8,-7.9
2016-08-25T00:00:00Z,87,0,-1.5,-8.2
2016-08-25T00:00:00Z,87,30,-5.4,-6.4
2016-08-25T00:00:00Z,87,60,-7.9,-2.8
2016-08-25T00:00:00Z,87,90,-8.3,1.5
2016-08-25T00:00:00Z,87,120,-6.4,5.4
2016-08-25T00:00:00Z,87,150,-2.8,7.9
2016-08-25T00:00:00Z,90,-180,1.5,8.3
2016-08-25T00:00:00Z,90,-150,5.4,6.4
2016-08-25T00:00:00Z,90,-120,7.9,2.8
2016-08-25T00:00:00Z,90,-90,8.3,-1.5
2016-08-25T00:00:00Z,90,-60,6.4,-5.4
2016-08-25T00:00:00Z,90,-30,2.8,-7.9
2016-08-25T00:00:00Z,90,0,-1.5,-8.3
2016-08-25T00:00:00Z,90,30,-5.4,-6.4
2016-08-25T00:00:00Z,90,60,-7.9,-2.8
2016-08-25T00:00:00Z,90,90,-8.3,1.5
2016-08-25T00:00:00Z,90,120,-6.4,5.4
2016-08-25T00:00:00Z,90,150,-2.8,7.9
2016-08-28T00:00:00Z,78,-180,4.3,4.8
2016-08-28T00:00:00Z,78,-150,6.2,2.0
2016-08-28T00:00:00Z,78,-120,6.4,-1.3
2016-08-28T00:00:00Z,78,-90,4.9,-4.2
2016-08-28T00:00:00Z,78,-60,2.0,-6.1
2016-08-28T00:00:00Z,78,-30,-1.3,-6.3
2016-08-28T00:00:00Z,78,0,-4.3,-4.8
2016-08-28T00:00:00Z,78,30,-6.2,-2.0
2016-08-28T00:00:00Z,78,60,-6.4,1.3
2016-08-28T00:00:00Z,78,90,-4.9,4.2
2016-08-28T00:00:00Z,78,120,-2.0,6.1
2016-08-28T00:00:00Z,78,150,1.3,6.3
2016-08-28T00:00:00Z,81,-180,4.3,4.8
2016-08-28T00:00:00Z,81,-150,6.2,2.0
2016-08-28T00:00:00Z,81,-120,6.4,-1.3
2016-08-28T00:00:00Z,81,-90,4.9,-4.3
2016-08-28T00:00:00Z,81,-60,2.0,-6.1
2016-08-28T00:00:00Z,81,-30,-1.3,-6.3
2016-08-28T00:00:00Z,81,0,-4.3,-4.8
2016-08-28T00:00:00Z,81,30,-6.2,-2.0
2016-08-28T00:00:00Z,81,60,-6.4,1.3
2016-08-28T00:00:00Z,81,90,-4.9,4.3
2016-08-28T00:00:00Z,81,120,-2.0,6.1
2016-08-28T00:00:00Z,81,150,1.3,6.3
2016-08-28T00:00:00Z,84,-180,4.3,4.8
2016-08-28T00:00:00Z,84,-150,6.2,2.0
2016-08-28T00:00:00Z,84,-120,6.4,-1.3
2016-08-28T00:00:00Z,84,-90,4.9,-4.3
2016-08-28T00:00:00Z,84,-60,2.0,-6.2
2016-08-28T00:00:00Z,84,-30,-1.3,-6.4
2016-08-28T00:00:00Z,84,0,-4.3,-4.8
2016-08-28T00:00:00Z,84,30,-6.2,-2.0
2016-08-28T00:00:00Z,84,60,-6.4,1.3
2016-08-28T00:00:00Z,84,90,-4.9,4.3
2016-08-28T00:00:00Z,84,120,-2.0,6.2
2016-08-28T00:00:00Z,84,150,1.3,6.4
2016-08-28T00:00:00Z,87,-180,4.3,4.9
2016-08-28T00:00:00Z,87,-150,6.2,2.0
2016-08-28T00:00:00Z,87,-120,6.4,-1.3
2016-08-28T00:00:00Z,87,-90,4.9,-4.3
2016-08-28T00:00:00Z,87,-60,2.0,-6.2
2016-08-28T00:00:00Z,87,-30,-1.3,-6.4
2016-08-28T00:00:00Z,87,0,-4.3,-4.9
2016-08-28T00:00:00Z,87,30,-6.2,-2.0
2016-08-28T00:00:00Z,87,60,-6.4,1.3
2016-08-28T00:00:00Z,87,90,-4.9,4.3
2016-08-28T00:00:00Z,87,120,-2.0,6.2
2016-08-28T00:00:00Z,87,150,1.3,6.4
2016-08-28T00:00:00Z,90,-180,4.3,4.9
2016-08-28T00:00:00Z,90,-150,6.2,2.0
2016-08-28T00:00:00Z,90,-120,6.4,-1.3
2016-08-28T00:00:00Z,90,-90,4.9,-4.3
2016-08-28T00:00:00Z,90,-60,2.0,-6.2
2016-08-28T00:00:00Z,90,-30,-1.3,-6.4
2016-08-28T00:00:00Z,90,0,-4.3,-4.9
2016-08-28T00:00:00Z,90,30,-6.2,-2.0
2016-08-28T00:00:00Z,90,60,-6.4,1.3
2016-08-28T00:00:00Z,90,90,-4.9,4.3
2016-08-28T00:00:00Z,90,120,-2.0,6.2
2016-08-28T00:00:00Z,90,150,1.3,6.4
2016-08-31T00:00:00Z,78,-180,3.4,2.8
2016-08-31T00:00:00Z,78,-150,4.4,0.8
2016-08-31T00:00:00Z,78,-120,4.2,-1.5
2016-08-31T00:00:00Z,78,-90,2.9,-3.3
2016-08-31T00:00:00Z,78,-60,0.8,-4.3
2016-08-31T00:00:00Z,78,-30,-1.5,-4.1
2016-08-31T00:00:00Z,78,0,-3.4,-2.8
2016-08-31T00:00:00Z,78,30,-4.4,-0.8
2016-08-31T00:00:00Z,78,60,-4.2,1.5
2016-08-31T00:00:00Z,78,90,-2.9,3.3
2016-08-31T00:00:00Z,78,120,-0.8,4.3
2016-08-31T00:00:00Z,78,150,1.5,4.1
2016-08-31T00:00:00Z,81,-180,3.4,2.8
2016-08-31T00:00:00Z,81,-150,4.4,0.8
2016-08-31T00:00:00Z,81,-120,4.2,-1.5
2016-08-31T00:00:00Z,81,-90,2.9,-3.3
2016-08-31T00:00:00Z,81,-60,0.8,-4.3
2016-08-31T00:00:00Z,81,-30,-1.5,-4.1
2016-08-31T00:00:00Z,81,0,-3.4,-2.8
2016-08-31T00:00:00Z,81,30,-4.4,-0.8
2016-08-31T00:00:00Z,81,60,-4.2,1.5
2016-08-31T00:00:00Z,81,90,-2.9,3.3
2016-08-31T00:00:00Z,81,120,-0.8,4.3
2016-08-31T00:00:00Z,81,150,1.5,4.1
2016-08-31T00:00:00Z,84,-180,3.4,2.9
2016-08-31T00:00:00Z,84,-150,4.4,0.8
2016-08-31T00:00:00Z,84,-120,4.2,-1.5
2016-08-31T00:00:00Z,84,-90,2.9,-3.4
2016-08-31T00:00:00Z,84,-60,0.8,-4.3
2016-08-31T00:00:00Z,84,-30,-1.5,-4.2
2016-08-31T00:00:00Z,84,0,-3.4,-2.9
2016-08-31T00:00:00Z,84,30,-4.4,-0.8
2016-08-31T00:00:00Z,84,60,-4.2,1.5
2016-08-31T00:00:00Z,84,90,-2.9,3.4
2016-08-31T00:00:00Z,84,120,-0.8,4.3
2016-08-31T00:00:00Z,84,150,1.5,4.2
2016-08-31T00:00:00Z,87,-180,3.4,2.9
2016-08-31T00:00:00Z,87,-150,4.4,0.8
2016-08-31T00:00:00Z,87,-120,4.2,-1.5
2016-08-31T00:00:00Z,87,-90,2.9,-3.4
2016-08-31T00:00:00Z,87,-60,0.8,-4.4
2016-08-31T00:00:00Z,87,-30,-1.5,-4.2
2016-08-31T00:00:00Z,87,0,-3.4,-2.9
2016-08-31T00:00:00Z,87,30,-4.4,-0.8
2016-08-31T00:00:00Z,87,60,-4.2,1.5
2016-08-31T00:00:00Z,87,90,-2.9,3.4
2016-08-31T00:00:00Z,87,120,-0.8,4.4
2016-08-31T00:00:00Z,87,150,1.5,4.2
2016-08-31T00:00:00Z,90,-180,3.4,2.9
2016-08-31T00:00:00Z,90,-150,4.4,0.8
2016-08-31T00:00:00Z,90,-120,4.2,-1.5
2016-08-31T00:00:00Z,90,-90,2.9,-3.4
2016-08-31T00:00:00Z,90,-60,0.8,-4.4
2016-08-31T00:00:00Z,90,-30,-1.5,-4.2
2016-08-31T00:00:00Z,90,0,-3.4,-2.9
2016-08-31T00:00:00Z,90,30,-4.4,-0.8
2016-08-31T00:00:00Z,90,60,-4.2,1.5
2016-08-31T00:00:00Z,90,90,-2.9,3.4
2016-08-31T00:00:00Z,90,120,-0.8,4.4
2016-08-31T00:00:00Z,90,150,1.5,4.2
2016-09-03T00:00:00Z,78,-180,3.0,6.2
2016-09-03T00:00:00Z,78,-150,5.7,3.9
2016-09-03T00:00:00Z,78,-120,7.0,0.6
2016-09-03T00:00:00Z,78,-90,6.3,-2.9
2016-09-03T00:00:00Z,78,-60,4.0,-5.6
2016-09-03T00:00:00Z,78,-30,0.6,-6.8
2016-09-03T00:00:00Z,78,0,-3.0,-6.2
2016-09-03T00:00:00Z,78,30,-5.7,-3.9
2016-09-03T00:00:00Z,78,60,-7.0,-0.6
2016-09-03T00:00:00Z,78,90,-6.3,2.9
2016-09-03T00:00:00Z,78,120,-4.0,5.6
2016-09-03T00:00:00Z,78,150,-0.6,6.8
2016-09-03T00:00:00Z,81,-180,3.0,6.3
2016-09-03T00:00:00Z,81,-150,5.7,4.0
2016-09-03T00:00:00Z,81,-120,7.0,0.6
2016-09-03T00:00:00Z,81,-90,6.3,-2.9
2016-09-03T00:00:00Z,81,-60,4.0,-5.7
2016-09-03T00:00:00Z,81,-30,0.6,-6.9
2016-09-03T00:00:00Z,81,0,-3.0,-6.3
2016-09-03T00:00:00Z,81,30,-5.7,-4.0
2016-09-03T00:00:00Z,81,60,-7.0,-0.6
2016-09-03T00:00:00Z,81,90,-6.3,2.9
2016-09-03T00:00:00Z,81,120,-4.0,5.7
2016-09-03T00:00:00Z,81,150,-0.6,6.9
2016-09-03T00:00:00Z,84,-180,3.0,6.3
2016-09-03T00:00:00Z,84,-150,5.7,4.0
2016-09-03T00:00:00Z,84,-120,7.0,0.6
2016-09-03T00:00:00Z,84,-90,6.3,-2.9
2016-09-03T00:00:00Z,84,-60,4.0,-5.7
2016-09-03T00:00:00Z,84,-30,0.6,-6.9
2016-09-03T00:00:00Z,84,0,-3.0,-6.3
2016-09-03T00:00:00Z,84,30,-5.7,-4.0
2016-09-03T00:00:00Z,84,60,-7.0,-0.6
2016-09-03T00:00:00Z,84,90,-6.3,2.9
2016-09-03T00:00:00Z,84,120,-4.0,5.7
2016-09-03T00:00:00Z,84,150,-0.6,6.9
2016-09-03T00:00:00Z,87,-180,3.0,6.3
2016-09-03T00:00:00Z,87,-150,5.7,4.0
2016-09-03T00:00:00Z,87,-120,7.0,0.6
2016-09-03T00:00:00Z,87,-90,6.3,-2.9
2016-09-03T00:00:00Z,87,-60,4.0,-5.7
2016-09-03T00:00:00Z,87,-30,0.6,-7.0
2016-09-03T00:00:00Z,87,0,-3.0,-6.3
2016-09-03T00:00:00Z,87,30,-5.7,-4.0
2016-09-03T00:00:00Z,87,60,-7.0,-0.6
2016-09-03T00:00:00Z,87,90,-6.3,2.9
2016-09-03T00:00:00Z,87,120,-4.0,5.7
2016-09-03T00:00:00Z,87,150,-0.6,7.0
2016-09-03T00:00:00Z,90,-180,3.0,6.3
2016-09-03T00:00:00Z,90,-150,5.7,4.0
2016-09-03T00:00:00Z,90,-120,7.0,0.6
2016-09-03T00:00:00Z,90,-90,6.3,-3.0
2016-09-03T00:00:00Z,90,-60,4.0,-5.7
2016-09-03T00:00:00Z,90,-30,0.6,-7.0
2016-09-03T00:00:00Z,90,0,-3.0,-6.3
2016-09-03T00:00:00Z,90,30,-5.7,-4.0
2016-09-03T00:00:00Z,90,60,-7.0,-0.6
2016-09-03T00:00:00Z,90,90,-6.3,3.0
2016-09-03T00:00:00Z,90,120,-4.0,5.7
2016-09-03T00:00:00Z,90,150,-0.6,7.0
2016-09-06T00:00:00Z,78,-180,-0.6,8.0
2016-09-06T00:00:00Z,78,-150,3.6,7.2
2016-09-06T00:00:00Z,78,-120,6.8,4.5
2016-09-06T00:00:00Z,78,-90,8.2,0.6
2016-09-06T00:00:00Z,78,-60,7.4,-3.5
2016-09-06T00:00:00Z,78,-30,4.6,-6.7
2016-09-06T00:00:00Z,78,0,0.6,-8.0
2016-09-06T00:00:00Z,78,30,-3.6,-7.2
2016-09-06T00:00:00Z,78,60,-6.8,-4.5
2016-09-06T00:00:00Z,78,90,-8.2,-0.6
2016-09-06T00:00:00Z,78,120,-7.4,3.5
2016-09-06T00:00:00Z,78,150,-4.6,6.7
2016-09-06T00:00:00Z,81,-180,-0.6,8.1
2016-09-06T00:00:00Z,81,-150,3.6,7.3
2016-09-06T00:00:00Z,81,-120,6.8,4.6
2016-09-06T00:00:00Z,81,-90,8.2,0.6
2016-09-06T00:00:00Z,81,-60,7.4,-3.5
2016-09-06T00:00:00Z,81,-30,4.6,-6.7
2016-09-06T00:00:00Z,81,0,0.6,-8.1
2016-09-06T00:00:00Z,81,30,-3.6,-7.3
2016-09-06T00:00:00Z,81,60,-6.8,-4.6
2016-09-06T00:00:00Z,81,90,-8.2,-0.6
2016-09-06T00:00:00Z,81,120,-7.4,3.5
2016-09-06T00:00:00Z,81,150,-4.6,6.7
2016-09-06T00:00:00Z,84,-180,-0.6,8.2
2016-09-06T00:00:00Z,84,-150,3.6,7.4
2016-09-06T00:00:00Z,84,-120,6.8,4.6
2016-09-06T00:00:00Z,84,-90,8.2,0.6
2016-09-06T00:00:00Z,84,-60,7.4,-3.6
2016-09-06T00:00:00Z,84,-30,4.6,-6.8
2016-09-06T00:00:00Z,84,0,0.6,-8.2
2016-09-06T00:00:00Z,84,30,-3.6,-7.4
2016-09-06T00:00:00Z,84,60,-6.8,-4.6
2016-09-06T00:00:00Z,84,90,-8.2,-0.6
2016-09-06T00:00:00Z,84,120,-7.4,3.6
2016-09-06T00:00:00Z,84,150,-4.6,6.8
2016-09-06T00:00:00Z,87,-180,-0.6,8.2
2016-09-06T00:00:00Z,87,-150,3.6,7.4
2016-09-06T00:00:00Z,87,-120,6.8,4.6
2016-09-06T00:00:00Z,87,-90,8.2,0.6
2016-09-06T00:00:00Z,87,-60,7.4,-3.6
2016-09-06T00:00:00Z,87,-30,4.6,-6.8
2016-09-06T00:00:00Z,87,0,0.6,-8.2
2016-09-06T00:00:00Z,87,30,-3.6,-7.4
2016-09-06T00:00:00Z,87,60,-6.8,-4.6
2016-09-06T00:00:00Z,87,90,-8.2,-0.6
2016-09-06T00:00:00Z,87,120,-7.4,3.6
2016-09-06T00:00:00Z,87,150,-4.6,6.8
2016-09-06T00:00:00Z,90,-180,-0.6,8.2
2016-09-06T00:00:00Z,90,-150,3.6,7.4
2016-09-06T00:00:00Z,90,-120,6.8,4.6
2016-09-06T00:00:00Z,90,-90,8.2,0.6
2016-09-06T00:00:00Z,90,-60,7.4,-3.6
2016-09-06T00:00:00Z,90,-30,4.6,-6.8
2016-09-06T00:00:00Z,90,0,0.6,-8.2
2016-09-06T00:00:00Z,90,30,-3.6,-7.4
2016-09-06T00:00:00Z,90,60,-6.8,-4.6
2016-09-06T00:00:00Z,90,90,-8.2,-0.6
2016-09-06T00:00:00Z,90,120,-7.4,3.6
2016-09-06T00:00:00Z,90,150,-4.6,6.8
