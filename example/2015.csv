time,lat,lon,east,north
2015-08-16T00:00:00Z,78,-180,-1.1,7.2
2015-08-16T00:00:00Z,78,-150,2.7,6.8
2015-08-16T00:00:00Z,78,-120,5.8,4.6
2015-08-16T00:00:00Z,78,-90,7.3,1.1
2015-08-16T00:00:00Z,78,-60,6.9,-2.6
2015-08-16T00:00:00Z,78,-30,4.7,-5.7
2015-08-16T00:00:00Z,78,0,1.1,-7.2
2015-08-16T00:00:00Z,78,30,-2.7,-6.8
2015-08-16T00:00:00Z,78,60,-5.8,-4.6
2015-08-16T00:00:00Z,78,90,-7.3,-1.1
2015-08-16T00:00:00Z,78,120,-6.9,2.6
2015-08-16T00:00:00Z,78,150,-4.7,5.7
2015-08-16T00:00:00Z,81,-180,-1.1,7.3
2015-08-16T00:00:00Z,81,-150,2.7,6.8
2015-08-16T00:00:00Z,81,-120,5.8,4.6
2015-08-16T00:00:00Z,81,-90,7.3,1.1
2015-08-16T00:00:00Z,81,-60,6.9,-2.7
2015-08-16T00:00:00Z,81,-30,4.7,-5.7
2015-08-16T00:00:00Z,81,0,1.1,-7.3
2015-08-16T00:00:00Z,81,30,-2.7,-6.8
2015-08-16T00:00:00Z,81,60,-5.8,-4.6
2015-08-16T00:00:00Z,81,90,-7.3,-1.1
2015-08-16T00:00:00Z,81,120,-6.9,2.7
2015-08-16T00:00:00Z,81,150,-4.7,5.7
2015-08-16T00:00:00Z,84,-180,-1.1,7.3
2015-08-16T00:00:00Z,84,-150,2.7,6.9
2015-08-16T00:00:00Z,84,-120,5.8,4.6
2015-08-16T00:00:00Z,84,-90,7.3,1.1
2015-08-16T00:00:00Z,84,-60,6.9,-2.7
2015-08-16T00:00:00Z,84,-30,4.7,-5.8
2015-08-16T00:00:00Z,84,0,1.1,-7.3
2015-08-16T00:00:00Z,84,30,-2.7,-6.9
2015-08-16T00:00:00Z,84,60,-5.8,-4.6
2015-08-16T00:00:00Z,84,90,-7.3,-1.1
2015-08-16T00:00:00Z,84,120,-6.9,2.7
2015-08-16T00:00:00Z,84,150,-4.7,5.8
2015-08-16T00:00:00Z,87,-180,-1.1,7.3
2015-08-16T00:00:00Z,87,-150,2.7,6.9
2015-08-16T00:00:00Z,87,-120,5.8,4.7
2015-08-16T00:00:00Z,87,-90,7.3,1.1
2015-08-16T00:00:00Z,87,-60,6.9,-2.7
2015-08-16T00:00:00Z,87,-30,4.7,-5.8
2015-08-16T00:00:00Z,87,0,1.1,-7.3
2015-08-16T00:00:00Z,87,30,-2.7,-6.9
2015-08-16T00:00:00Z,87,60,-5.8,-4.7
2015-08-16T00:00:00Z,87,90,-7.3,-1.1
2015-08-16T00:00:00Z,87,120,-6.9,2.7
2015-08-16T00:00:00Z,87,150,-4.7,5.8
2015-08-16T00:00:00Z,90,-180,-1.1,7.3
2015-08-16T00:00:00Z,90,-150,2.7,6.9
2015-08-16T00:00:00Z,90,-120,5.8,4.7
2015-08-16T00:00:00Z,90,-90,7.3,1.1
2015-08-16T00:00:00Z,90,-60,6.9,-2.7
2015-08-16T00:00:00Z,90,-30,4.7,-5.8
2015-08-16T00:00:00Z,90,0,1.1,-7.3
2015-08-16T00:00:00Z,90,30,-2.7,-6.9
2015-08-16T00:00:00Z,90,60,-5.8,-4.7
2015-08-16T00:00:00Z,90,90,-7.3,-1.1
2015-08-16T00:00:00Z,90,120,-6.9,2.7
2015-08-16T00:00:00Z,90,150,-4.7,5.8
2015-08-19T00:00:00Z,78,-180,-2.9,3.3
2015-08-19T00:00:00Z,78,-150,-0.8,4.2
2015-08-19T00:00:00Z,78,-120,1.4,4.1
2015-08-19T00:00:00Z,78,-90,3.3,2.8
2015-08-19T00:00:00Z,78,-60,4.3,0.8
2015-08-19T00:00:00Z,78,-30,4.2,-1.4
2015-08-19T00:00:00Z,78,0,2.9,-3.3
2015-08-19T00:00:00Z,78,30,0.8,-4.2
2015-08-19T00:00:00Z,78,60,-1.4,-4.1
2015-08-19T00:00:00Z,78,90,-3.3,-2.8
2015-08-19T00:00:00Z,78,120,-4.3,-0.8
2015-08-19T00:00:00Z,78,150,-4.2,1.4
2015-08-19T00:00:00Z,81,-180,-2.9,3.3
2015-08-19T00:00:00Z,81,-150,-0.8,4.3
2015-08-19T00:00:00Z,81,-120,1.4,4.1
2015-08-19T00:00:00Z,81,-90,3.3,2.9
2015-08-19T00:00:00Z,81,-60,4.3,0.8
2015-08-19T00:00:00Z,81,-30,4.2,-1.4
2015-08-19T00:00:00Z,81,0,2.9,-3.3
2015-08-19T00:00:00Z,81,30,0.8,-4.3
2015-08-19T00:00:00Z,81,60,-1.4,-4.1
2015-08-19T00:00:00Z,81,90,-3.3,-2.9
2015-08-19T00:00:00Z,81,120,-4.3,-0.8
2015-08-19T00:00:00Z,81,150,-4.2,1.4
2015-08-19T00:00:00Z,84,-180,-2.9,3.3
2015-08-19T00:00:00Z,84,-150,-0.8,4.3
2015-08-19T00:00:00Z,84,-120,1.4,4.1
2015-08-19T00:00:00Z,84,-90,3.3,2.9
2015-08-19T00:00:00Z,84,-60,4.3,0.8
2015-08-19T00:00:00Z,84,-30,4.2,-1.4
2015-08-19T00:00:00Z,84,0,2.9,-3.3
2015-08-19T00:00:00Z,84,30,0.8,-4.3
2015-08-19T00:00:00Z,84,60,-1.4,-4.1
2015-08-19T00:00:00Z,84,90,-3.3,-2.9
2015-08-19T00:00:00Z,84,120,-4.3,-0.8
2015-08-19T00:00:00Z,84,150,-4.2,1.4
2015-08-19T00:00:00Z,87,-180,-2.9,3.3
2015-08-19T00:00:00Z,87,-150,-0.8,4.3
2015-08-19T00:00:00Z,87,-120,1.4,4.2
2015-08-19T00:00:00Z,87,-90,3.3,2.9
2015-08-19T00:00:00Z,87,-60,4.3,0.8
2015-08-19T00:00:00Z,87,-30,4.2,-1.4
2015-08-19T00:00:00Z,87,0,2.9,-3.3
2015-08-19T00:00:00Z,87,30,0.8,-4.3
2015-08-19T00:00:00Z,87,60,-1.4,-4.2
2015-08-19T00:00:00Z,87,90,-3.3,-2.9
2015-08-19T00:00:00Z,87,120,-4.3,-0.8
2015-08-19T00:00:00Z,87,150,-4.2,1.4
2015-08-19T00:00:00Z,90,-180,-2.9,3.3
2015-08-19T00:00:00Z,90,-150,-0.8,4.3
2015-08-19T00:00:00Z,90,-120,1.4,4.2
2015-08-19T00:00:00Z,90,-90,3.3,2.9
2015-08-19T00:00:00Z,90,-60,4.3,0.8
2015-08-19T00:00:00Z,90,-30,4.2,-1.4
2015-08-19T00:00:00Z,90,0,2.9,-3.3
2015-08-19T00:00:00Z,90,30,0.8,-4.3
2015-08-19T00:00:00Z,90,60,-1.4,-4.2
2015-08-19T00:00:00Z,90,90,-3.3,-2.9
2015-08-19T00:00:00Z,90,120,-4.3,-0.8
2015-08-19T00:00:00Z,90,150,-4.2,1.4
2015-08-22T00:00:00Z,78,-180,-4.5,2.9
2015-08-22T00:00:00Z,78,-150,-2.4,4.7
2015-08-22T00:00:00Z,78,-120,0.3,5.2
2015-08-22T00:00:00Z,78,-90,3.0,4.4
2015-08-22T00:00:00Z,78,-60,4.8,2.3
2015-08-22T00:00:00Z,78,-30,5.3,-0.3
2015-08-22T00:00:00Z,78,0,4.5,-2.9
2015-08-22T00:00:00Z,78,30,2.4,-4.7
2015-08-22T00:00:00Z,78,60,-0.3,-5.2
2015-08-22T00:00:00Z,78,90,-3.0,-4.4
2015-08-22T00:00:00Z,78,120,-4.8,-2.3
2015-08-22T00:00:00Z,78,150,-5.3,0.3
2015-08-22T00:00:00Z,81,-180,-4.5,2.9
2015-08-22T00:00:00Z,81,-150,-2.4,4.7
2015-08-22T00:00:00Z,81,-120,0.3,5.3
2015-08-22T00:00:00Z,81,-90,3.0,4.4
2015-08-22T00:00:00Z,81,-60,4.8,2.4
2015-08-22T00:00:00Z,81,-30,5.3,-0.3
2015-08-22T00:00:00Z,81,0,4.5,-2.9
2015-08-22T00:00:00Z,81,30,2.4,-4.7
2015-08-22T00:00:00Z,81,60,-0.3,-5.3
2015-08-22T00:00:00Z,81,90,-3.0,-4.4
2015-08-22T00:00:00Z,81,120,-4.8,-2.4
2015-08-22T00:00:00Z,81,150,-5.3,0.3
2015-08-22T00:00:00Z,84,-180,-4.5,2.9
2015-08-22T00:00:00Z,84,-150,-2.4,4.8
2015-08-22T00:00:00Z,84,-120,0.3,5.3
2015-08-22T00:00:00Z,84,-90,3.0,4.4
2015-08-22T00:00:00Z,84,-60,4.8,2.4
2015-08-22T00:00:00Z,84,-30,5.3,-0.3
2015-08-22T00:00:00Z,84,0,4.5,-2.9
2015-08-22T00:00:00Z,84,30,2.4,-4.8
2015-08-22T00:00:00Z,84,60,-0.3,-5.3
2015-08-22T00:00:00Z,84,90,-3.0,-4.4
2015-08-22T00:00:00Z,84,120,-4.8,-2.4
2015-08-22T00:00:00Z,84,150,-5.3,0.3
2015-08-22T00:00:00Z,87,-180,-4.5,3.0
2015-08-22T00:00:00Z,87,-150,-2.4,4.8
2015-08-22T00:00:00Z,87,-120,0.3,5.3
2015-08-22T00:00:00Z,87,-90,3.0,4.5
2015-08-22T00:00:00Z,87,-60,4.8,2.4
2015-08-22T00:00:00Z,87,-30,5.3,-0.3
2015-08-22T00:00:00Z,87,0,4.5,-3.0
2015-08-22T00:00:00Z,87,30,2.4,-4.8
2015-08-22T00:00:00Z,87,60,-0.3,-5.3
2015-08-22T00:00:00Z,87,90,-3.0,-4.5
2015-08-22T00:00:00Z,87,120,-4.8,-2.4
2015-08-22T00:00:00Z,87,150,-5.3,0.3
2015-08-22T00:00:00Z,90,-180,-4.5,3.0
2015-08-22T00:00:00Z,90,-150,-2.4,4.8
2015-08-22T00:00:00Z,90,-120,0.3,5.3
2015-08-22T00:00:00Z,90,-90,3.0,4.5
2015-08-22T00:00:00Z,90,-60,4.8,2.4
2015-08-22T00:00:00Z,90,-30,5.3,-0.3
2015-08-22T00:00:00Z,90,0,4.5,-3.0
2015-08-22T00:00:00Z,90,30,2.4,-4.8
2015-08-22T00:00:00Z,90,60,-0.3,-5.3
2015-08-22T00:00:00Z,90,90,-3.0,-4.5
2015-08-22T00:00:00Z,90,120,-4.8,-2.4
2015-08-22T00:00:00Z,90,150,-5.3,0.3
2015-08-25T00:00:00Z,78,-180,-4.9,6.3
2015-08-25T00:00:00Z,78,-150,-1.1,7.8
2015-08-25T00:00:00Z,78,-120,3.1,7.3
2015-08-25T00:00:00Z,78,-90,6.4,4.8
2015-08-25T00:00:00Z,78,-60,8.0,1.0
2015-08-25T00:00:00Z,78,-30,7.4,-3.0
2015-08-25T00:00:00Z,78,0,4.9,-6.3
2015-08-25T00:00:00Z,78,30,1.1,-7.8
2015-08-25T00:00:00Z,78,60,-3.1,-7.3
2015-08-25T00:00:00Z,78,90,-6.4,-4.8
2015-08-25T00:00:00Z,78,120,-8.0,-1.0
2015-08-25T00:00:00Z,78,150,-7.4,3.0
2015-08-25T00:00:00Z,81,-180,-4.9,6.3
2015-08-25T00:00:00Z,81,-150,-1.1,7.9
2015-08-25T00:00:00Z,81,-120,3.1,7.4
2015-08-25T00:00:00Z,81,-90,6.4,4.8
2015-08-25T00:00:00Z,81,-60,8.0,1.0
2015-08-25T00:00:00Z,81,-30,7.4,-3.0
2015-08-25T00:00:00Z,81,0,4.9,-6.3
2015-08-25T00:00:00Z,81,30,1.1,-7.9
2015-08-25T00:00:00Z,81,60,-3.1,-7.4
2015-08-25T00:00:00Z,81,90,-6.4,-4.8
2015-08-25T00:00:00Z,81,120,-8.0,-1.0
2015-08-25T00:00:00Z,81,150,-7.4,3.0
2015-08-25T00:00:00Z,84,-180,-4.9,6.4
2015-08-25T00:00:00Z,84,-150,-1.1,7.9
2015-08-25T00:00:00Z,84,-120,3.1,7.4
2015-08-25T00:00:00Z,84,-90,6.4,4.9
2015-08-25T00:00:00Z,84,-60,8.0,1.0
2015-08-25T00:00:00Z,84,-30,7.4,-3.1
2015-08-25T00:00:00Z,84,0,4.9,-6.4
2015-08-25T00:00:00Z,84,30,1.1,-7.9
2015-08-25T00:00:00Z,84,60,-3.1,-7.4
2015-08-25T00:00:00Z,84,90,-6.4,-4.9
2015-08-25T00:00:00Z,84,120,-8.0,-1.0
2015-08-25T00:00:00Z,84,150,-7.4,3.1
2015-08-25T00:00:00Z,87,-180,-4.9,6.4
2015-08-25T00:00:00Z,87,-150,-1.1,8.0
2015-08-25T00:00:00Z,87,-120,3.1,7.4
2015-08-25T00:00:00Z,87,-90,6.4,4.9
2015-08-25T00:00:00Z,87,-60,8.0,1.1
2015-08-25T00:00:00Z,87,-30,7.4,-3.1
2015-08-25T00:00:00Z,87,0,4.9,-6.4
2015-08-25T00:00:00Z,87,30,1.1,-8.0
2015-08-25T00:00:00Z,87,60,-3.1,-7.4
2015-08-25T00:00:00Z,87,90,-6.4,-4.9
2015-08-25T00:00:00Z,87,120,-8.0,-1.1
2015-08-25T00:00:00Z,87,150,-7.4,3.1
2015-08-25T00:00:00Z,90,-180,-4.9,6.4
2015-08-25T00:00:00Z,90,-150,-1.1,8.0
2015-08-25T00:00:00Z,90,-120,3.1,7.4
2015-08-25T00:00:00Z,90,-90,6.4,4.9
2015-08-25T00:00:00Z,90,-60,8.0,1.1
2015-08-25T00:00:00Z,90,-30,7.4,-3.1
2015-08-25T00:00:00Z,90,0,4.9,-6.4
2015-08-25T00:00:00Z,90,30,1.1,-8.0
2015-08-25T00:00:00Z,90,60,-3.1,-7.4
2015-08-25T00:00:00Z,90,90,-6.4,-4.9
2015-08-25T00:00:00Z,90,120,-8.0,-1.1
2015-08-25T00:00:00Z,90,150,-7.4,3.1
2015-08-28T00:00:00Z,78,-180,-0.6,6.0
2015-08-28T00:00:00Z,78,-150,2.5,5.5
2015-08-28T00:00:00Z,78,-120,5.0,3.6
2015-08-28T00:00:00Z,78,-90,6.2,0.6
2015-08-28T00:00:00Z,78,-60,5.7,-2.5
2015-08-28T00:00:00Z,78,-30,3.6,-4.9
2015-08-28T00:00:00Z,78,0,0.6,-6.0
2015-08-28T00:00:00Z,78,30,-2.5,-5.5
2015-08-28T00:00:00Z,78,60,-5.0,-3.6
2015-08-28T00:00:00Z,78,90,-6.2,-0.6
2015-08-28T00:00:00Z,78,120,-5.7,2.5
2015-08-28T00:00:00Z,78,150,-3.6,4.9
2015-08-28T00:00:00Z,81,-180,-0.6,6.1
2015-08-28T00:00:00Z,81,-150,2.5,5.6
2015-08-28T00:00:00Z,81,-120,5.0,3.6
2015-08-28T00:00:00Z,81,-90,6.2,0.6
2015-08-28T00:00:00Z,81,-60,5.7,-2.5
2015-08-28T00:00:00Z,81,-30,3.6,-5.0
2015-08-28T00:00:00Z,81,0,0.6,-6.1
2015-08-28T00:00:00Z,81,30,-2.5,-5.6
2015-08-28T00:00:00Z,81,60,-5.0,-3.6
2015-08-28T00:00:00Z,81,90,-6.2,-0.6
2015-08-28T00:00:00Z,81,120,-5.7,2.5
2015-08-28T00:00:00Z,81,150,-3.6,5.0
2015-08-28T00:00:00Z,84,-180,-0.6,6.1
2015-08-28T00:00:00Z,84,-150,2.5,5.6
2015-08-28T00:00:00Z,84,-120,5.0,3.6
2015-08-28T00:00:00Z,84,-90,6.2,0.6
2015-08-28T00:00:00Z,84,-60,5.7,-2.5
2015-08-28T00:00:00Z,84,-30,3.6,-5.0
2015-08-28T00:00:00Z,84,0,0.6,-6.1
2015-08-28T00:00:00Z,84,30,-2.5,-5.6
2015-08-28T00:00:00Z,84,60,-5.0,-3.6
2015-08-28T00:00:00Z,84,90,-6.2,-0.6
2015-08-28T00:00:00Z,84,120,-5.7,2.5
2015-08-28T00:00:00Z,84,150,-3.6,5.0
2015-08-28T00:00:00Z,87,-180,-0.6,6.2
2015-08-28T00:00:00Z,87,-150,2.5,5.7
2015-08-28T00:00:00Z,87,-120,5.0,3.6
2015-08-28T00:00:00Z,87,-90,6.2,0.6
2015-08-28T00:00:00Z,87,-60,5.7,-2.5
2015-08-28T00:00:00Z,87,-30,3.6,-5.0
2015-08-28T00:00:00Z,87,0,0.6,-6.2
2015-08-28T00:00:00Z,87,30,-2.5,-5.7
2015-08-28T00:00:00Z,87,60,-5.0,-3.6
2015-08-28T00:00:00Z,87,90,-6.2,-0.6
2015-08-28T00:00:00Z,87,120,-5.7,2.5
2015-08-28T00:00:00Z,87,150,-3.6,5.0
2015-08-28T00:00:00Z,90,-180,-0.6,6.2
2015-08-28T00:00:00Z,90,-150,2.5,5.7
2015-08-28T00:00:00Z,90,-120,5.0,3.6
2015-08-28T00:00:00Z,90,-90,6.2,0.6
2015-08-28T00:00:00Z,90,-60,5.7,-2.5
2015-08-28T00:00:00Z,90,-30,3.6,-5.0
2015-08-28T00:00:00Z,90,0,0.6,-6.2
2015-08-28T00:00:00Z,90,30,-2.5,-5.7
2015-08-28T00:00:00Z,90,60,-5.0,-3.6
2015-08-28T00:00:00Z,90,90,-6.2,-0.6
2015-08-28T00:00:00Z,90,120,-5.7,2.5
2015-08-28T00:00:00Z,90,150,-3.6,5.0
2015-08-31T00:00:00Z,78,-180,0.1,4.0
2015-08-31T00:00:00Z,78,-150,2.2,3.4
2015-08-31T00:00:00Z,78,-120,3.6,1.9
2015-08-31T00:00:00Z,78,-90,4.1,-0.1
2015-08-31T00:00:00Z,78,-60,3.5,-2.1
2015-08-31T00:00:00Z,78,-30,1.9,-3.6
2015-08-31T00:00:00Z,78,0,-0.1,-4.0
2015-08-31T00:00:00Z,78,30,-2.2,-3.4
2015-08-31T00:00:00Z,78,60,-3.6,-1.9
2015-08-31T00:00:00Z,78,90,-4.1,0.1
2015-08-31T00:00:00Z,78,120,-3.5,2.1
2015-08-31T00:00:00Z,78,150,-1.9,3.6
2015-08-31T00:00:00Z,81,-180,0.1,4.1
2015-08-31T00:00:00Z,81,-150,2.2,3.5
2015-08-31T00:00:00Z,81,-120,3.6,1.9
2015-08-31T00:00:00Z,81,-90,4.1,-0.1
2015-08-31T00:00:00Z,81,-60,3.5,-2.2
2015-08-31T00:00:00Z,81,-30,1.9,-3.6
2015-08-31T00:00:00Z,81,0,-0.1,-4.1
2015-08-31T00:00:00Z,81,30,-2.2,-3.5
2015-08-31T00:00:00Z,81,60,-3.6,-1.9
2015-08-31T00:00:00Z,81,90,-4.1,0.1
2015-08-31T00:00:00Z,81,120,-3.5,2.2
2015-08-31T00:00:00Z,81,150,-1.9,3.6
2015-08-31T00:00:00Z,84,-180,0.1,4.1
2015-08-31T00:00:00Z,84,-150,2.2,3.5
2015-08-31T00:00:00Z,84,-120,3.6,1.9
2015-08-31T00:00:00Z,84,-90,4.1,-0.1
2015-08-31T00:00:00Z,84,-60,3.5,-2.2
2015-08-31T00:00:00Z,84,-30,1.9,-3.6
2015-08-31T00:00:00Z,84,0,-0.1,-4.1
2015-08-31T00:00:00Z,84,30,-2.2,-3.5
2015-08-31T00:00:00Z,84,60,-3.6,-1.9
2015-08-31T00:00:00Z,84,90,-4.1,0.1
2015-08-31T00:00:00Z,84,120,-3.5,2.2
2015-08-31T00:00:00Z,84,150,-1.9,3.6
2015-08-31T00:00:00Z,87,-180,0.1,4.1
2015-08-31T00:00:00Z,87,-150,2.2,3.5
2015-08-31T00:00:00Z,87,-120,3.6,1.9
2015-08-31T00:00:00Z,87,-90,4.1,-0.1
2015-08-31T00:00:00Z,87,-60,3.5,-2.2
2015-08-31T00:00:00Z,87,-30,1.9,-3.6
2015-08-31T00:00:00Z,87,0,-0.1,-4.1
2015-08-31T00:00:00Z,87,30,-2.2,-3.5
2015-08-31T00:00:00Z,87,60,-3.6,-1.9
2015-08-31T00:00:00Z,87,90,-4.1,0.1
2015-08-31T00:00:00Z,87,120,-3.5,2.2
2015-08-31T00:00:00Z,87,150,-1.9,3.6
2015-08-31T00:00:00Z,90,-180,0.1,4.1
2015-08-31T00:00:00Z,90,-150,2.2,3.5
2015-08-31T00:00:00Z,90,-120,3.6,1.9
2015-08-31T00:00:00Z,90,-90,4.1,-0.1
2015-08-31T00:00:00Z,90,-60,3.5,-2.2
2015-08-31T00:00:00Z,90,-30,1.9,-3.6
2015-08-31T00:00:00Z,90,0,-0.1,-4.1
2015-08-31T00:00:00Z,90,30,-2.2,-3.5
2015-08-31T00:00:00Z,90,60,-3.6,-1.9
2015-08-31T00:00:00Z,90,90,-4.1,0.1
2015-08-31T00:00:00Z,90,120,-3.5,2.2
2015-08-31T00:00:00Z,90,150,-1.9,3.6
2015-09-03T00:00:00Z,78,-180,-2.6,6.0
2015-09-03T00:00:00Z,78,-150,0.8,6.5
2015-09-03T00:00:00Z,78,-120,4.0,5.2
2015-09-03T00:00:00Z,78,-90,6.2,2.5
2015-09-03T00:00:00Z,78,-60,6.6,-0.8
2015-09-03T00:00:00Z,78,-30,5.3,-4.0
2015-09-03T00:00:00Z,78,0,2.6,-6.0
2015-09-03T00:00:00Z,78,30,-0.8,-6.5
2015-09-03T00:00:00Z,78,60,-4.0,-5.2
2015-09-03T00:00:00Z,78,90,-6.2,-2.5
2015-09-03T00:00:00Z,78,120,-6.6,0.8
2015-09-03T00:00:00Z,78,150,-5.3,4.0
2015-09-03T00:00:00Z,81,-180,-2.6,6.1
2015-09-03T00:00:00Z,81,-150,0.8,6.5
2015-09-03T00:00:00Z,81,-120,4.0,5.2
2015-09-03T00:00:00Z,81,-90,6.2,2.5
2015-09-03T00:00:00Z,81,-60,6.6,-0.8
2015-09-03T00:00:00Z,81,-30,5.3,-4.0
2015-09-03T00:00:00Z,81,0,2.6,-6.1
2015-09-03T00:00:00Z,81,30,-0.8,-6.5
2015-09-03T00:00:00Z,81,60,-4.0,-5.2
2015-09-03T00:00:00Z,81,90,-6.2,-2.5
2015-09-03T00:00:00Z,81,120,-6.6,0.8
2015-09-03T00:00:00Z,81,150,-5.3,4.0
2015-09-03T00:00:00Z,84,-180,-2.6,6.1
2015-09-03T00:00:00Z,84,-150,0.8,6.6
2015-09-03T00:00:00Z,84,-120,4.0,5.3
2015-09-03T00:00:00Z,84,-90,6.2,2.6
2015-09-03T00:00:00Z,84,-60,6.6,-0.8
2015-09-03T00:00:00Z,84,-30,5.3,-4.0
2015-09-03T00:00:00Z,84,0,2.6,-6.1
2015-09-03T00:00:00Z,84,30,-0.8,-6.6
2015-09-03T00:00:00Z,84,60,-4.0,-5.3
2015-09-03T00:00:00Z,84,90,-6.2,-2.6
2015-09-03T00:00:00Z,84,120,-6.6,0.8
2015-09-03T00:00:00Z,84,150,-5.3,4.0
2015-09-03T00:00:00Z,87,-180,-2.6,6.2
2015-09-03T00:00:00Z,87,-150,0.8,6.6
2015-09-03T00:00:00Z,87,-120,4.0,5.3
2015-09-03T00:00:00Z,87,-90,6.2,2.6
2015-09-03T00:00:00Z,87,-60,6.6,-0.8
2015-09-03T00:00:00Z,87,-30,5.3,-4.0
2015-09-03T00:00:00Z,87,0,2.6,-6.2
2015-09-03T00:00:00Z,87,30,-0.8,-6.6
2015-09-03T00:00:00Z,87,60,-4.0,-5.3
2015-09-03T00:00:00Z,87,90,-6.2,-2.6
2015-09-03T00:00:00Z,87,120,-6.6,0.8
2015-09-03T00:00:00Z,87,150,-5.3,4.0
2015-09-03T00:00:00Z,90,-180,-2.6,6.2
2015-09-03T00:00:00Z,90,-150,0.8,6.6
2015-09-03T00:00:00Z,90,-120,4.0,5.3
2015-09-03T00:00:00Z,90,-90,6.2,2.6
2015-09-03T00:00:00Z,90,-60,6.6,-0.8
2015-09-03T00:00:00Z,90,-30,5.3,-4.0
2015-09-03T00:00:00Z,90,0,2.6,-6.2
2015-09-03T00:00:00Z,90,30,-0.8,-6.6
2015-09-03T00:00:00Z,90,60,-4.0,-5.3
2015-09-03T00:00:00Z,90,90,-6.2,-2.6
2015-09-03T00:00:00Z,90,120,-6.6,0.8
2015-09-03T00:00:00Z,90,150,-5.3,4.0
2015-09-06T00:00:00Z,78,-180,-6.2,4.8
2015-09-06T00:00:00Z,78,-150,-2.9,7.2
2015-09-06T00:00:00Z,78,-120,1.1,7.7
2015-09-06T00:00:00Z,78,-90,4.9,6.1
2015-09-06T00:00:00Z,78,-60,7.3,2.9
2015-09-06T00:00:00Z,78,-30,7.8,-1.1
2015-09-06T00:00:00Z,78,0,6.2,-4.8
2015-09-06T00:00:00Z,78,30,2.9,-7.2
2015-09-06T00:00:00Z,78,60,-1.1,-7.7
2015-09-06T00:00:00Z,78,90,-4.9,-6.1
2015-09-06T00:00:00Z,78,120,-7.3,-2.9
2015-09-06T00:00:00Z,78,150,-7.8,1.1
2015-09-06T00:00:00Z,81,-180,-6.2,4.8
2015-09-06T00:00:00Z,81,-150,-2.9,7.2
2015-09-06T00:00:00Z,81,-120,1.1,7.7
2015-09-06T00:00:00Z,81,-90,4.9,6.1
2015-09-06T00:00:00Z,81,-60,7.3,2.9
2015-09-06T00:00:00Z,81,-30,7.8,-1.1
2015-09-06T00:00:00Z,81,0,6.2,-4.8
2015-09-06T00:00:00Z,81,30,2.9,-7.2
2015-09-06T00:00:00Z,81,60,-1.1,-7.7
2015-09-06T00:00:00Z,81,90,-4.9,-6.1
2015-09-06T00:00:00Z,81,120,-7.3,-2.9
2015-09-06T00:00:00Z,81,150,-7.8,1.1
2015-09-06T00:00:00Z,84,-180,-6.2,4.9
2015-09-06T00:00:00Z,84,-150,-2.9,7.3
2015-09-06T00:00:00Z,84,-120,1.1,7.8
2015-09-06T00:00:00Z,84,-90,4.9,6.2
2015-09-06T00:00:00Z,84,-60,7.3,2.9
2015-09-06T00:00:00Z,84,-30,7.8,-1.1
2015-09-06T00:00:00Z,84,0,6.2,-4.9
2015-09-06T00:00:00Z,84,30,2.9,-7.3
2015-09-06T00:00:00Z,84,60,-1.1,-7.8
2015-09-06T00:00:00Z,84,90,-4.9,-6.2
2015-09-06T00:00:00Z,84,120,-7.3,-2.9
2015-09-06T00:00:00Z,84,150,-7.8,1.1
2015-09-06T00:00:00Z,87,-180,-6.2,4.9
2015-09-06T00:00:00Z,87,-150,-2.9,7.3
2015-09-06T00:00:00Z,87,-120,1.1,7.8
2015-09-06T00:00:00Z,87,-90,4.9,6.2
2015-09-06T00:00:00Z,87,-60,7.3,2.9
2015-09-06T00:00:00Z,87,-30,7.8,-1.1
2015-09-06T00:00:00Z,87,0,6.2,-4.9
2015-09-06T00:00:00Z,87,30,2.9,-7.3
2015-09-06T00:00:00Z,87,60,-1.1,-7.8
2015-09-06T00:00:00Z,87,90,-4.9,-6.2
2015-09-06T00:00:00Z,87,120,-7.3,-2.9
2015-09-06T00:00:00Z,87,150,-7.8,1.1
2015-09-06T00:00:00Z,90,-180,-6.2,4.9
2015-09-06T00:00:00Z,90,-150,-2.9,7.3
2015-09-06T00:00:00Z,90,-120,1.1,7.8
2015-09-06T00:00:00Z,90,-90,4.9,6.2
2015-09-06T00:00:00Z,90,-60,7.3,2.9
2015-09-06T00:00:00Z,90,-30,7.8,-1.1
2015-09-06T00:00:00Z,90,0,6.2,-4.9
2015-09-06T00:00:00Z,90,30,2.9,-7.3
2015-09-06T00:00:00Z,90,60,-1.1,-7.8
2015-09-06T00:00:00Z,90,90,-4.9,-6.2
2015-09-06T00:00:00Z,90,120,-7.3,-2.9
2015-09-06T00:00:00Z,90,150,-7.8,1.1
