lat,lon,east,north
78,-180,0.009,0.097
78,-150,0.057,0.080
78,-120,0.091,0.041
78,-90,0.100,-0.009
78,-60,0.082,-0.056
78,-30,0.042,-0.089
78,0,-0.009,-0.097
78,30,-0.057,-0.080
78,60,-0.091,-0.041
78,90,-0.100,0.009
78,120,-0.082,0.056
78,150,-0.042,0.089
81,-180,0.009,0.098
81,-150,0.057,0.081
81,-120,0.091,0.042
81,-90,0.100,-0.009
81,-60,0.082,-0.057
81,-30,0.042,-0.090
81,0,-0.009,-0.098
81,30,-0.057,-0.081
81,60,-0.091,-0.042
81,90,-0.100,0.009
81,120,-0.082,0.057
81,150,-0.042,0.090
84,-180,0.009,0.099
84,-150,0.057,0.081
84,-120,0.091,0.042
84,-90,0.100,-0.009
84,-60,0.082,-0.057
84,-30,0.042,-0.090
84,0,-0.009,-0.099
84,30,-0.057,-0.081
84,60,-0.091,-0.042
84,90,-0.100,0.009
84,120,-0.082,0.057
84,150,-0.042,0.090
87,-180,0.009,0.099
87,-150,0.057,0.082
87,-120,0.091,0.042
87,-90,0.100,-0.009
87,-60,0.082,-0.057
87,-30,0.042,-0.091
87,0,-0.009,-0.099
87,30,-0.057,-0.082
87,60,-0.091,-0.042
87,90,-0.100,0.009
87,120,-0.082,0.057
87,150,-0.042,0.091
90,-180,0.009,0.100
90,-150,0.057,0.082
90,-120,0.091,0.042
90,-90,0.100,-0.009
90,-60,0.082,-0.057
90,-30,0.042,-0.091
90,0,-0.009,-0.100
90,30,-0.057,-0.082
90,60,-0.091,-0.042
90,90,-0.100,0.009
90,120,-0.082,0.057
90,150,-0.042,0.091
