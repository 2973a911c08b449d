$GPRMC,080000,A,4736.156,N,12220.388,W,,,050127,,*02
$GPRMC,080005,A,4736.156,N,12220.388,W,,,050127,,*07
$GPRMC,080010,A,4736.156,N,12220.388,W,,,050127,,*03
$GPRMC,080015,A,4736.156,N,12220.388,W,,,050127,,*06
$GPRMC,080020,A,4736.156,N,12220.388,W,,,050127,,*00
$GPRMC,080025,V,4737.338,N,12230.576,W,,,050127,,*1F
$GPRMC,080200,A,4736.156,N,12220.620,W,,,050127,,*07
$GPRMC,080205,A,4736.156,N,12220.650,W,,,050127,,*05
$GPRMC,080210,A,4736.156,N,12220.680,W,,,050127,,*0C
$GPRMC,080215,A,4736.156,N,12220.710,W,,,050127,,*01
$GPRMC,080220,A,4736.156,N,12220.740,W,,,050127,,*02
$GPRMC,083500,A,4737.338,N,12230.420,W,,,050127,,*0B
$GPRMC,083505,A,4737.338,N,12230.410,W,,,050127,,*0D
$GPRMC,083510,A,4737.338,N,12230.430,W,,,050127,,*0B
$GPRMC,083515,A,4737.338,N,12230.412,W,,,050127,,*0E
$GPRMC,083520,A,4737.338,N,12230.450,W,,,050127,,*0E
$GPRMC,083525,A,4737.338,N,12230.480,W,,,050127,,*06
$GPRMC,083530,A,4737.338,N,12230.510,W,,,050127,,*0A
