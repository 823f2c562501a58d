DEMOSAT
1 99001U 27001A   27006.00000000  .00000000  00000+0  00000+0 0  9992
2 99001 101.9900  19.5900 0012000 100.0000 260.0000 12.53690000100004
