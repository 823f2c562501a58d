DEMOSAT
1 99001U 27001A   27007.00000000  .00000000  00000+0  00000+0 0  9993
2 99001 101.9900  20.0000 0012000 100.0000  88.5000 12.53690000100005
