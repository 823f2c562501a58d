station,satellite,least_peak
Hilltop,99001,30
Harbor,99001,10
