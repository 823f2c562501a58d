name,latitude,longitude,altitude_m
Hilltop,51.5,-0.1,35
Harbor,-33.9,151.2,5
