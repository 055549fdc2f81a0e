latitude,longitude,radius,from,to,days,vehicle
45.0025,7.0140,30,09:02,09:08,mon tue wed thu fri,
