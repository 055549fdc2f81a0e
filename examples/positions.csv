vehicle,time,latitude,longitude
12,2026-03-02T08:00:00Z,45.00010,7.0020
12,2026-03-02T08:00:30Z,44.99990,7.0050
12,2026-03-02T08:01:00Z,45.00025,7.0085
12,2026-03-02T08:01:30Z,45.00020,7.0120
31,2026-03-02T08:01:40Z,45.00210,7.0141
12,2026-03-02T08:02:00Z,45.00130,7.0141
31,2026-03-02T08:02:10Z,45.00010,7.0125
12,2026-03-02T08:02:30Z,45.00250,7.0139
31,2026-03-02T08:02:40Z,45.00010,7.0090
31,2026-03-02T08:03:10Z,45.00005,7.0045
31,2026-03-02T08:03:40Z,45.01000,7.0000
12,2026-03-02T08:05:00Z,45.00245,7.0141
12,2026-03-02T08:07:30Z,45.00255,7.0140
12,2026-03-02T08:08:00Z,45.00440,7.0139
12,2026-03-02T08:08:30Z,45.00510,7.0165
