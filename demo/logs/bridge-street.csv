meter,NL-52 no. 203
note,the meter's time at collection was mistyped: it showed 10:00:12
address,7 Bridge Street
interval,1m
deployed,2026-11-02 10:00:00,2026-11-02T10:00:00Z
collected,2026-11-09 11:00:12,2026-11-09T10:00:00Z
time,level
2026-11-06 23:13:00,51.0
2026-11-06 23:14:00,52.4
2026-11-06 23:15:00,53.1
2026-11-06 23:16:00,52.8
2026-11-06 23:17:00,50.9
