meter,NL-52 no. 417
address,"12 Mill Lane, Otley"
address,"14 Mill Lane, Otley"
interval,1m
deployed,2026-11-02 10:00:00,2026-11-02T10:00:00Z
collected,2026-11-09 10:00:42,2026-11-09T10:00:00Z
time,level
2026-11-06 22:30:00,48.0
2026-11-06 22:31:00,49.2
2026-11-06 22:32:00,48.5
2026-11-06 22:33:00,49.4
2026-11-06 22:34:00,49.5
2026-11-06 22:35:00,47.3
2026-11-06 22:36:00,47.1
2026-11-06 22:37:00,50.3
2026-11-06 22:38:00,48.0
2026-11-06 22:39:00,47.9
2026-11-06 22:40:00,51.0
2026-11-06 22:41:00,48.9
2026-11-06 22:42:00,50.3
2026-11-06 22:43:00,48.9
2026-11-06 22:44:00,49.6
2026-11-06 22:45:00,47.6
2026-11-06 22:46:00,49.5
2026-11-06 22:47:00,50.5
2026-11-06 22:48:00,49.1
2026-11-06 22:49:00,50.0
2026-11-06 22:50:00,49.7
2026-11-06 22:51:00,47.3
2026-11-06 22:52:00,50.0
2026-11-06 22:53:00,49.4
2026-11-06 22:54:00,48.2
2026-11-06 22:55:00,38.1
2026-11-06 22:56:00,41.5
2026-11-06 22:57:00,39.9
2026-11-06 22:58:00,40.9
2026-11-06 22:59:00,41.5
2026-11-06 23:00:00,40.9
2026-11-06 23:01:00,41.7
2026-11-06 23:02:00,39.6
2026-11-06 23:03:00,41.2
2026-11-06 23:04:00,39.8
2026-11-06 23:05:00,41.7
2026-11-06 23:06:00,41.5
2026-11-06 23:07:00,38.4
2026-11-06 23:08:00,38.5
2026-11-06 23:09:00,38.9
2026-11-06 23:10:00,41.9
2026-11-06 23:11:00,39.7
2026-11-06 23:12:00,40.5
2026-11-06 23:13:00,39.2
2026-11-06 23:14:00,40.0
2026-11-06 23:15:00,39.5
2026-11-06 23:16:00,39.4
2026-11-06 23:17:00,54.3
2026-11-06 23:18:00,54.3
2026-11-06 23:19:00,55.6
2026-11-06 23:20:00,54.7
2026-11-06 23:21:00,55.7
2026-11-06 23:22:00,55.4
2026-11-06 23:23:00,56.0
2026-11-06 23:24:00,40.7
2026-11-06 23:25:00,38.7
2026-11-06 23:26:00,41.4
2026-11-06 23:27:00,41.9
2026-11-06 23:28:00,41.6
2026-11-06 23:29:00,40.3
2026-11-06 23:30:00,40.9
2026-11-06 23:31:00,38.8
2026-11-06 23:32:00,41.3
2026-11-06 23:33:00,40.3
2026-11-06 23:34:00,39.1
2026-11-06 23:35:00,38.3
2026-11-06 23:36:00,41.4
2026-11-06 23:37:00,42.0
2026-11-06 23:38:00,38.4
2026-11-06 23:39:00,41.2
2026-11-06 23:40:00,39.6
2026-11-06 23:41:00,38.6
2026-11-06 23:42:00,39.2
2026-11-06 23:43:00,41.1
2026-11-06 23:44:00,41.5
2026-11-06 23:45:00,38.2
2026-11-06 23:46:00,40.5
2026-11-06 23:47:00,38.2
2026-11-06 23:48:00,40.9
2026-11-06 23:49:00,39.3
2026-11-06 23:50:00,41.5
2026-11-06 23:51:00,41.9
2026-11-06 23:52:00,40.0
2026-11-06 23:53:00,42.0
2026-11-06 23:54:00,39.2
2026-11-06 23:55:00,38.3
2026-11-06 23:56:00,40.4
2026-11-06 23:57:00,38.1
2026-11-06 23:58:00,38.8
2026-11-06 23:59:00,39.6
