09:00:01 INFO server started on port 8080
09:00:04 INFO user alice logged in from 10.0.0.4
09:00:09 INFO payment pay-1041 by card succeeded in 212ms
09:00:11 INFO GET /cart returned 200 in 14ms
09:00:15 INFO user bob logged in from 10.0.0.7
09:00:21 INFO payment pay-1042 by card succeeded in 187ms
09:00:26 INFO GET /orders returned 200 in 31ms
09:00:30 INFO user carol logged in from 10.0.0.9
09:00:37 INFO payment pay-1043 by wallet succeeded in 340ms
09:00:41 INFO GET /cart returned 200 in 12ms
09:00:48 INFO user alice logged in from 10.0.0.4
09:00:52 INFO payment pay-1044 by card failed in 3012ms
09:00:55 INFO GET /orders returned 500 in 2004ms
09:01:00 INFO backup of db finished with 0
09:01:06 INFO payment pay-1045 by card succeeded in 198ms
09:01:13 INFO user dave logged in from 10.0.0.12
09:01:19 INFO GET /cart returned 200 in 15ms
09:01:24 INFO payment pay-1046 by wallet failed in 2870ms
09:01:31 INFO GET /orders returned 200 in 28ms
09:02:00 INFO backup of db finished with 1
09:02:07 INFO payment pay-1047 by card succeeded in 205ms
09:02:12 INFO user bob logged in from 10.0.0.7
09:02:18 INFO GET /cart returned 500 in 2001ms
09:02:26 INFO payment pay-1048 by card failed in 3005ms
09:02:33 INFO GET /orders returned 200 in 30ms
09:03:00 INFO backup of db finished with timeout
09:03:08 INFO payment pay-1049 by wallet succeeded in 322ms
09:03:15 INFO user erin logged in from 10.0.0.15
09:03:21 INFO GET /cart returned 200 in 13ms
09:03:29 INFO payment pay-1050 by card succeeded in 190ms
