van,time,lat,lon,ignition
Van 1,2026-12-01 07:50:00,52.07799,5.08601,on
Van 1,2026-12-01 07:51:00,52.07795,5.08604,
Van 1,2026-12-01 07:52:00,52.07807,5.08596,
Van 1,2026-12-01 07:53:00,52.07794,5.08594,
Van 1,2026-12-01 07:54:00,52.07792,5.08604,
Van 1,2026-12-01 07:55:00,52.07801,5.09326,
Van 1,2026-12-01 07:56:00,52.07799,5.10075,
Van 1,2026-12-01 07:57:00,52.07803,5.10800,
Van 1,2026-12-01 07:58:00,52.07797,5.10795,
Van 1,2026-12-01 07:59:00,52.08250,5.11165,
Van 1,2026-12-01 08:00:00,52.08692,5.11533,
Van 1,2026-12-01 08:01:00,52.09150,5.11898,off
Van 1,2026-12-01 08:03:00,52.09131,5.11899,
Van 1,2026-12-01 08:05:00,52.09451,5.12103,
Van 1,2026-12-01 08:07:00,52.09121,5.11937,
Van 1,2026-12-01 08:09:00,52.09152,5.11904,on
Van 1,2026-12-01 08:10:00,52.09448,5.11329,
Van 1,2026-12-01 08:11:00,51.69997,5.89999,
Van 1,2026-12-01 08:12:00,52.10017,5.10180,
Van 1,2026-12-01 08:13:00,52.10294,5.09601,
Van 1,2026-12-01 08:14:00,52.10292,5.09601,
Van 1,2026-12-01 08:15:00,0.00000,0.00000,
Van 1,2026-12-01 08:16:00,52.10305,5.09605,
Van 1,2026-12-01 08:17:00,52.10301,5.09605,
Van 1,2026-12-01 08:42:00,52.09166,5.08917,
Van 1,2026-12-01 08:43:00,52.08819,5.08841,
Van 1,2026-12-01 08:44:00,52.08480,5.08753,
Van 1,2026-12-01 08:45:00,52.08134,5.08673,
Van 1,2026-12-01 08:46:00,52.07806,5.08600,
Van 1,2026-12-01 08:47:00,52.07808,5.08607,off
Van 1,2026-12-01 09:47:00,52.07814,5.08591,
Van 1,2026-12-01 10:47:00,52.07779,5.08613,
