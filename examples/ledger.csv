type,reference,date,amount,discount,discount_by
invoice,INV-1001,2026-01-05,1275.88,2%,2026-01-19
invoice,INV-1002,2026-01-08,2359.49,,
invoice,INV-1003,2026-01-11,1557.40,,
invoice,INV-1004,2026-01-14,2336.21,2%,2026-01-28
invoice,INV-1005,2026-01-17,185.00,,
invoice,INV-1006,2026-01-20,2137.91,,
invoice,INV-1007,2026-01-23,1310.67,2%,2026-02-06
credit note,CN-207,2026-01-26,141.61,,
invoice,INV-1009,2026-01-29,1421.27,,
invoice,INV-1010,2026-02-01,2331.45,2%,2026-02-15
invoice,INV-1011,2026-02-04,1629.79,,
invoice,INV-1012,2026-02-07,587.81,,
invoice,INV-1013,2026-02-10,574.07,2%,2026-02-24
invoice,INV-1014,2026-02-13,185.00,,
invoice,INV-1015,2026-02-16,1431.93,,
invoice,INV-1016,2026-02-19,1337.18,2%,2026-03-05
invoice,INV-1017,2026-02-22,1741.19,,
invoice,INV-1018,2026-02-25,1699.45,,
invoice,INV-1019,2026-02-28,2168.74,2%,2026-03-14
credit note,CN-219,2026-03-03,64.23,,
invoice,INV-1021,2026-03-06,336.73,,
invoice,INV-1022,2026-03-09,1260.71,2%,2026-03-23
invoice,INV-1023,2026-03-12,185.00,,
invoice,INV-1024,2026-03-15,461.70,,
invoice,INV-1025,2026-03-18,327.68,2%,2026-04-01
invoice,INV-1026,2026-03-21,1502.15,,
invoice,INV-1027,2026-03-24,2212.43,,
invoice,INV-1028,2026-03-27,2424.07,2%,2026-04-10
payment,BACS 4471,2026-02-27,2911.23,,
payment,BACS 4530,2026-03-30,5647.62,,
