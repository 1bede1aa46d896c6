maker,pattern,plants,used_from,used_to
Alder Cocoa,L[Y][DDD]-[PP],,2021-01-01,
Brightwater,[P][MM][DD][YY],,2022-01-01,
Brightwater,[P][DD][MM][YY],,2025-06-01,
Corvane,[YY][WW][P]#,,2023-01-01,
Dunmere Dairy,[DD][MMM][YY] ##:##,Dunmere,2024-01-01,
Elm Hollow,[PP]-[YY][A-L][DD],,2024-01-01,
Fontevale,[PP] [YY][DDD]?,,2020-01-01,
