school,year,grade,attended,enrolled,merged_into
Alder Elementary,2024-25,K,10087,10800,
Alder Elementary,2024-25,1,10557,11160,
Alder Elementary,2024-25,2,10110,10620,
Alder Elementary,2025-26,K,9824,10440,
Alder Elementary,2025-26,1,10486,10980,
Alder Elementary,2025-26,2,10864,11340,
Brookside Elementary,2024-25,K,8044,8640,
Brookside Elementary,2024-25,1,8657,9180,
Brookside Elementary,2024-25,2,8532,9000,
Brookside Elementary,2025-26,K,8307,9000,
Brookside Elementary,2025-26,1,7919,8460,
Brookside Elementary,2025-26,2,8817,9360,
Cedar Park Elementary,2024-25,K,11743,12600,
Cedar Park Elementary,2024-25,1,11215,11880,
Cedar Park Elementary,2024-25,2,11799,12420,
Cedar Park Elementary,2025-26,K,11542,12240,
Cedar Park Elementary,2025-26,1,12167,12780,
Cedar Park Elementary,2025-26,2,11529,12060,
Dunbar Middle,2024-25,6,20434,21600,
Dunbar Middle,2024-25,7,19437,20700,
Dunbar Middle,2024-25,8,20445,21960,
Dunbar Middle,2025-26,6,20220,21240,
Dunbar Middle,2025-26,7,20604,21780,
Dunbar Middle,2025-26,8,19227,20520,
Eastgate Academy,2024-25,7,25758,27000,
Eastgate Academy,2024-25,8,22043,23400,
Eastgate Academy,2024-25,9,7830,9000,
Eastgate Academy,2025-26,7,12096,12600,
Eastgate Academy,2025-26,8,13666,14400,
Eastgate Academy,2025-26,9,30233,34200,
Fairview Middle,2024-25,6,16830,18000,
Fairview Middle,2024-25,7,16370,17640,
Fairview Middle,2024-25,8,17057,18540,
Fairview Middle,2025-26,6,17335,18720,
Fairview Middle,2025-26,7,16377,17820,
Fairview Middle,2025-26,8,15941,17460,
Garfield High,2024-25,9,34398,37800,
Garfield High,2024-25,10,32472,36000,
Garfield High,2024-25,11,31344,35100,
Garfield High,2024-25,12,29813,33840,
Garfield High,2025-26,9,34096,36900,
Garfield High,2025-26,10,34258,37440,
Garfield High,2025-26,11,32198,35460,
Garfield High,2025-26,12,30575,34200,
Harbor High,2024-25,9,15001,16200,
Harbor High,2024-25,10,18097,19800,
Harbor High,2024-25,11,26928,30600,
Harbor High,2024-25,12,27832,32400,
Harbor High,2025-26,9,33444,36000,
Harbor High,2025-26,10,26294,28800,
Harbor High,2025-26,11,16689,18900,
Harbor High,2025-26,12,14740,17100,
Juniper School,2024-25,1,5173,5400,Riverside School
Juniper School,2024-25,2,5564,5760,Riverside School
Kingsley School,2024-25,1,10835,11880,Riverside School
Kingsley School,2024-25,2,10256,11160,Riverside School
Riverside School,2025-26,1,15769,16920,
Riverside School,2025-26,2,16412,17460,
Linden Elementary,2024-25,K,7469,7920,
Linden Elementary,2024-25,1,7891,8280,
Linden Elementary,2024-25,2,7423,7740,
Linden Elementary,2025-26,K,7630,8100,
Linden Elementary,2025-26,1,7532,7920,
Linden Elementary,2025-26,2,8096,8460,
Mill Road Annex,2024-25,11,3969,4500,
Mill Road Annex,2024-25,12,4380,5040,
Northfield STEM,2025-26,6,13882,14400,
