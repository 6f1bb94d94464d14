school,year,grade,attended,enrolled,merged_into,level
Alder Elementary,2024-25,K,10087,10800,,Elementary
Alder Elementary,2024-25,1,10557,11160,,Elementary
Alder Elementary,2024-25,2,10110,10620,,Elementary
Alder Elementary,2025-26,K,9824,10440,,Elementary
Alder Elementary,2025-26,1,10486,10980,,Elementary
Alder Elementary,2025-26,2,10864,11340,,Elementary
Brookside Elementary,2024-25,K,8044,8640,,Elementary
Brookside Elementary,2024-25,1,8657,9180,,Elementary
Brookside Elementary,2024-25,2,8532,9000,,Elementary
Brookside Elementary,2025-26,K,8307,9000,,Elementary
Brookside Elementary,2025-26,1,7919,8460,,Elementary
Brookside Elementary,2025-26,2,8817,9360,,Elementary
Cedar Park Elementary,2024-25,K,11743,12600,,Elementary
Cedar Park Elementary,2024-25,1,11215,11880,,Elementary
Cedar Park Elementary,2024-25,2,11799,12420,,Elementary
Cedar Park Elementary,2025-26,K,11542,12240,,Elementary
Cedar Park Elementary,2025-26,1,12167,12780,,Elementary
Cedar Park Elementary,2025-26,2,11529,12060,,Elementary
Dunbar Middle,2024-25,6,20434,21600,,Middle
Dunbar Middle,2024-25,7,19437,20700,,Middle
Dunbar Middle,2024-25,8,20445,21960,,Middle
Dunbar Middle,2025-26,6,20220,21240,,Middle
Dunbar Middle,2025-26,7,20604,21780,,Middle
Dunbar Middle,2025-26,8,19227,20520,,Middle
Eastgate Academy,2024-25,7,25758,27000,,Middle
Eastgate Academy,2024-25,8,22043,23400,,Middle
Eastgate Academy,2024-25,9,7830,9000,,Middle
Eastgate Academy,2025-26,7,12096,12600,,High
Eastgate Academy,2025-26,8,13666,14400,,High
Eastgate Academy,2025-26,9,30233,34200,,High
Fairview Middle,2024-25,6,16830,18000,,Middle
Fairview Middle,2024-25,7,16370,17640,,Middle
Fairview Middle,2024-25,8,17057,18540,,Middle
Fairview Middle,2025-26,6,17335,18720,,Middle
Fairview Middle,2025-26,7,16377,17820,,Middle
Fairview Middle,2025-26,8,15941,17460,,Middle
Garfield High,2024-25,9,34398,37800,,High
Garfield High,2024-25,10,32472,36000,,High
Garfield High,2024-25,11,31344,35100,,High
Garfield High,2024-25,12,29813,33840,,High
Garfield High,2025-26,9,34096,36900,,High
Garfield High,2025-26,10,34258,37440,,High
Garfield High,2025-26,11,32198,35460,,High
Garfield High,2025-26,12,30575,34200,,High
Harbor High,2024-25,9,15001,16200,,High
Harbor High,2024-25,10,18097,19800,,High
Harbor High,2024-25,11,26928,30600,,High
Harbor High,2024-25,12,27832,32400,,High
Harbor High,2025-26,9,33444,36000,,High
Harbor High,2025-26,10,26294,28800,,High
Harbor High,2025-26,11,16689,18900,,High
Harbor High,2025-26,12,14740,17100,,High
Juniper School,2024-25,1,5173,5400,Riverside School,Elementary
Juniper School,2024-25,2,5564,5760,Riverside School,Elementary
Kingsley School,2024-25,1,10835,11880,Riverside School,Elementary
Kingsley School,2024-25,2,10256,11160,Riverside School,Elementary
Riverside School,2025-26,1,15769,16920,,Elementary
Riverside School,2025-26,2,16412,17460,,Elementary
Linden Elementary,2024-25,K,7469,7920,,Elementary
Linden Elementary,2024-25,1,7891,8280,,Elementary
Linden Elementary,2024-25,2,7423,7740,,Elementary
Linden Elementary,2025-26,K,7630,8100,,Elementary
Linden Elementary,2025-26,1,7532,7920,,Elementary
Linden Elementary,2025-26,2,8096,8460,,Elementary
Mill Road Annex,2024-25,11,3969,4500,,
Mill Road Annex,2024-25,12,4380,5040,,
Northfield STEM,2025-26,6,13882,14400,,Middle
