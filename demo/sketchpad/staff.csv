user,department,last_day,keep_until
ann@bank.example,Marketing,,
bob@bank.example,Marketing,,
dan@bank.example,Design,,
eve@bank.example,Design,,
fay@bank.example,Branches,,
gus@bank.example,Branches,2026-11-30,
hal@bank.example,Design,,2027-09-30
emergency@bank.example,IT,,always
