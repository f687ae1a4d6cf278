id,user,tier,needed_by
101,dan@bank.example,pro,2027-01-04
102,eve@bank.example,pro,
103,fay@bank.example,basic,
104,fya@bank.example,pro,
