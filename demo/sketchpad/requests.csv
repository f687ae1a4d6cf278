id,user,tier,needed_by,until
101,dan@bank.example,pro,2027-01-04,2027-12-31
102,eve@bank.example,pro,,
103,fay@bank.example,basic,,
104,fya@bank.example,pro,,
