Circuit ID,Speed
NX-100,100M
NX-1001,1G
NX-10012,1G
NX-2040,1G
