group,release
Amal,11:50
Badr,11:50
Huda,11:55
Noor,12:15
