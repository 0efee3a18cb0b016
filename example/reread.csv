sample,M04
Moss,G/G
