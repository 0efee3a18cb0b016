sample,M01,M02,M03,M04,M05,M06,M07,M08,M09,M10,M11,M12,M13,M14,M15,M16,M17,M18,M19,M20,M21,M22,M23,M24,M25,M26,M27,M28,M29,M30
Amber,C/C,G/T,A/A,T/G,C/C,T/T,T/C,C/C,T/A,A/C,A/G,A/G,T/T,T/T,T/C,-,A/C,T/C,G/T,G/T,T/G,T/C,G/A,G/C,G/A,C/G,G/A,A/T,T/A,G/A
Birch,T/C,A/G,T/T,A/A,A/T,G/G,C/A,G/A,A/A,A/C,T/G,G/C,A/G,G/G,C/T,T/T,T/A,G/T,C/G,T/G,G/G,A/T,G/A,T/C,A/G,T/G,G/G,T/A,A/A,G/G
Coral,T/G,G/C,G/C,G/G,G/G,T/A,A/C,G/C,G/C,G/C,T/A,A/G,G/C,T/C,A/G,C/T,G/C,A/A,C/G,C/G,G/A,G/C,T/G,G/T,G/T,G/T,T/A,T/C,C/A,T/T
Dune,C/A,T/G,G/C,A/G,A/C,A/A,C/T,A/A,T/A,C/G,C/A,T/A,A/G,C/G,T/A,G/C,C/A,A/C,C/G,C/A,T/T,A/G,C/G,T/A,T/G,A/A,C/A,-,A/T,A/A
Ember,C/C,G/G,A/T,G/A,C/T,T/G,-,C/G,T/A,A/A,A/G,G/C,T/G,T/G,C/T,A/T,C/T,T/G,T/C,T/T,G/G,T/T,A/A,G/C,G/G,C/G,G/G,T/T,T/A,G/G
Fern,T/A,G/T,C/G,G/A,G/C,A/A,A/C,G/A,G/A,G/C,T/C,A/A,C/G,C/G,G/A,C/C,G/A,A/C,G/C,G/C,G/T,C/G,G/C,G/A,G/T,T/A,A/A,C/A,A/A,T/A
Gale,C/C,G/G,A/A,A/A,T/T,-,A/T,-,A/T,A/A,T/T,G/G,T/T,G/G,T/T,T/T,T/T,C/C,G/G,G/G,G/G,C/C,A/A,C/C,A/A,G/G,G/G,A/A,T/T,G/G
Heath,C/T,G/A,A/T,G/A,-,T/G,C/A,C/G,A/A,A/C,A/T,G/C,T/G,T/G,T/T,A/T,C/T,C/T,T/G,G/G,G/G,T/T,A/A,C/T,G/A,C/T,G/G,A/T,T/A,A/G
Iris,T/C,G/T,G/G,G/G,G/A,A/A,A/C,C/A,C/A,G/G,A/A,A/T,G/G,C/C,G/A,C/C,G/A,A/A,C/C,G/C,A/T,C/G,T/G,G/A,G/T,G/A,A/A,T/A,A/T,T/A
Jade,C/G,G/G,A/C,G/G,C/G,T/A,C/A,C/C,A/C,A/G,G/T,A/A,T/C,T/T,C/A,G/C,A/C,T/A,T/G,T/C,G/G,T/G,G/G,C/T,A/T,G/T,A/T,-,T/A,A/T
Kestrel,T/G,T/C,C/G,G/G,G/A,G/A,C/C,G/T,C/C,C/T,C/C,G/C,C/T,T/C,G/T,G/A,A/T,T/A,C/G,T/T,C/T,T/G,T/T,C/A,T/G,C/G,A/G,C/G,T/C,T/G
Lark,A/A,A/A,C/T,A/A,A/T,G/G,A/A,A/A,A/A,C/C,G/A,C/C,G/G,G/G,A/A,T/T,T/A,T/C,C/C,C/C,G/T,A/A,C/C,A/A,G/G,G/A,C/G,A/T,A/A,A/A
Moss,C/T,G/G,T/C,T/G,C/G,G/A,A/A,G/A,A/G,A/C,G/C,C/A,G/G,G/G,T/G,A/C,-,G/C,C/C,T/C,G/G,T/C,A/C,C/A,G/G,G/A,G/A,T/C,T/A,G/A
Nettle,C/T,G/G,A/G,T/T,C/A,T/C,C/G,C/A,A/A,A/C,A/C,A/T,T/A,T/G,C/T,G/T,C/G,C/C,T/T,T/G,G/A,T/A,G/T,G/T,G/T,C/T,G/G,T/C,T/G,G/T
