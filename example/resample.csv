sample,M01,M02,M03,M04,M05,M06,M07,M08,M09,M10,M11,M12,M13,M14,M15,M16,M17,M18,M19,M20,M21,M22,M23,M24,M25,M26,M27,M28,M29,M30
Heath,T/C,G/T,G/G,G/G,G/A,A/A,A/C,C/A,C/A,G/G,A/A,A/T,G/G,C/C,G/A,C/C,G/A,A/A,C/C,G/C,A/T,C/G,T/G,G/A,G/T,G/A,A/A,T/A,A/T,T/A
Iris,C/T,G/A,A/T,G/A,-,T/G,C/A,C/G,A/A,A/C,A/T,G/C,T/G,T/G,T/T,A/T,C/T,C/T,T/G,G/G,G/G,T/T,A/A,C/T,G/A,C/T,G/G,A/T,T/A,A/G
Jade,C/G,G/G,A/C,G/G,C/G,T/A,C/A,C/C,A/C,A/G,G/T,A/A,T/C,T/T,C/A,G/C,A/C,T/A,T/G,T/C,G/G,T/G,G/G,C/T,A/T,G/T,A/T,-,T/A,A/T
Kestrel,T/A,A/T,T/C,A/A,T/A,G/A,A/C,G/A,A/T,A/C,G/A,C/T,A/G,G/C,C/A,T/G,T/A,T/C,C/C,T/C,G/T,A/A,G/C,T/A,A/G,G/A,G/C,-,A/A,G/A
