bundle,form,village,source,minutes,treats,method,toilet,sharing,name,sex,age,sick,days
B10,2001,Katito,piped,0,0,,5,0
,,,,,,,,,Akinyi,F,520,0,
B2,1041,Ahero,well,15,1,2,3,4
,,,,,,,,,Amina,F,34,0,
,,,,,,,,,Juma,M,36,1,3
B2,1042,Ahero,river,45,9,,0,
,,,,,,,,,Otieno,M,61,0,
B2,1043,Awasi,rain,5,1,4,2,99
,,,,,,,,,Wanjiru,F,28,0,
,,,,,,,,,Baraka,M,0,1,2
