bundle,form,village,source,minutes,treats,method,toilet,sharing,name,sex,age,sick,days
B2,1041,Ahero,well,1,2,3,4,
,,,,,,,,,Juma,M,36,1,3
,,,,,,,,,Amina,F,340,0,
B2,1024,Ahero,river,45,9,,0,
,,,,,,,,,Otieno,M,61,0,
B2,1043,Awasi,rain,5,1,4,2,99
,,,,,,,,,Wanjiru,F,28,0,
B10,2001,Katito,piped,0,0,,5,
,,,,,,,,,Akinyi,F,520,0,
