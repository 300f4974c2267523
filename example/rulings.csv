incident,bundle,sheet,form,problem,row,field,first,second,suggestion,ruling,note,check
1,B2,1,1041,shifted run,,(all),,,first,first,"The second clerk's answers are 1 field earlier than the first's, in minutes, treats, method, toilet, sharing. In the second entry, treats can't be 2",kcfc9f22d85c40288
1,B2,1,1041,,,minutes,15,1,,,,k95a2c6c115dc05df
1,B2,1,1041,,,treats,1,2,,,,kd3d957d5fd1d9a70
1,B2,1,1041,,,method,2,3,,,,k57dae9b0bd6a5aee
1,B2,1,1041,,,toilet,3,4,,,,k339abf850762b02d
1,B2,1,1041,,,sharing,4,(blank),,,,k20621f06ee254b3b
2,B2,1,1041,answers differ,"1 in first, 2 in second (name Amina)",age,34,340,first,first,"In the second entry, age can't be 340",k79db075fe8e0eda9
3,B2,2,1042,form numbers differ,,form,1042,1024,first,first,"In the second entry, 1024 is out of sequence",kb67f7af42640a96a
4,B2,3,1043,row typed once,2 in first,(all),,,,keep,Only the first clerk typed this row,k29a79fa15c7ed758
4,B2,3,1043,,2 in first,name,Baraka,,,,,k478c428f34263aa9
4,B2,3,1043,,2 in first,sex,M,,,,,k03d10881b9754dcd
4,B2,3,1043,,2 in first,age,0,,,,,k44c4e48d2b675bf2
4,B2,3,1043,,2 in first,sick,1,,,,,ka6706b46f6b55e76
4,B2,3,1043,,2 in first,days,2,,,,,k8e3e7c1d1135d783
5,B10,1,2001,answers differ,,sharing,0,(blank),,0,,kb1c23bf863f52f53
