Feeder to Main, from the supply  VA            A       B       C   Total
  lighting                       raw       3,780   3,240       0   7,020
                                 reduced   4,725   4,050       0   8,775
  motors                         raw       7,314   4,314   7,314  18,942
                                 reduced   7,314   4,314   7,314  18,942
  outlets                        raw       9,360   8,640  13,680  31,680
                                 reduced   6,157   5,684   8,999  20,840
  kitchen                        raw           0   4,000   4,000   8,000
                                 reduced       0   3,500   3,500   7,000
  ALL LOADS                      raw      20,454  20,194  24,994  65,642
                                 reduced  18,196  17,548  19,813  55,557

Feeder to LP-1, from Main        VA            A       B       C   Total
  lighting                       raw       3,780       0       0   3,780
                                 reduced   4,725       0       0   4,725
  outlets                        raw           0   8,640   7,200  15,840
                                 reduced       0   7,047   5,873  12,920
  ALL LOADS                      raw       3,780   8,640   7,200  19,620
                                 reduced   4,725   7,047   5,873  17,645

Feeder to LP-2, from Main        VA            A       B       C   Total
  lighting                       raw           0   3,240       0   3,240
                                 reduced       0   4,050       0   4,050
  outlets                        raw       9,360       0   6,480  15,840
                                 reduced   7,635       0   5,285  12,920
  kitchen                        raw           0   4,000   4,000   8,000
                                 reduced       0   3,500   3,500   7,000
  ALL LOADS                      raw       9,360   7,240  10,480  27,080
                                 reduced   7,635   7,550   8,785  23,970

Feeder to Plant room, from Main  VA            A       B       C   Total
  motors                         raw       7,314   4,314   7,314  18,942
                                 reduced   7,314   4,314   7,314  18,942
  ALL LOADS                      raw       7,314   4,314   7,314  18,942
                                 reduced   7,314   4,314   7,314  18,942
