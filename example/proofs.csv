page,line,left,width,text
1,1,0,1555,The
1,1,1928,1500,tide
1,1,3802,1555,was
1,1,5730,1278,out
1,1,7382,2166,when
1,1,9921,1222,the
1,1,11517,1999,clerk
1,1,13890,2110,came
1,2,0,2222,down
1,2,2567,778,to
1,2,3691,1222,the
1,2,5258,3360,"harbour,"
1,2,8964,1444,and
1,2,10753,1222,the
1,2,12321,2111,boats
1,2,14778,1222,lay
1,3,0,1000,on
1,3,1218,1833,their
1,3,3270,2000,sides
1,3,5489,778,in
1,3,6486,1222,the
1,3,7927,2028,"mud,"
1,3,10174,3000,waiting
1,3,13393,1166,for
1,3,14778,1222,the
1,4,0,2221,water
1,4,2518,833,as
1,4,3648,1722,they
1,4,5667,1444,had
1,4,7408,2666,waited
1,4,10371,3111,through
1,4,13779,2221,every
1,5,0,3389,morning
1,5,3639,833,of
1,5,4722,1222,the
1,5,6194,1971,year.
1,6,1200,1166,He
1,6,2675,3666,unlocked
1,6,6651,1222,the
1,6,8183,2582,"office,"
1,6,11074,834,lit
1,6,12218,1222,the
1,6,13750,2250,"lamp,"
1,7,0,1444,and
1,7,1754,1778,took
1,7,3843,2222,down
1,7,6375,1222,the
1,7,7908,2749,ledger.
1,7,10967,3278,Nothing
1,7,14556,1444,had
1,8,0,2166,come
1,8,2460,778,in
1,8,3532,2055,since
1,8,5881,3777,Thursday
1,8,9952,1278,but
1,8,11524,444,a
1,8,12262,2610,packet
1,8,15167,833,of
1,9,0,2444,letters
1,9,2694,1444,and
1,9,4388,2666,twelve
1,9,7304,2721,barrels
1,9,10275,833,of
1,9,11358,3138,herring.
1,10,1200,1000,At
1,10,2417,1222,ten
1,10,3856,1222,the
1,10,5295,5776,harbourmaster
1,10,11288,2722,looked
1,10,14227,778,in
1,10,15222,778,to
1,11,0,1333,ask
1,11,1593,3221,whether
1,11,5074,3500,anything
1,11,8834,1444,had
1,11,10538,1888,been
1,11,12686,2221,heard
1,11,15167,833,of
1,12,0,1222,the
1,12,2072,3860,schooner.
1,12,6783,1555,The
1,12,9188,1999,clerk
1,12,12038,1611,said
1,12,14500,1500,that
1,13,0,3056,nothing
1,13,3286,1694,"had,"
1,13,5210,1444,and
1,13,6884,1944,went
1,13,9058,1000,on
1,13,10288,1778,with
1,13,12296,1167,his
1,13,13694,2306,sums.
1,14,1200,611,It
1,14,2266,2499,rained
1,14,5220,1000,all
1,14,6675,3111,through
1,14,10241,1222,the
1,14,11918,4082,"afternoon,"
1,15,0,1444,and
1,15,1829,1222,the
1,15,3436,2000,wind
1,15,5821,1944,went
1,15,8150,2333,round
1,15,10868,778,to
1,15,12031,1222,the
1,15,13639,2361,north.
1,16,0,3110,Toward
1,16,3619,3166,evening
1,16,7295,444,a
1,16,8249,1500,boy
1,16,10259,1277,ran
1,16,12046,2222,along
1,16,14778,1222,the
1,17,0,2194,"quay,"
1,17,2773,3445,shouting
1,17,6797,1500,that
1,17,8876,1999,there
1,17,11454,1555,was
1,17,13588,444,a
1,17,14611,1389,sail
1,18,0,2944,beyond
1,18,3347,1222,the
1,18,4972,2306,"point,"
1,18,7681,1444,and
1,18,9528,1222,the
1,18,11153,2444,whole
1,18,14000,2000,town
1,19,0,2110,came
1,19,2360,1278,out
1,19,3888,778,to
1,19,4916,1277,see
1,19,6443,806,it.
1,20,1200,1555,The
1,20,3143,1999,clerk
1,20,5531,2555,stayed
1,20,8475,2443,where
1,20,11307,944,he
1,20,12640,1805,was.
1,20,14834,1166,He
2,1,0,2055,ruled
2,1,2336,444,a
2,1,3062,1999,fresh
2,1,5343,2138,"page,"
2,1,7763,2277,wrote
2,1,10322,1222,the
2,1,11826,1666,date
2,1,13774,722,at
2,1,14778,1222,the
2,2,0,1278,top
2,2,1642,833,of
2,2,2840,806,"it,"
2,2,4011,1444,and
2,2,5820,2666,waited
2,2,8851,1166,for
2,2,10382,1222,the
2,2,11969,2888,captain
2,2,15222,778,to
2,3,0,2111,bring
2,3,2361,1556,him
2,3,4167,1222,the
2,3,5639,2860,papers.
