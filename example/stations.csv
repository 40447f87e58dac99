line,span,station,wind_share,air_offset_c
Coast,,Harbour,1,0
Valley,,Farm,0.8,0
Valley,T1-T2,Harbour,0.5,2
Valley,T2-T3,Farm,0.4,1.5
