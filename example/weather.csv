line,span,hour,air_c,wind_m_s,wind_from_deg,sun_w_m2
Coast,T1-T2,2027-01-08T12:00:00Z,4,6,270,250
Coast,T2-T3,2027-01-08T12:00:00Z,4,5.5,270,250
Coast,T3-T4,2027-01-08T12:00:00Z,4.5,5,265,260
Valley,T1-T2,2027-01-08T12:00:00Z,7,2,250,300
Valley,T2-T3,2027-01-08T12:00:00Z,7,1.5,240,300
Coast,T1-T2,2027-01-08T13:00:00Z,6,1,190,320
Coast,T2-T3,2027-01-08T13:00:00Z,6,1.2,180,320
Coast,T3-T4,2027-01-08T13:00:00Z,6.5,1,185,330
Valley,T1-T2,2027-01-08T13:00:00Z,9,,,350
Valley,T2-T3,2027-01-08T13:00:00Z,9,1,230,350
