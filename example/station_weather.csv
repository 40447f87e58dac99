station,hour,air_c,wind_m_s,wind_from_deg,sun_w_m2
Harbour,2027-01-08T12:00:00Z,4,6,270,250
Farm,2027-01-08T12:00:00Z,7,2.5,250,300
Summit,2027-01-08T12:00:00Z,-3,14,280,380
Harbour,2027-01-08T13:00:00Z,6,1,190,320
Farm,2027-01-08T13:00:00Z,9,3,230,
Summit,2027-01-08T13:00:00Z,-2,11,270,400
