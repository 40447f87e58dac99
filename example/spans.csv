line,span,bearing_deg,limit_c,diameter_mm,resistance_ohm_km,resistance_per_c,emissivity,absorptivity,still_cooling,wind_cooling,along_share
Coast,T1-T2,0,100,28.14,0.07143,0.00393,0.8,0.8,0.254,1.75,0.388
Coast,T2-T3,40,100,28.14,0.07143,0.00393,0.8,0.8,0.254,1.75,0.388
Coast,T3-T4,90,100,28.14,0.07143,0.00393,0.8,0.8,0.254,1.75,0.388
Valley,T1-T2,135,75,21.8,0.1194,0.00393,0.7,0.9,0.21,1.53,0.388
Valley,T2-T3,160,75,21.8,0.1194,0.00393,0.7,0.9,0.21,1.53,0.388
