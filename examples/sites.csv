name,latitude,longitude,rating_mva,oil_rise_c,winding_rise_c,loss_ratio,oil_minutes,oil_limit_c,hot_spot_limit_c,max_load_percent,start_oil_c
Mill Lane,51.48,-3.18,40,55,25,4,180,110,140,150,60
Harbour Road,51.45,-3.16,25,52,26,6,150,105,120,130,72.5
North Quarry,51.62,-3.34,90,49,29,6,90,115,140,150,55
