name,latitude,longitude
Oslo,59.92,10.75
Stockholm,59.33,18.05
Helsinki,60.17,24.97
Reykjavík,64.15,-21.85
Nuuk,64.18,-51.73
Copenhagen,55.67,12.58
Tallinn,59.42,24.75
Riga,56.95,24.10
Vilnius,54.68,25.32
Moscow,55.75,37.62
London,51.50,-0.12
Dublin,53.33,-6.25
Amsterdam,52.37,4.90
Brussels,50.83,4.33
Berlin,52.50,13.37
Warsaw,52.25,21.00
Kyiv,50.43,30.52
Prague,50.08,14.43
Vienna,48.22,16.33
Budapest,47.50,19.08
Zurich,47.38,8.53
Paris,48.87,2.33
Bucharest,44.43,26.10
Rome,41.90,12.48
Madrid,40.40,-3.68
Lisbon,38.72,-9.13
Athens,37.97,23.72
Istanbul,41.02,28.97
Anchorage,61.22,-149.90
Los Angeles,34.05,-118.23
Denver,39.73,-104.98
Phoenix,33.43,-112.07
Chicago,41.85,-87.65
New York,40.70,-74.00
Honolulu,21.30,-157.85
Iqaluit,63.73,-68.47
Whitehorse,60.72,-135.05
Edmonton,53.55,-113.47
Vancouver,49.27,-123.12
Toronto,43.65,-79.38
Mexico City,19.40,-99.15
Bogotá,4.60,-74.08
Lima,-12.05,-77.05
São Paulo,-23.53,-46.62
Buenos Aires,-34.60,-58.45
Ushuaia,-54.80,-68.30
Lagos,6.45,3.40
Nairobi,-1.28,36.82
Tehran,35.67,51.43
Dubai,25.30,55.30
Karachi,24.87,67.05
Kathmandu,27.72,85.32
Bangkok,13.75,100.52
Singapore,1.28,103.85
Jakarta,-6.17,106.80
Manila,14.58,120.97
Hong Kong,22.28,114.15
Shanghai,31.23,121.47
Seoul,37.55,126.97
Tokyo,35.65,139.73
Perth,-31.95,115.85
Brisbane,-27.47,153.03
Adelaide,-34.92,138.58
Sydney,-33.87,151.22
Melbourne,-37.82,144.97
Auckland,-36.87,174.77
