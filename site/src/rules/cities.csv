name,country,latitude,longitude,standard offset,clock changes,zone
Longyearbyen,Svalbard,78.22,15.63,60,europe,Arctic/Longyearbyen
Tromsø,Norway,69.65,18.96,60,europe,Europe/Oslo
Bodø,Norway,67.28,14.40,60,europe,Europe/Oslo
Trondheim,Norway,63.43,10.40,60,europe,Europe/Oslo
Bergen,Norway,60.39,5.32,60,europe,Europe/Oslo
Oslo,Norway,59.91,10.75,60,europe,Europe/Oslo
Kiruna,Sweden,67.86,20.23,60,europe,Europe/Stockholm
Umeå,Sweden,63.83,20.26,60,europe,Europe/Stockholm
Stockholm,Sweden,59.33,18.07,60,europe,Europe/Stockholm
Gothenburg,Sweden,57.71,11.97,60,europe,Europe/Stockholm
Rovaniemi,Finland,66.50,25.73,120,europe,Europe/Helsinki
Oulu,Finland,65.01,25.47,120,europe,Europe/Helsinki
Helsinki,Finland,60.17,24.94,120,europe,Europe/Helsinki
Reykjavík,Iceland,64.15,-21.94,0,unchanging,Atlantic/Reykjavik
Nuuk,Greenland,64.18,-51.72,-120,europe,America/Nuuk
Tórshavn,Faroe Islands,62.01,-6.77,0,europe,Atlantic/Faroe
Copenhagen,Denmark,55.68,12.57,60,europe,Europe/Copenhagen
Tallinn,Estonia,59.44,24.75,120,europe,Europe/Tallinn
Riga,Latvia,56.95,24.11,120,europe,Europe/Riga
Vilnius,Lithuania,54.69,25.28,120,europe,Europe/Vilnius
Murmansk,Russia,68.97,33.08,180,unchanging,Europe/Moscow
Moscow,Russia,55.76,37.62,180,unchanging,Europe/Moscow
Lerwick,United Kingdom,60.15,-1.15,0,europe,Europe/London
Edinburgh,United Kingdom,55.95,-3.19,0,europe,Europe/London
Manchester,United Kingdom,53.48,-2.24,0,europe,Europe/London
London,United Kingdom,51.51,-0.13,0,europe,Europe/London
Dublin,Ireland,53.35,-6.26,0,europe,Europe/Dublin
Amsterdam,Netherlands,52.37,4.90,60,europe,Europe/Amsterdam
Brussels,Belgium,50.85,4.35,60,europe,Europe/Brussels
Hamburg,Germany,53.55,9.99,60,europe,Europe/Berlin
Berlin,Germany,52.52,13.40,60,europe,Europe/Berlin
Munich,Germany,48.14,11.58,60,europe,Europe/Berlin
Warsaw,Poland,52.23,21.01,60,europe,Europe/Warsaw
Kyiv,Ukraine,50.45,30.52,120,europe,Europe/Kyiv
Prague,Czechia,50.08,14.44,60,europe,Europe/Prague
Vienna,Austria,48.21,16.37,60,europe,Europe/Vienna
Budapest,Hungary,47.50,19.04,60,europe,Europe/Budapest
Zurich,Switzerland,47.38,8.54,60,europe,Europe/Zurich
Paris,France,48.86,2.35,60,europe,Europe/Paris
Marseille,France,43.30,5.37,60,europe,Europe/Paris
Bucharest,Romania,44.43,26.10,120,europe,Europe/Bucharest
Milan,Italy,45.46,9.19,60,europe,Europe/Rome
Rome,Italy,41.90,12.50,60,europe,Europe/Rome
Barcelona,Spain,41.39,2.17,60,europe,Europe/Madrid
Madrid,Spain,40.42,-3.70,60,europe,Europe/Madrid
Lisbon,Portugal,38.72,-9.14,0,europe,Europe/Lisbon
Athens,Greece,37.98,23.73,120,europe,Europe/Athens
Istanbul,Türkiye,41.01,28.98,180,unchanging,Europe/Istanbul
Utqiaġvik,United States,71.29,-156.79,-540,north_america,America/Anchorage
Fairbanks,United States,64.84,-147.72,-540,north_america,America/Anchorage
Anchorage,United States,61.22,-149.90,-540,north_america,America/Anchorage
Seattle,United States,47.61,-122.33,-480,north_america,America/Los_Angeles
San Francisco,United States,37.77,-122.42,-480,north_america,America/Los_Angeles
Los Angeles,United States,34.05,-118.24,-480,north_america,America/Los_Angeles
Denver,United States,39.74,-104.99,-420,north_america,America/Denver
Phoenix,United States,33.45,-112.07,-420,unchanging,America/Phoenix
Minneapolis,United States,44.98,-93.27,-360,north_america,America/Chicago
Chicago,United States,41.88,-87.63,-360,north_america,America/Chicago
Austin,United States,30.27,-97.74,-360,north_america,America/Chicago
Boston,United States,42.36,-71.06,-300,north_america,America/New_York
New York,United States,40.71,-74.01,-300,north_america,America/New_York
Washington,United States,38.91,-77.04,-300,north_america,America/New_York
Atlanta,United States,33.75,-84.39,-300,north_america,America/New_York
Miami,United States,25.76,-80.19,-300,north_america,America/New_York
Honolulu,United States,21.31,-157.86,-600,unchanging,Pacific/Honolulu
Iqaluit,Canada,63.75,-68.52,-300,north_america,America/Iqaluit
Whitehorse,Canada,60.72,-135.06,-420,unchanging,America/Whitehorse
Edmonton,Canada,53.55,-113.49,-360,unchanging,America/Edmonton
Vancouver,Canada,49.28,-123.12,-420,unchanging,America/Vancouver
St. John's,Canada,47.56,-52.71,-210,north_america,America/St_Johns
Montréal,Canada,45.50,-73.57,-300,north_america,America/Toronto
Toronto,Canada,43.65,-79.38,-300,north_america,America/Toronto
Mexico City,Mexico,19.43,-99.13,-360,unchanging,America/Mexico_City
Bogotá,Colombia,4.71,-74.07,-300,unchanging,America/Bogota
Quito,Ecuador,-0.18,-78.47,-300,unchanging,America/Guayaquil
Lima,Peru,-12.05,-77.04,-300,unchanging,America/Lima
São Paulo,Brazil,-23.55,-46.63,-180,unchanging,America/Sao_Paulo
Buenos Aires,Argentina,-34.60,-58.38,-180,unchanging,America/Argentina/Buenos_Aires
Ushuaia,Argentina,-54.80,-68.30,-180,unchanging,America/Argentina/Ushuaia
Lagos,Nigeria,6.52,3.38,60,unchanging,Africa/Lagos
Nairobi,Kenya,-1.29,36.82,180,unchanging,Africa/Nairobi
Cape Town,South Africa,-33.92,18.42,120,unchanging,Africa/Johannesburg
Tehran,Iran,35.69,51.39,210,unchanging,Asia/Tehran
Dubai,United Arab Emirates,25.20,55.27,240,unchanging,Asia/Dubai
Karachi,Pakistan,24.86,67.01,300,unchanging,Asia/Karachi
Delhi,India,28.61,77.21,330,unchanging,Asia/Kolkata
Mumbai,India,19.08,72.88,330,unchanging,Asia/Kolkata
Bengaluru,India,12.97,77.59,330,unchanging,Asia/Kolkata
Kathmandu,Nepal,27.72,85.32,345,unchanging,Asia/Kathmandu
Bangkok,Thailand,13.76,100.50,420,unchanging,Asia/Bangkok
Singapore,Singapore,1.35,103.82,480,unchanging,Asia/Singapore
Jakarta,Indonesia,-6.21,106.85,420,unchanging,Asia/Jakarta
Manila,Philippines,14.60,120.98,480,unchanging,Asia/Manila
Hong Kong,China,22.32,114.17,480,unchanging,Asia/Hong_Kong
Shanghai,China,31.23,121.47,480,unchanging,Asia/Shanghai
Beijing,China,39.90,116.41,480,unchanging,Asia/Shanghai
Seoul,South Korea,37.57,126.98,540,unchanging,Asia/Seoul
Sapporo,Japan,43.06,141.35,540,unchanging,Asia/Tokyo
Tokyo,Japan,35.68,139.69,540,unchanging,Asia/Tokyo
Perth,Australia,-31.95,115.86,480,unchanging,Australia/Perth
Brisbane,Australia,-27.47,153.03,600,unchanging,Australia/Brisbane
Adelaide,Australia,-34.93,138.60,570,australia,Australia/Adelaide
Sydney,Australia,-33.87,151.21,600,australia,Australia/Sydney
Melbourne,Australia,-37.81,144.96,600,australia,Australia/Melbourne
Auckland,New Zealand,-36.85,174.76,720,new_zealand,Pacific/Auckland
Wellington,New Zealand,-41.29,174.78,720,new_zealand,Pacific/Auckland
McMurdo Station,Antarctica,-77.85,166.67,720,new_zealand,Antarctica/McMurdo
