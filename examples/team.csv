id,latitude,longitude,capacity,languages
amelie,48.86,2.35,1400,fr;en
bram,50.85,4.35,1400,nl;fr;en
clara,50.11,8.68,1400,de;en
dario,47.38,8.54,900,de;fr;it
