id,latitude,longitude,hours,language,owner,locked
Paris Bank,48.87,2.33,310,fr,amelie,yes
Paris Foods,48.83,2.37,180,fr,amelie,
Paris Media,48.89,2.24,95,en,clara,
Versailles Tours,48.80,2.13,60,fr,amelie,
Rouen Port,49.44,1.10,140,fr,amelie,
Orleans Cosmetics,47.90,1.90,85,fr,amelie,
Tours Rail,47.39,0.69,70,fr,amelie,
Reims Cellars,49.26,4.03,120,fr,amelie,
Amiens Tires,49.89,2.30,75,fr,amelie,
Lille Retail,50.63,3.06,165,fr,amelie,
Troyes Textiles,48.30,4.08,45,fr,amelie,
Dijon Mustard,47.32,5.04,90,fr,amelie,
Lyon Pharma,45.76,4.84,210,fr,dario,
Metz Steel,49.12,6.18,110,fr,bram,
Nancy Glass,48.69,6.18,55,fr,amelie,
Strasbourg Brewing,48.57,7.75,100,,clara,
Brussels Insurance,50.84,4.37,200,fr,bram,
Antwerp Shipping,51.22,4.40,175,nl,bram,yes
Ghent Biotech,51.05,3.72,65,nl,bram,
Liege Tools,50.63,5.57,50,fr,bram,
Eindhoven Chips,51.44,5.48,130,en,clara,
Luxembourg Funds,49.61,6.13,150,en,bram,
Aachen Motors,50.78,6.08,80,,bram,
Cologne Fairs,50.94,6.96,125,de,clara,
Frankfurt Exchange,50.12,8.67,260,de,clara,
Mannheim Chemicals,49.49,8.47,115,de,clara,
Saarbrucken Parts,49.24,6.99,40,de,dario,
Stuttgart Cars,48.78,9.18,190,de,dario,
Freiburg Solar,47.99,7.84,35,de,clara,
Basel Labs,47.56,7.59,145,de,dario,
Zurich Re,47.37,8.54,160,de,dario,
Geneva Watches,46.20,6.14,105,fr,dario,
Milan Fashion,45.46,9.19,135,it,dario,
Bilbao Wind,43.26,-2.93,90,es,,
