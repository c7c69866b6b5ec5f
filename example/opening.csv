add,depots,Ikeja,South West
add,depots,Ibadan,South West
add,depots,Kano,North West
add,depots,Onitsha,South East
add,products,noodles,9800
add,products,malt,12500
add,products,tomato paste,21000
