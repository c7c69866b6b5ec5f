add,deliveries,1001,Ikeja,Mama Titi Stores,noodles,40
add,deliveries,1002,Ikeja,Mama Titi Stores,malt,25
add,deliveries,1003,Kano,"Sani & Sons, Sabon Gari",noodles,120
add,deliveries,1004,Onitsha,Okeke Ventures,tomato paste,30
add,deliveries,1005,Ibadan,Bodija Provisions,malt,60
add,returns,1003,damaged,6
add,deliveries,1006,Kano,"Sani & Sons, Sabon Gari",malt,45
add,returns,1002,overstock,5
remove,deliveries,1004,Onitsha,Okeke Ventures,tomato paste,30
remove,products,noodles,9800
add,products,noodles,10200
add,deliveries,1007,Ibadan,Bodija Provisions,tomato paste,15
