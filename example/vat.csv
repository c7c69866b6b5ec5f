add,deliveries,Ikeja,40,980000
add,deliveries,Ikeja,10,1250000
add,deliveries,Kano,120,980000
add,deliveries,Aba,3,980050
