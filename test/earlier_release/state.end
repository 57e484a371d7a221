
3934125209 37736 40 2 4236
