
1208999745 370 7 1 15
