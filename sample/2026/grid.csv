x,y,population,built_up_percent,gap
500000,3400000,60,65,
500100,3400000,60,65,
500200,3400000,20,10,
500300,3400000,0,0,river
500400,3400000,0,0,river
500500,3400000,60,65,
500600,3400000,20,10,
500700,3400000,20,10,
500800,3400000,20,10,
500900,3400000,20,10,
501000,3400000,20,10,
501200,3400000,20,10,
501300,3400000,20,10,
500000,3400100,400,90,
500100,3400100,400,90,
500200,3400100,60,65,
500300,3400100,0,0,river
500400,3400100,0,0,river
500500,3400100,60,65,
500600,3400100,60,65,
500700,3400100,0,5,railway
500800,3400100,60,65,
500900,3400100,60,65,
501000,3400100,60,65,
501100,3400100,20,10,
501400,3400100,250,80,
500000,3400200,400,90,
500100,3400200,400,90,
500200,3400200,60,65,
500300,3400200,0,0,river
500400,3400200,0,0,river
500500,3400200,60,65,
500600,3400200,20,10,
500900,3400200,20,10,
501000,3400200,20,10,
501200,3400200,20,10,
501400,3400200,250,80,
501500,3400200,250,80,
