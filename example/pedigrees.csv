plant,parent1,parent2,selfings
Ember,Amber,Birch,
Fern,Coral,Dune,
Gale,Amber,Birch,5
Heath,Coral,Dune,
Iris,Amber,Birch,
Jade,Amber,Dune,
Kestrel,Birch,Dune,
Lark,Kestrel,Kestrel,
Moss,Ember,Fern,
Nettle,Amber,Old Red,
