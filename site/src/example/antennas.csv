antenna,latitude,longitude,code,bearing,tower
Quarry-1,52.42635,-1.54737,20,40,Quarry
Quarry-2,52.42635,-1.54737,30,160,Quarry
Quarry-3,52.42635,-1.54737,31,280,Quarry
Heath-1,52.4261,-1.52805,20,70,Heath
Heath-2,52.4261,-1.52805,22,190,Heath
Heath-3,52.4261,-1.52805,29,310,Heath
Larch-1,52.42642,-1.51318,15,10,Larch
Larch-2,52.42642,-1.51318,32,130,Larch
Larch-3,52.42642,-1.51318,8,250,Larch
Beacon-1,52.42622,-1.49784,17,0,Beacon
Beacon-2,52.42622,-1.49784,27,120,Beacon
Beacon-3,52.42622,-1.49784,14,240,Beacon
Moor-1,52.41888,-1.55495,27,0,Moor
Moor-2,52.41888,-1.55495,10,120,Moor
Moor-3,52.41888,-1.55495,14,240,Moor
Abbey-1,52.41756,-1.54068,19,30,Abbey
Abbey-2,52.41756,-1.54068,3,150,Abbey
Abbey-3,52.41756,-1.54068,7,270,Abbey
Foundry-1,52.41893,-1.52375,12,30,Foundry
Foundry-2,52.41893,-1.52375,18,150,Foundry
Foundry-3,52.41893,-1.52375,28,270,Foundry
College-1,52.41686,-1.50377,6,0,College
College-2,52.41686,-1.50377,4,120,College
College-3,52.41686,-1.50377,24,240,College
Orchard-1,52.41935,-1.48537,13,90,Orchard
Orchard-2,52.41935,-1.48537,21,210,Orchard
Orchard-3,52.41935,-1.48537,19,330,Orchard
Weir-1,52.41031,-1.54636,13,70,Weir
Weir-2,52.41031,-1.54636,24,190,Weir
Weir-3,52.41031,-1.54636,8,310,Weir
Station-1,52.40869,-1.53189,9,70,Station
Station-2,52.40869,-1.53189,29,190,Station
Station-3,52.40869,-1.53189,20,310,Station
Market-1,52.40881,-1.51308,,70,Market
Market-2,52.40881,-1.51308,,190,Market
Market-3,52.40881,-1.51308,,310,Market
Canal-1,52.4093,-1.49782,23,10,Canal
Canal-2,52.4093,-1.49782,10,130,Canal
Canal-3,52.4093,-1.49782,7,250,Canal
Stadium-1,52.4099,-1.48167,25,30,Stadium
Stadium-2,52.4099,-1.48167,11,150,Stadium
Stadium-3,52.4099,-1.48167,5,270,Stadium
Elm-1,52.40283,-1.5559,11,40,Elm
Elm-2,52.40283,-1.5559,23,160,Elm
Elm-3,52.40283,-1.5559,4,280,Elm
Mill-1,52.40228,-1.53855,5,60,Mill
Mill-2,52.40228,-1.53855,12,180,Mill
Mill-3,52.40228,-1.53855,25,300,Mill
Chapel-1,52.40234,-1.5217,16,10,Chapel
Chapel-2,52.40234,-1.5217,31,130,Chapel
Chapel-3,52.40234,-1.5217,26,250,Chapel
Arcade-1,52.40131,-1.50496,29,40,Arcade
Arcade-2,52.40131,-1.50496,22,160,Arcade
Arcade-3,52.40131,-1.50496,30,280,Arcade
Park-1,52.40324,-1.48529,9,60,Park
Park-2,52.40324,-1.48529,31,180,Park
Park-3,52.40324,-1.48529,18,300,Park
Dairy-1,52.39437,-1.54542,15,0,Dairy
Dairy-2,52.39437,-1.54542,27,120,Dairy
Dairy-3,52.39437,-1.54542,17,240,Dairy
Marsh-1,52.39308,-1.5311,32,70,Marsh
Marsh-2,52.39308,-1.5311,27,190,Marsh
Marsh-3,52.39308,-1.5311,21,310,Marsh
Ferry-1,52.39265,-1.51428,8,10,Ferry
Ferry-2,52.39265,-1.51428,20,130,Ferry
Ferry-3,52.39265,-1.51428,7,250,Ferry
Harbor-1,52.39354,-1.49493,14,20,Harbor
Harbor-2,52.39354,-1.49493,3,140,Harbor
Harbor-3,52.39354,-1.49493,28,260,Harbor
