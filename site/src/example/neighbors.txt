Quarry-1: Quarry-2, Quarry-3, Heath-3
Quarry-2: Quarry-1, Quarry-3, Heath-3, Moor-1, Moor-2, Abbey-1
Quarry-3: Quarry-1, Quarry-2, Moor-1
Heath-1: Heath-2, Heath-3, Larch-1, Larch-3, Foundry-1
Heath-2: Heath-1, Heath-3, Foundry-1, Foundry-3
Heath-3: Quarry-2, Heath-1, Heath-2
Larch-1: Heath-1, Larch-2, Larch-3, Beacon-1, Beacon-3
Larch-2: Larch-1, Larch-3, Beacon-3, Foundry-1, College-1
Larch-3: Heath-1, Larch-1, Larch-2, Foundry-1
Beacon-1: Larch-1, Beacon-2, Beacon-3
Beacon-2: Beacon-1, Beacon-3, College-1, Orchard-3
Beacon-3: Larch-1, Larch-2, Beacon-1, Beacon-2
Moor-1: Quarry-2, Quarry-3, Moor-2, Moor-3
Moor-2: Quarry-2, Moor-1, Moor-3, Abbey-3, Weir-3
Moor-3: Moor-1, Moor-2, Weir-3
Abbey-1: Quarry-2, Heath-2, Abbey-2, Abbey-3, Foundry-3
Abbey-2: Abbey-1, Abbey-3, Foundry-3, Weir-1, Station-3
Abbey-3: Quarry-2, Moor-2, Abbey-1, Abbey-2, Weir-1, Weir-3
Foundry-1: Heath-1, Heath-2, Larch-2, Larch-3, Foundry-2, Foundry-3, College-3
Foundry-2: Foundry-1, Foundry-3, College-3, Station-1
Foundry-3: Heath-2, Abbey-1, Abbey-2, Foundry-1, Foundry-2, Station-1
College-1: Larch-2, Beacon-2, Beacon-3, College-2, College-3
College-2: College-1, College-3, Orchard-2, Orchard-3, Canal-1
College-3: Foundry-1, Foundry-2, College-1, College-2, Canal-3
Orchard-1: Orchard-2, Orchard-3, Stadium-1
Orchard-2: College-2, Orchard-1, Orchard-3, Canal-1, Stadium-1, Stadium-3
Orchard-3: Beacon-2, College-2, Orchard-1, Orchard-2
Weir-1: Abbey-2, Abbey-3, Weir-2, Weir-3, Station-3
Weir-2: Weir-1, Weir-3, Elm-1, Mill-3
Weir-3: Moor-2, Moor-3, Abbey-3, Weir-1, Weir-2, Elm-1
Station-1: Foundry-2, Foundry-3, Station-2, Station-3, Chapel-1
Station-2: Station-1, Station-3, Mill-1, Mill-3, Chapel-1, Chapel-3
Station-3: Abbey-2, Foundry-3, Weir-1, Station-1, Station-2, Mill-3
Market-1: College-3, Market-2, Market-3, Canal-3, Arcade-1
Market-2: Market-1, Market-3, Chapel-1, Chapel-2, Arcade-1, Arcade-3
Market-3: Foundry-2, College-3, Station-1, Market-1, Market-2, Chapel-1
Canal-1: College-2, Orchard-2, Canal-2, Canal-3, Stadium-3
Canal-2: Canal-1, Canal-3, Stadium-3, Arcade-1, Park-3
Canal-3: College-3, Canal-1, Canal-2
Stadium-1: Orchard-1, Orchard-2, Stadium-2, Stadium-3
Stadium-2: Stadium-1, Stadium-3, Park-1
Stadium-3: Orchard-2, Canal-1, Canal-2, Stadium-1, Stadium-2, Park-1, Park-3
Elm-1: Weir-2, Weir-3, Elm-2, Elm-3, Mill-3
Elm-2: Elm-1, Elm-3, Mill-3, Dairy-3
Elm-3: Elm-1, Elm-2
Mill-1: Station-2, Mill-2, Mill-3, Chapel-3
Mill-2: Mill-1, Mill-3, Dairy-1, Dairy-2, Marsh-3
Mill-3: Weir-2, Station-2, Station-3, Elm-1, Elm-2, Mill-1, Mill-2, Dairy-1
Chapel-1: Station-1, Station-2, Chapel-2, Chapel-3
Chapel-2: Chapel-1, Chapel-3, Arcade-3, Marsh-1, Ferry-1, Ferry-3
Chapel-3: Station-2, Mill-1, Chapel-1, Chapel-2, Marsh-1, Marsh-3
Arcade-1: Canal-2, Canal-3, Arcade-2, Arcade-3, Park-3
Arcade-2: Arcade-1, Arcade-3, Ferry-1, Harbor-1, Harbor-3
Arcade-3: Chapel-2, Arcade-1, Arcade-2, Ferry-1
Park-1: Stadium-2, Stadium-3, Park-2, Park-3
Park-2: Park-1, Park-3, Harbor-1
Park-3: Canal-2, Stadium-3, Arcade-1, Park-1, Park-2
Dairy-1: Elm-2, Mill-2, Mill-3, Dairy-2, Dairy-3
Dairy-2: Mill-2, Dairy-1, Dairy-3, Marsh-2, Marsh-3
Dairy-3: Elm-2, Dairy-1, Dairy-2
Marsh-1: Chapel-2, Chapel-3, Marsh-2, Marsh-3, Ferry-3
Marsh-2: Dairy-2, Marsh-1, Marsh-3, Ferry-3
Marsh-3: Mill-2, Chapel-3, Dairy-2, Marsh-1, Marsh-2
Ferry-1: Chapel-2, Arcade-2, Arcade-3, Ferry-2, Ferry-3
Ferry-2: Ferry-1, Ferry-3, Harbor-3
Ferry-3: Chapel-2, Marsh-1, Marsh-2, Ferry-1, Ferry-2
Harbor-1: Arcade-2, Park-2, Harbor-2, Harbor-3
Harbor-2: Harbor-1, Harbor-3
Harbor-3: Arcade-2, Ferry-2, Harbor-1, Harbor-2
