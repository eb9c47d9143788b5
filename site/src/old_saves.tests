// Saves that earlier versions of the page wrote, which have to go on opening.

// The page wrote this before it knew of outside antennas or of links within a tower.
pub const before_tower_links = `{"units":"meters","antennas":[{"name":"T-1","tower":"T","position":{"east":0,"north":0},"code":5,"listed":[]},{"name":"T-2","tower":"t","position":{"east":0,"north":0},"code":5,"listed":[]},{"name":"D","tower":"D","position":{"east":900,"north":0},"code":1,"listed":[]}],"pool":{"range":{"first":0,"last":9},"reserved":[]},"codes":[5,5,2]}`

// The page wrote this before it knew of layers, after a fill of the street in layers.tests without
// its last column.
pub const before_layers = `{"units":"meters","antennas":[{"name":"N8","tower":"N","position":{"east":0,"north":0},"listed":[4]},{"name":"N18","tower":"N","position":{"east":0,"north":0},"code":1,"listed":[2]},{"name":"B","tower":"B","position":{"east":9000,"north":0},"code":2,"listed":[]},{"name":"C","tower":"C","position":{"east":3000,"north":0},"code":3,"listed":[]},{"name":"D","tower":"D","position":{"east":500,"north":0},"code":3,"listed":[]},{"name":"E","tower":"E","position":{"east":2000,"north":0},"code":4,"listed":[]}],"pool":{"range":{"first":1,"last":4},"reserved":[]},"codes":[4,1,2,3,3,4],"outside":[]}`
