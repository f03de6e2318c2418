{"garden":{"pots":[{"plant":{"seedling":{"id":1,"name":"Audrey","genes":{"memory":55,"closing_time":21,"hairs":[34,52,44],"blush":80},"generation":1,"parents":[]},"leaves":[{"trap":{"phase":"open","charge":0,"snaps_left":3,"struggles":0,"timer":0},"now":2347,"log":[{"number":7,"at":915,"event":{"splash":{"x":7,"y":-14}}},{"number":8,"at":1020,"event":{"splash":{"x":-63,"y":8}}},{"number":9,"at":1020,"event":{"touch":{"cause":"raindrop","hair":1,"charge":165,"response":"charged"}}},{"number":10,"at":1047,"event":{"splash":{"x":85,"y":46}}},{"number":11,"at":1063,"event":{"splash":{"x":85,"y":20}}},{"number":12,"at":1080,"event":{"splash":{"x":82,"y":-17}}},{"number":13,"at":1110,"event":{"splash":{"x":51,"y":-37}}},{"number":14,"at":1110,"event":{"touch":{"cause":"raindrop","hair":3,"charge":32199,"response":"charged"}}},{"number":15,"at":1492,"event":{"touch":{"cause":{"visitor":"spider"},"hair":1,"charge":1034,"response":"charged"}}},{"number":16,"at":1522,"event":{"touch":{"cause":{"visitor":"spider"},"hair":1,"charge":69218,"response":"snapped"}}},{"number":17,"at":1568,"event":{"touch":{"cause":{"visitor":"spider"},"hair":5,"charge":0,"response":"counted"}}},{"number":18,"at":1593,"event":{"touch":{"cause":{"visitor":"spider"},"hair":0,"charge":0,"response":"counted"}}},{"number":19,"at":1618,"event":{"touch":{"cause":{"visitor":"spider"},"hair":5,"charge":0,"response":"began_digesting"}}},{"number":20,"at":1968,"event":{"meal":"spider"}}]},{"trap":{"phase":"open","charge":0,"snaps_left":1,"struggles":0,"timer":0},"now":4750,"log":[{"number":29,"at":3336,"event":{"splash":{"x":-72,"y":-33}}},{"number":30,"at":3381,"event":{"splash":{"x":32,"y":-51}}},{"number":31,"at":3381,"event":{"touch":{"cause":"raindrop","hair":3,"charge":15134,"response":"charged"}}},{"number":32,"at":3540,"event":{"splash":{"x":69,"y":-18}}},{"number":33,"at":3791,"event":{"touch":{"cause":{"visitor":"spider"},"hair":5,"charge":618,"response":"charged"}}},{"number":34,"at":3819,"event":{"touch":{"cause":{"visitor":"spider"},"hair":4,"charge":70696,"response":"snapped"}}},{"number":35,"at":3865,"event":{"touch":{"cause":{"visitor":"spider"},"hair":2,"charge":0,"response":"counted"}}},{"number":36,"at":3890,"event":{"touch":{"cause":{"visitor":"spider"},"hair":4,"charge":0,"response":"counted"}}},{"number":37,"at":3915,"event":{"touch":{"cause":{"visitor":"spider"},"hair":1,"charge":0,"response":"began_digesting"}}},{"number":38,"at":4265,"event":{"meal":"spider"}}]},{"trap":{"phase":"open","charge":0,"snaps_left":4,"struggles":0,"timer":0},"now":0,"log":[]}],"today":{"snaps":0,"rain_snaps":0,"digestions":0,"meals":0,"food":0},"reserve":68,"snaps_at_dawn":8},"has_umbrella":false},{"has_umbrella":false},{"plant":{"seedling":{"id":3,"name":"Mabel","genes":{"memory":72,"closing_time":29,"hairs":[44,24,36],"blush":10},"generation":1,"parents":[]},"leaves":[{"trap":{"phase":"reopening","charge":0,"snaps_left":3,"struggles":0,"timer":0},"now":2347,"log":[{"number":9,"at":873,"event":{"splash":{"x":16,"y":14}}},{"number":10,"at":873,"event":{"touch":{"cause":"raindrop","hair":4,"charge":10881,"response":"charged"}}},{"number":11,"at":884,"event":{"splash":{"x":55,"y":15}}},{"number":12,"at":964,"event":{"splash":{"x":78,"y":-64}}},{"number":13,"at":1014,"event":{"splash":{"x":-75,"y":1}}},{"number":14,"at":1858,"event":{"touch":{"cause":{"visitor":"spider"},"hair":5,"charge":0,"response":"charged"}}},{"number":15,"at":1893,"event":{"touch":{"cause":{"visitor":"spider"},"hair":5,"charge":71385,"response":"snapped"}}},{"number":16,"at":1947,"event":{"touch":{"cause":{"visitor":"spider"},"hair":3,"charge":0,"response":"counted"}}},{"number":17,"at":1972,"event":{"touch":{"cause":{"visitor":"spider"},"hair":1,"charge":0,"response":"counted"}}},{"number":18,"at":1997,"event":{"touch":{"cause":{"visitor":"spider"},"hair":2,"charge":0,"response":"began_digesting"}}},{"number":19,"at":2347,"event":{"meal":"spider"}}]},{"trap":{"phase":"open","charge":0,"snaps_left":3,"struggles":0,"timer":0},"now":2347,"log":[{"number":6,"at":885,"event":{"splash":{"x":-70,"y":48}}},{"number":7,"at":907,"event":{"splash":{"x":78,"y":-51}}},{"number":8,"at":974,"event":{"splash":{"x":-33,"y":59}}},{"number":9,"at":974,"event":{"touch":{"cause":"raindrop","hair":2,"charge":916,"response":"charged"}}},{"number":10,"at":985,"event":{"touch":{"cause":{"visitor":"spider"},"hair":4,"charge":90772,"response":"snapped"}}},{"number":11,"at":1006,"event":{"escape":"spider"}}]},{"trap":{"phase":"open","charge":0,"snaps_left":2,"struggles":0,"timer":0},"now":2347,"log":[{"number":7,"at":864,"event":{"splash":{"x":-71,"y":-10}}},{"number":8,"at":905,"event":{"splash":{"x":-51,"y":27}}},{"number":9,"at":922,"event":{"splash":{"x":-51,"y":10}}},{"number":10,"at":1039,"event":{"splash":{"x":80,"y":-35}}},{"number":11,"at":1135,"event":{"splash":{"x":-79,"y":-46}}},{"number":12,"at":1720,"event":{"touch":{"cause":{"visitor":"spider"},"hair":0,"charge":0,"response":"charged"}}},{"number":13,"at":1752,"event":{"touch":{"cause":{"visitor":"spider"},"hair":2,"charge":73478,"response":"snapped"}}},{"number":14,"at":1780,"event":{"escape":"spider"}}]}],"today":{"snaps":0,"rain_snaps":0,"digestions":0,"meals":0,"food":0},"reserve":30,"snaps_at_dawn":8},"has_umbrella":false},{"plant":{"seedling":{"id":9,"name":"Posy","genes":{"memory":71,"closing_time":16,"hairs":[52,27,44],"blush":56},"generation":1,"parents":[]},"leaves":[{"trap":{"phase":"open","charge":0,"snaps_left":4,"struggles":0,"timer":0},"now":0,"log":[]},{"trap":{"phase":"open","charge":0,"snaps_left":4,"struggles":0,"timer":0},"now":0,"log":[]},{"trap":{"phase":"open","charge":0,"snaps_left":1,"struggles":0,"timer":0},"now":4750,"log":[{"number":6,"at":3322,"event":{"meal":"spider"}},{"number":7,"at":3678,"event":{"touch":{"cause":{"visitor":"spider"},"hair":1,"charge":0,"response":"charged"}}},{"number":8,"at":3713,"event":{"touch":{"cause":{"visitor":"spider"},"hair":1,"charge":71049,"response":"snapped"}}},{"number":9,"at":3754,"event":{"touch":{"cause":{"visitor":"spider"},"hair":1,"charge":0,"response":"counted"}}},{"number":10,"at":3779,"event":{"touch":{"cause":{"visitor":"spider"},"hair":3,"charge":0,"response":"counted"}}},{"number":11,"at":3804,"event":{"touch":{"cause":{"visitor":"spider"},"hair":2,"charge":0,"response":"began_digesting"}}},{"number":12,"at":4154,"event":{"meal":"spider"}}]}],"today":{"snaps":0,"rain_snaps":0,"digestions":0,"meals":0,"food":0},"reserve":100,"snaps_at_dawn":9},"lure":"moss","has_umbrella":true}],"day":5,"spell":{"rain":"storm","from":500,"until":1000},"evening":{"day":4,"outcomes":[{"id":1,"name":"Audrey","tally":{"snaps":3,"rain_snaps":0,"digestions":3,"meals":3,"food":54},"spent":21,"overnight":13,"new_leaves":1,"energy":68},{"id":2,"name":"Darwin","tally":{"snaps":6,"rain_snaps":5,"digestions":0,"meals":0,"food":0},"spent":36,"overnight":3,"new_leaves":0,"energy":-32},{"id":3,"name":"Mabel","tally":{"snaps":4,"rain_snaps":0,"digestions":2,"meals":2,"food":36},"spent":20,"overnight":3,"new_leaves":0,"energy":30},{"id":9,"name":"Posy","tally":{"snaps":5,"rain_snaps":0,"digestions":5,"meals":5,"food":90},"spent":35,"overnight":55,"new_leaves":2,"energy":100}],"verdict":{"season":"spring","entrant":{"id":9,"name":"Posy","genes":{"memory":71,"closing_time":16,"hairs":[52,27,44],"blush":56},"generation":1,"parents":[]},"score":54}},"tray":{"seedlings":[{"id":4,"name":"Nipper","genes":{"memory":45,"closing_time":20,"hairs":[28,34,65],"blush":99},"generation":1,"parents":[]},{"id":5,"name":"Dido","genes":{"memory":78,"closing_time":30,"hairs":[60,67,54],"blush":77},"generation":1,"parents":[]},{"id":6,"name":"Basil","genes":{"memory":58,"closing_time":26,"hairs":[50,60,34],"blush":70},"generation":1,"parents":[]},{"id":7,"name":"Vesta","genes":{"memory":62,"closing_time":16,"hairs":[67,56,57],"blush":42},"generation":1,"parents":[]},{"id":8,"name":"Gulliver","genes":{"memory":59,"closing_time":22,"hairs":[27,54,41],"blush":64},"generation":1,"parents":[]}],"next_id":10},"has_sown_today":false,"records":[{"season":"spring","entrant":{"id":9,"name":"Posy","genes":{"memory":71,"closing_time":16,"hairs":[52,27,44],"blush":56},"generation":1,"parents":[]},"score":54},null,null],"seed":6,"dice":{"state":81362276}},"tab":7}
