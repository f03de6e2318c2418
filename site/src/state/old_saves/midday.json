{"garden":{"pots":[{"plant":{"seedling":{"id":1,"name":"Audrey","genes":{"memory":55,"closing_time":21,"hairs":[34,52,44],"blush":80},"generation":1,"parents":[]},"leaves":[{"trap":{"phase":"open","charge":95083,"snaps_left":3,"struggles":0,"timer":0},"now":2947,"log":[{"number":15,"at":1492,"event":{"touch":{"cause":{"visitor":"spider"},"hair":1,"charge":1034,"response":"charged"}}},{"number":16,"at":1522,"event":{"touch":{"cause":{"visitor":"spider"},"hair":1,"charge":69218,"response":"snapped"}}},{"number":17,"at":1568,"event":{"touch":{"cause":{"visitor":"spider"},"hair":5,"charge":0,"response":"counted"}}},{"number":18,"at":1593,"event":{"touch":{"cause":{"visitor":"spider"},"hair":0,"charge":0,"response":"counted"}}},{"number":19,"at":1618,"event":{"touch":{"cause":{"visitor":"spider"},"hair":5,"charge":0,"response":"began_digesting"}}},{"number":20,"at":1968,"event":{"meal":"spider"}},{"number":21,"at":2874,"event":{"splash":{"x":81,"y":40}}},{"number":22,"at":2939,"event":{"splash":{"x":86,"y":-19}}},{"number":23,"at":2943,"event":{"splash":{"x":63,"y":2}}},{"number":24,"at":2943,"event":{"touch":{"cause":"raindrop","hair":4,"charge":0,"response":"charged"}}}]},{"trap":{"phase":"open","charge":37400,"snaps_left":1,"struggles":0,"timer":0},"now":5350,"log":[{"number":35,"at":3865,"event":{"touch":{"cause":{"visitor":"spider"},"hair":2,"charge":0,"response":"counted"}}},{"number":36,"at":3890,"event":{"touch":{"cause":{"visitor":"spider"},"hair":4,"charge":0,"response":"counted"}}},{"number":37,"at":3915,"event":{"touch":{"cause":{"visitor":"spider"},"hair":1,"charge":0,"response":"began_digesting"}}},{"number":38,"at":4265,"event":{"meal":"spider"}},{"number":39,"at":5253,"event":{"splash":{"x":88,"y":33}}},{"number":40,"at":5272,"event":{"splash":{"x":-32,"y":-55}}},{"number":41,"at":5272,"event":{"touch":{"cause":"raindrop","hair":0,"charge":0,"response":"charged"}}},{"number":42,"at":5291,"event":{"splash":{"x":-72,"y":27}}},{"number":43,"at":5334,"event":{"splash":{"x":57,"y":-44}}}]},{"trap":{"phase":"open","charge":98747,"snaps_left":4,"struggles":0,"timer":0},"now":600,"log":[{"number":1,"at":536,"event":{"splash":{"x":-63,"y":-20}}},{"number":2,"at":583,"event":{"splash":{"x":61,"y":-46}}},{"number":3,"at":599,"event":{"splash":{"x":-46,"y":41}}},{"number":4,"at":599,"event":{"touch":{"cause":"raindrop","hair":2,"charge":0,"response":"charged"}}}]}],"today":{"snaps":0,"rain_snaps":0,"digestions":0,"meals":0,"food":0},"reserve":68,"snaps_at_dawn":8},"has_umbrella":false},{"has_umbrella":false},{"plant":{"seedling":{"id":3,"name":"Mabel","genes":{"memory":72,"closing_time":29,"hairs":[44,24,36],"blush":10},"generation":1,"parents":[]},"leaves":[{"trap":{"phase":"closing","charge":0,"snaps_left":2,"struggles":0,"timer":17},"now":2947,"log":[{"number":14,"at":1858,"event":{"touch":{"cause":{"visitor":"spider"},"hair":5,"charge":0,"response":"charged"}}},{"number":15,"at":1893,"event":{"touch":{"cause":{"visitor":"spider"},"hair":5,"charge":71385,"response":"snapped"}}},{"number":16,"at":1947,"event":{"touch":{"cause":{"visitor":"spider"},"hair":3,"charge":0,"response":"counted"}}},{"number":17,"at":1972,"event":{"touch":{"cause":{"visitor":"spider"},"hair":1,"charge":0,"response":"counted"}}},{"number":18,"at":1997,"event":{"touch":{"cause":{"visitor":"spider"},"hair":2,"charge":0,"response":"began_digesting"}}},{"number":19,"at":2347,"event":{"meal":"spider"}},{"number":20,"at":2881,"event":{"splash":{"x":57,"y":-31}}},{"number":21,"at":2881,"event":{"touch":{"cause":"raindrop","hair":3,"charge":0,"response":"charged"}}},{"number":22,"at":2884,"event":{"splash":{"x":-69,"y":57}}},{"number":23,"at":2885,"event":{"splash":{"x":-37,"y":-64}}},{"number":24,"at":2930,"event":{"splash":{"x":26,"y":43}}},{"number":25,"at":2930,"event":{"touch":{"cause":"raindrop","hair":5,"charge":62378,"response":"snapped"}}}]},{"trap":{"phase":"open","charge":0,"snaps_left":3,"struggles":0,"timer":0},"now":2947,"log":[{"number":1,"at":2920,"event":{"splash":{"x":-87,"y":44}}}]},{"trap":{"phase":"open","charge":0,"snaps_left":2,"struggles":0,"timer":0},"now":2947,"log":[{"number":12,"at":1720,"event":{"touch":{"cause":{"visitor":"spider"},"hair":0,"charge":0,"response":"charged"}}},{"number":13,"at":1752,"event":{"touch":{"cause":{"visitor":"spider"},"hair":2,"charge":73478,"response":"snapped"}}},{"number":14,"at":1780,"event":{"escape":"spider"}},{"number":15,"at":2848,"event":{"splash":{"x":72,"y":64}}},{"number":16,"at":2854,"event":{"splash":{"x":-82,"y":38}}},{"number":17,"at":2858,"event":{"splash":{"x":76,"y":-30}}},{"number":18,"at":2894,"event":{"splash":{"x":-42,"y":21}}}]}],"today":{"snaps":1,"rain_snaps":1,"digestions":0,"meals":0,"food":0},"reserve":30,"snaps_at_dawn":8},"has_umbrella":false},{"plant":{"seedling":{"id":9,"name":"Posy","genes":{"memory":71,"closing_time":16,"hairs":[52,27,44],"blush":56},"generation":1,"parents":[]},"leaves":[{"trap":{"phase":"open","charge":0,"snaps_left":4,"struggles":0,"timer":0},"now":600,"log":[]},{"trap":{"phase":"open","charge":0,"snaps_left":4,"struggles":0,"timer":0},"now":600,"log":[]},{"trap":{"phase":"digesting","charge":0,"snaps_left":0,"struggles":3,"timer":248},"visitor":{"insect":"spider","activity":"caught","from":{"x":-50,"y":5},"to":{"x":-46,"y":7},"elapsed":25,"duration":25,"steps_left":2},"now":5350,"log":[{"number":12,"at":4154,"event":{"meal":"spider"}},{"number":13,"at":4984,"event":{"touch":{"cause":{"visitor":"spider"},"hair":0,"charge":0,"response":"charged"}}},{"number":14,"at":5011,"event":{"touch":{"cause":{"visitor":"spider"},"hair":1,"charge":76822,"response":"snapped"}}},{"number":15,"at":5052,"event":{"touch":{"cause":{"visitor":"spider"},"hair":4,"charge":0,"response":"counted"}}},{"number":16,"at":5077,"event":{"touch":{"cause":{"visitor":"spider"},"hair":0,"charge":0,"response":"counted"}}},{"number":17,"at":5102,"event":{"touch":{"cause":{"visitor":"spider"},"hair":4,"charge":0,"response":"began_digesting"}}}]}],"today":{"snaps":1,"rain_snaps":0,"digestions":1,"meals":0,"food":0},"reserve":100,"snaps_at_dawn":9},"lure":"moss","has_umbrella":true}],"day":5,"clock":600,"spell":{"rain":"storm","from":500,"until":1000},"tray":{"seedlings":[{"id":4,"name":"Nipper","genes":{"memory":45,"closing_time":20,"hairs":[28,34,65],"blush":99},"generation":1,"parents":[]},{"id":5,"name":"Dido","genes":{"memory":78,"closing_time":30,"hairs":[60,67,54],"blush":77},"generation":1,"parents":[]},{"id":6,"name":"Basil","genes":{"memory":58,"closing_time":26,"hairs":[50,60,34],"blush":70},"generation":1,"parents":[]},{"id":7,"name":"Vesta","genes":{"memory":62,"closing_time":16,"hairs":[67,56,57],"blush":42},"generation":1,"parents":[]},{"id":8,"name":"Gulliver","genes":{"memory":59,"closing_time":22,"hairs":[27,54,41],"blush":64},"generation":1,"parents":[]}],"next_id":10},"has_sown_today":false,"records":[{"season":"spring","entrant":{"id":9,"name":"Posy","genes":{"memory":71,"closing_time":16,"hairs":[52,27,44],"blush":56},"generation":1,"parents":[]},"score":54},null,null],"seed":6,"dice":{"state":2138885168}},"tab":7}
