{"garden":{"pots":[{"has_umbrella":false},{"plant":{"seedling":{"id":2,"name":"Darwin","genes":{"memory":30,"closing_time":15,"hairs":[66,44,60],"blush":45},"generation":1,"parents":[]},"leaves":[{"trap":{"phase":"open","charge":0,"snaps_left":4,"struggles":0,"timer":0},"now":0,"log":[]},{"trap":{"phase":"open","charge":0,"snaps_left":4,"struggles":0,"timer":0},"now":0,"log":[]},{"trap":{"phase":"open","charge":0,"snaps_left":4,"struggles":0,"timer":0},"now":0,"log":[]}],"today":{"snaps":0,"rain_snaps":0,"digestions":0,"meals":0,"food":0},"is_drowsy":false,"reserve":60,"snaps_at_dawn":12},"lure":"honey","has_umbrella":false},{"has_umbrella":false},{"has_umbrella":false}],"day":1,"spell":{"rain":"shower","from":1100,"until":1700},"tray":{"seedlings":[],"next_id":4},"frame":{"places":[{"seedling":{"id":1,"name":"Audrey","genes":{"memory":55,"closing_time":21,"hairs":[34,52,44],"blush":80},"generation":1,"parents":[]},"leaves":[{"trap":{"phase":"open","charge":0,"snaps_left":4,"struggles":0,"timer":0},"now":0,"log":[]},{"trap":{"phase":"open","charge":0,"snaps_left":3,"struggles":0,"timer":0},"now":221,"log":[{"number":1,"at":0,"event":{"touch":{"cause":"tickle","hair":4,"charge":0,"response":"charged"}}},{"number":2,"at":0,"event":{"touch":{"cause":"tickle","hair":4,"charge":100000,"response":"snapped"}}}]},{"trap":{"phase":"open","charge":0,"snaps_left":4,"struggles":0,"timer":0},"now":0,"log":[]}],"today":{"snaps":1,"rain_snaps":0,"digestions":0,"meals":0,"food":0},"is_drowsy":false,"reserve":60,"snaps_at_dawn":12},{"seedling":{"id":3,"name":"Mabel","genes":{"memory":72,"closing_time":29,"hairs":[44,24,36],"blush":10},"generation":1,"parents":[]},"leaves":[{"trap":{"phase":"open","charge":0,"snaps_left":4,"struggles":0,"timer":0},"now":0,"log":[]},{"trap":{"phase":"open","charge":0,"snaps_left":4,"struggles":0,"timer":0},"now":0,"log":[]},{"trap":{"phase":"open","charge":0,"snaps_left":4,"struggles":0,"timer":0},"now":0,"log":[]}],"today":{"snaps":0,"rain_snaps":0,"digestions":0,"meals":0,"food":0},"is_drowsy":false,"reserve":60,"snaps_at_dawn":12},null,null,null,null]},"has_sown_today":false,"records":[null,null,null],"seed":788639468,"dice":{"state":1182348233}},"tab":330359800}
