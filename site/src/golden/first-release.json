{"luck":2027,"summer":3,"bed":{"plots":[{"parent":{"name":"Pip","genes":{"egg":{"blocked_color":true,"activator":false,"purple":true,"yellow":false},"pollen":{"blocked_color":false,"activator":true,"purple":false,"yellow":true}}},"is_bagged":true,"dusted_by":[1]},{"parent":{"name":"Buttercup","genes":{"egg":{"blocked_color":false,"activator":false,"purple":false,"yellow":false},"pollen":{"blocked_color":false,"activator":true,"purple":false,"yellow":true}}},"is_bagged":false,"dusted_by":[]},null,null,null,null]},"rack":[{"id":12,"summer":2,"cross":{"mother":{"name":"Poppy","genes":{"egg":{"blocked_color":true,"activator":false,"purple":true,"yellow":false},"pollen":{"blocked_color":false,"activator":true,"purple":false,"yellow":true}}},"pollen":[{"father":{"name":"Poppy","genes":{"egg":{"blocked_color":true,"activator":false,"purple":true,"yellow":false},"pollen":{"blocked_color":false,"activator":true,"purple":false,"yellow":true}}},"share":8}],"seed":2136751907},"was_bagged":true,"picked":[]},{"id":6,"summer":1,"cross":{"mother":{"name":"Sleeping Pearl","genes":{"egg":{"blocked_color":true,"activator":false,"purple":true,"yellow":false},"pollen":{"blocked_color":true,"activator":false,"purple":true,"yellow":false}}},"pollen":[{"father":{"name":"Miller’s Gold","genes":{"egg":{"blocked_color":false,"activator":false,"purple":false,"yellow":true},"pollen":{"blocked_color":false,"activator":false,"purple":false,"yellow":true}}},"share":8},{"father":{"name":"Moonshine","genes":{"egg":{"blocked_color":false,"activator":false,"purple":false,"yellow":false},"pollen":{"blocked_color":false,"activator":false,"purple":false,"yellow":false}}},"share":8},{"father":{"name":"Buttercup","genes":{"egg":{"blocked_color":false,"activator":false,"purple":false,"yellow":false},"pollen":{"blocked_color":false,"activator":true,"purple":false,"yellow":true}}},"share":8}],"seed":3186134314},"was_bagged":true,"picked":[7,21,26]},{"id":8,"summer":1,"cross":{"mother":{"name":"Moonshine","genes":{"egg":{"blocked_color":false,"activator":false,"purple":false,"yellow":false},"pollen":{"blocked_color":false,"activator":false,"purple":false,"yellow":false}}},"pollen":[{"father":{"name":"Sleeping Pearl","genes":{"egg":{"blocked_color":true,"activator":false,"purple":true,"yellow":false},"pollen":{"blocked_color":true,"activator":false,"purple":true,"yellow":false}}},"share":2},{"father":{"name":"Miller’s Gold","genes":{"egg":{"blocked_color":false,"activator":false,"purple":false,"yellow":true},"pollen":{"blocked_color":false,"activator":false,"purple":false,"yellow":true}}},"share":3},{"father":{"name":"Moonshine","genes":{"egg":{"blocked_color":false,"activator":false,"purple":false,"yellow":false},"pollen":{"blocked_color":false,"activator":false,"purple":false,"yellow":false}}},"share":3},{"father":{"name":"Buttercup","genes":{"egg":{"blocked_color":false,"activator":false,"purple":false,"yellow":false},"pollen":{"blocked_color":false,"activator":true,"purple":false,"yellow":true}}},"share":3}],"seed":2318366894},"was_bagged":false,"picked":[]}],"tin":[{"name":"Pip","kernel":{"place":26,"father":2,"genes":{"egg":{"blocked_color":true,"activator":false,"purple":true,"yellow":false},"pollen":{"blocked_color":false,"activator":true,"purple":false,"yellow":true}},"seed":1992228211},"mother":"Sleeping Pearl","father":"Buttercup"},{"name":"Barbara","kernel":{"place":21,"father":2,"genes":{"egg":{"blocked_color":true,"activator":false,"purple":true,"yellow":false},"pollen":{"blocked_color":false,"activator":true,"purple":false,"yellow":true}},"seed":1545860014},"mother":"Sleeping Pearl","father":"Buttercup"}],"saved_count":3,"popped_count":560,"awards":[{"ribbon":"first_spark","summer":1,"mother":"Sleeping Pearl","kernel":{"place":7,"father":2,"genes":{"egg":{"blocked_color":true,"activator":false,"purple":true,"yellow":false},"pollen":{"blocked_color":false,"activator":true,"purple":false,"yellow":true}},"seed":3933162624}},{"ribbon":"detective","summer":1,"mother":"Sleeping Pearl","kernel":{"place":7,"father":2,"genes":{"egg":{"blocked_color":true,"activator":false,"purple":true,"yellow":false},"pollen":{"blocked_color":false,"activator":true,"purple":false,"yellow":true}},"seed":3933162624}},{"ribbon":"blue_moon","summer":1,"mother":"Sleeping Pearl","kernel":{"place":133,"father":2,"genes":{"egg":{"blocked_color":true,"activator":false,"purple":true,"yellow":false},"pollen":{"blocked_color":false,"activator":true,"purple":false,"yellow":false}},"seed":2381685513}},{"ribbon":"rubies","summer":2,"mother":"Poppy","kernel":{"place":6,"father":0,"genes":{"egg":{"blocked_color":true,"activator":false,"purple":false,"yellow":true},"pollen":{"blocked_color":false,"activator":true,"purple":false,"yellow":false}},"seed":2874902981}},{"ribbon":"stardust","summer":2,"mother":"Poppy","kernel":{"place":0,"father":0,"genes":{"egg":{"blocked_color":true,"activator":true,"purple":true,"yellow":true},"pollen":{"blocked_color":true,"activator":true,"purple":true,"yellow":false}},"seed":3950896745}}]}
