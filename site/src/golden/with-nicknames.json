{"stet_version":2,"luck":5,"summer":3,"bed":{"plots":[{"parent":{"name":"Barbara","genes":{"egg":{"blocked_color":true,"activator":true,"purple":false,"yellow":false},"pollen":{"blocked_color":false,"activator":false,"purple":false,"yellow":true}}},"is_bagged":true,"dusted_by":[1]},{"parent":{"name":"Moonshine","genes":{"egg":{"blocked_color":false,"activator":false,"purple":false,"yellow":false},"pollen":{"blocked_color":false,"activator":false,"purple":false,"yellow":false}}},"is_bagged":false,"dusted_by":[]},null,null,null,null]},"rack":[{"id":12,"summer":2,"cross":{"mother":{"name":"Poppy","genes":{"egg":{"blocked_color":true,"activator":false,"purple":true,"yellow":false},"pollen":{"blocked_color":false,"activator":true,"purple":false,"yellow":true}}},"pollen":[{"father":{"name":"Poppy","genes":{"egg":{"blocked_color":true,"activator":false,"purple":true,"yellow":false},"pollen":{"blocked_color":false,"activator":true,"purple":false,"yellow":true}}},"share":8}],"seed":2086521587},"was_bagged":true,"picked":[0]},{"id":13,"summer":2,"cross":{"mother":{"name":"Moonshine","genes":{"egg":{"blocked_color":false,"activator":false,"purple":false,"yellow":false},"pollen":{"blocked_color":false,"activator":false,"purple":false,"yellow":false}}},"pollen":[{"father":{"name":"Poppy","genes":{"egg":{"blocked_color":true,"activator":false,"purple":true,"yellow":false},"pollen":{"blocked_color":false,"activator":true,"purple":false,"yellow":true}}},"share":8}],"seed":2653098647},"was_bagged":true,"picked":[0]},{"id":6,"summer":1,"cross":{"mother":{"name":"Sleeping Pearl","genes":{"egg":{"blocked_color":true,"activator":false,"purple":true,"yellow":false},"pollen":{"blocked_color":true,"activator":false,"purple":true,"yellow":false}}},"pollen":[{"father":{"name":"Miller’s Gold","genes":{"egg":{"blocked_color":false,"activator":false,"purple":false,"yellow":true},"pollen":{"blocked_color":false,"activator":true,"purple":false,"yellow":true}}},"share":8},{"father":{"name":"Moonshine","genes":{"egg":{"blocked_color":false,"activator":false,"purple":false,"yellow":false},"pollen":{"blocked_color":false,"activator":false,"purple":false,"yellow":false}}},"share":8},{"father":{"name":"Buttercup","genes":{"egg":{"blocked_color":false,"activator":false,"purple":false,"yellow":false},"pollen":{"blocked_color":false,"activator":false,"purple":false,"yellow":true}}},"share":8}],"seed":2266240409},"was_bagged":true,"picked":[8]}],"tin":[{"name":"Pip","kernel":{"place":0,"father":0,"genes":{"egg":{"blocked_color":false,"activator":false,"purple":false,"yellow":false},"pollen":{"blocked_color":true,"activator":true,"purple":true,"yellow":true}},"seed":1802801875},"mother":"Moonshine","father":"Poppy"},{"name":"Barbara","kernel":{"place":0,"father":0,"genes":{"egg":{"blocked_color":true,"activator":true,"purple":false,"yellow":false},"pollen":{"blocked_color":false,"activator":false,"purple":false,"yellow":true}},"seed":3107381664},"mother":"Poppy","father":"Poppy"}],"saved_count":3,"popped_count":840,"awards":[{"ribbon":"first_spark","summer":1,"mother":"Sleeping Pearl","kernel":{"place":8,"father":0,"genes":{"egg":{"blocked_color":true,"activator":false,"purple":true,"yellow":false},"pollen":{"blocked_color":false,"activator":true,"purple":false,"yellow":true}},"seed":2606503802}},{"ribbon":"detective","summer":1,"mother":"Sleeping Pearl","kernel":{"place":8,"father":0,"genes":{"egg":{"blocked_color":true,"activator":false,"purple":true,"yellow":false},"pollen":{"blocked_color":false,"activator":true,"purple":false,"yellow":true}},"seed":2606503802}},{"ribbon":"rubies","summer":2,"mother":"Poppy","kernel":{"place":0,"father":0,"genes":{"egg":{"blocked_color":true,"activator":true,"purple":false,"yellow":false},"pollen":{"blocked_color":false,"activator":false,"purple":false,"yellow":true}},"seed":3107381664}},{"ribbon":"stardust","summer":2,"mother":"Poppy","kernel":{"place":26,"father":0,"genes":{"egg":{"blocked_color":true,"activator":true,"purple":false,"yellow":false},"pollen":{"blocked_color":true,"activator":true,"purple":true,"yellow":true}},"seed":1381508671}},{"ribbon":"blue_moon","summer":2,"mother":"Moonshine","kernel":{"place":15,"father":0,"genes":{"egg":{"blocked_color":false,"activator":false,"purple":false,"yellow":false},"pollen":{"blocked_color":true,"activator":true,"purple":false,"yellow":false}},"seed":3372608836}}],"book":{"kernels":[{"name":"Poppy","saved_in":2,"birth":{"kernel":{"place":8,"father":0,"genes":{"egg":{"blocked_color":true,"activator":false,"purple":true,"yellow":false},"pollen":{"blocked_color":false,"activator":true,"purple":false,"yellow":true}},"seed":2606503802},"mother":"Sleeping Pearl","father":"Miller’s Gold","summer":1}},{"name":"Barbara","saved_in":3,"birth":{"kernel":{"place":0,"father":0,"genes":{"egg":{"blocked_color":true,"activator":true,"purple":false,"yellow":false},"pollen":{"blocked_color":false,"activator":false,"purple":false,"yellow":true}},"seed":3107381664},"mother":"Poppy","father":"Poppy","summer":2}},{"name":"Pip","saved_in":3,"birth":{"kernel":{"place":0,"father":0,"genes":{"egg":{"blocked_color":false,"activator":false,"purple":false,"yellow":false},"pollen":{"blocked_color":true,"activator":true,"purple":true,"yellow":true}},"seed":1802801875},"mother":"Moonshine","father":"Poppy","summer":2}}],"plants":[{"name":"Sleeping Pearl","summer":1,"ear":{"was_bagged":true,"tally":[{"father":0,"name":"Miller’s Gold","kernels":95,"plain":40,"freckled":0,"streaked":21,"patched":34},{"father":1,"name":"Moonshine","kernels":81,"plain":81,"freckled":0,"streaked":0,"patched":0},{"father":2,"name":"Buttercup","kernels":104,"plain":104,"freckled":0,"streaked":0,"patched":0}]}},{"name":"Miller’s Gold","summer":1,"ear":{"was_bagged":false,"tally":[{"father":0,"name":"Sleeping Pearl","kernels":77,"plain":41,"freckled":2,"streaked":34,"patched":0},{"father":1,"name":"Miller’s Gold","kernels":72,"plain":72,"freckled":0,"streaked":0,"patched":0},{"father":2,"name":"Moonshine","kernels":83,"plain":83,"freckled":0,"streaked":0,"patched":0},{"father":3,"name":"Buttercup","kernels":48,"plain":48,"freckled":0,"streaked":0,"patched":0}]}},{"name":"Moonshine","summer":1,"ear":{"was_bagged":false,"tally":[{"father":0,"name":"Sleeping Pearl","kernels":45,"plain":45,"freckled":0,"streaked":0,"patched":0},{"father":1,"name":"Miller’s Gold","kernels":76,"plain":76,"freckled":0,"streaked":0,"patched":0},{"father":2,"name":"Moonshine","kernels":83,"plain":83,"freckled":0,"streaked":0,"patched":0},{"father":3,"name":"Buttercup","kernels":76,"plain":76,"freckled":0,"streaked":0,"patched":0}]}},{"name":"Buttercup","summer":1,"ear":{"was_bagged":false,"tally":[{"father":0,"name":"Sleeping Pearl","kernels":59,"plain":59,"freckled":0,"streaked":0,"patched":0},{"father":1,"name":"Miller’s Gold","kernels":62,"plain":62,"freckled":0,"streaked":0,"patched":0},{"father":2,"name":"Moonshine","kernels":79,"plain":79,"freckled":0,"streaked":0,"patched":0},{"father":3,"name":"Buttercup","kernels":80,"plain":80,"freckled":0,"streaked":0,"patched":0}]}},{"name":"Poppy","summer":2,"ear":{"was_bagged":true,"tally":[{"father":0,"name":"Poppy","kernels":280,"plain":131,"freckled":46,"streaked":76,"patched":27}]}},{"name":"Moonshine","summer":2,"ear":{"was_bagged":true,"tally":[{"father":0,"name":"Poppy","kernels":280,"plain":213,"freckled":2,"streaked":39,"patched":26}]}}]},"nicknames":{"chosen":{"Poppy":"שרה 2","Pip":"Poppy"}}}
