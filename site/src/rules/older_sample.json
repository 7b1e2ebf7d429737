{"title":"Trees of Hollow Brook Park","traits":[{"id":100,"name":"Foliage","states":[{"id":101,"label":"evergreen"},{"id":102,"label":"broad and deciduous"}],"seasons":["spring","summer","autumn","winter"],"hint":"If the tree is bare, it's deciduous."},{"id":200,"name":"Needles","states":[{"id":201,"label":"in fives"},{"id":202,"label":"in pairs"},{"id":203,"label":"single"},{"id":204,"label":"scale-like"}],"seasons":["spring","summer","autumn","winter"],"hint":"Count the needles that grow from one point."},{"id":300,"name":"Twigs","states":[{"id":301,"label":"opposite"},{"id":302,"label":"alternate"}],"seasons":["spring","summer","autumn","winter"],"hint":"Opposite ones face each other in pairs."},{"id":400,"name":"Leaves","states":[{"id":401,"label":"lobed"},{"id":402,"label":"unlobed"},{"id":403,"label":"made of leaflets"}],"seasons":["spring","summer","autumn"],"hint":"A whole leaf has a bud at the foot of its stalk."},{"id":500,"name":"Leaf edges","states":[{"id":501,"label":"untoothed"},{"id":502,"label":"toothed"},{"id":503,"label":"bristle-tipped"}],"seasons":["spring","summer","autumn"],"hint":""},{"id":600,"name":"Bark","states":[{"id":601,"label":"smooth"},{"id":602,"label":"papery"},{"id":603,"label":"shaggy"},{"id":604,"label":"furrowed"},{"id":605,"label":"scaly"}],"seasons":["spring","summer","autumn","winter"],"hint":"Look at the trunk of a grown tree."},{"id":700,"name":"Fruit","states":[{"id":701,"label":"an acorn"},{"id":702,"label":"a husked nut"},{"id":703,"label":"winged"},{"id":704,"label":"fleshy"},{"id":705,"label":"cone-like"}],"seasons":["summer","autumn"],"hint":"Look on the ground too."},{"id":800,"name":"Scratched twig","states":[{"id":801,"label":"fragrant"},{"id":802,"label":"bitter-smelling"},{"id":803,"label":"scentless"}],"seasons":["spring","summer","autumn","winter"],"hint":"Use a twig that has just fallen."},{"id":900,"name":"End buds","states":[{"id":901,"label":"pointed"},{"id":902,"label":"blunt"},{"id":903,"label":"long and thin"},{"id":904,"label":"gray and woolly"},{"id":905,"label":"onion-shaped"},{"id":906,"label":"like a duck's bill"}],"seasons":["autumn","winter"],"hint":""},{"id":1000,"name":"Autumn color","states":[{"id":1001,"label":"red"},{"id":1002,"label":"orange"},{"id":1003,"label":"yellow"},{"id":1004,"label":"brown"},{"id":1005,"label":"green"}],"seasons":["autumn"],"hint":""},{"id":1100,"name":"Flowers","states":[{"id":1101,"label":"large and showy"},{"id":1102,"label":"small and red"},{"id":1103,"label":"small and pale"},{"id":1104,"label":"in catkins"}],"seasons":["spring"],"hint":""}],"species":[{"id":1,"name":"Sugar maple","latin":"Acer saccharum","abundance":"abundant","sketch":"maple","note":"Tapped for syrup in March.","marks":[102,301,401,501,604,603,703,803,901,1002,1003,1001,1103]},{"id":2,"name":"Red maple","latin":"Acer rubrum","abundance":"abundant","sketch":"maple","note":"Something on it is red in every season.","marks":[102,301,401,502,601,605,703,803,902,1001,1003,1102]},{"id":3,"name":"Red oak","latin":"Quercus rubra","abundance":"abundant","sketch":"pointed_oak","note":"Its acorn wears a flat beret.","marks":[102,302,401,503,604,701,803,901,1001,1004,1104]},{"id":4,"name":"Black oak","latin":"Quercus velutina","abundance":"occasional","sketch":"pointed_oak","note":"Found on dry ridges.","marks":[102,302,401,503,604,701,803,904,1003,1004,1104]},{"id":5,"name":"White oak","latin":"Quercus alba","abundance":"common","sketch":"oak","note":"Spreads wide when it grows in the open.","marks":[102,302,401,501,605,701,803,902,1001,1004,1104]},{"id":6,"name":"American beech","latin":"Fagus grandifolia","abundance":"common","sketch":"toothed","note":"Young trees keep their dead leaves all winter.","marks":[102,302,402,502,601,702,803,903,1003,1004,1103]},{"id":7,"name":"Paper birch","latin":"Betula papyrifera","abundance":"occasional","sketch":"heart","note":"Please don't peel its bark.","marks":[102,302,402,502,602,705,803,901,1003,1104]},{"id":8,"name":"Black birch","latin":"Betula lenta","abundance":"common","sketch":"toothed","note":"Its twigs smell of wintergreen.","marks":[102,302,402,502,601,605,705,801,901,1003,1104]},{"id":9,"name":"Shagbark hickory","latin":"Carya ovata","abundance":"occasional","sketch":"leaflets","note":"Bats roost under its loose bark.","marks":[102,302,403,502,603,702,803,902,1003,1104]},{"id":10,"name":"White ash","latin":"Fraxinus americana","abundance":"occasional","sketch":"leaflets","note":"The ridges of its bark make diamonds.","marks":[102,301,403,501,502,604,703,803,902,1003,1001,1103]},{"id":11,"name":"Black cherry","latin":"Prunus serotina","abundance":"occasional","sketch":"oval","note":"Its bark looks like burnt cornflakes.","marks":[102,302,402,502,605,704,802,901,1003,1002,1103]},{"id":12,"name":"Sassafras","latin":"Sassafras albidum","abundance":"rare","sketch":"mitten","note":"One branch can have leaves of three shapes.","marks":[102,302,401,402,501,604,704,801,902,1001,1002,1003,1103]},{"id":13,"name":"Flowering dogwood","latin":"Cornus florida","abundance":"rare","sketch":"oval","note":"A small tree at the edge of the wood.","marks":[102,301,402,501,605,704,803,905,1001,1101]},{"id":14,"name":"Tulip tree","latin":"Liriodendron tulipifera","abundance":"rare","sketch":"tulip","note":"The tallest tree in the park.","marks":[102,302,401,501,604,703,906,1003,1101]},{"id":15,"name":"White pine","latin":"Pinus strobus","abundance":"abundant","sketch":"pine","note":"Five needles, for the five letters of “white”.","marks":[101,201,604,705,801,1005]},{"id":16,"name":"Red pine","latin":"Pinus resinosa","abundance":"occasional","sketch":"pine","note":"Planted in rows by the reservoir.","marks":[101,202,605,705,801,1005]},{"id":17,"name":"Eastern hemlock","latin":"Tsuga canadensis","abundance":"common","sketch":"fir","note":"Each needle has two white stripes beneath.","marks":[101,203,604,605,705,801,1005]},{"id":18,"name":"Red cedar","latin":"Juniperus virginiana","abundance":"rare","sketch":"cedar","note":"A juniper, left from when this was pasture.","marks":[101,204,603,704,801,1005]}],"outlines":[["summer",{"questions":[[[],{"trait_id":100,"first":[101]}],[["a"],{"trait_id":200,"first":[201]}],[["b"],{"trait_id":300,"first":[301]}],[["b","a"],{"trait_id":400,"first":[401]}],[["b","a","a"],{"trait_id":500,"first":[501]}],[["b","b"],{"trait_id":400,"first":[401]}],[["b","b","a"],{"trait_id":500,"first":[503]}]]}]]}