bench {"name":"Harbor","puzzle":{"wall":[{"x":200,"y":350,"teeth":20,"role":"crank"},{"x":900,"y":170,"teeth":28,"role":{"toy":["drummer","clockwise"]}},{"x":900,"y":530,"teeth":28,"role":{"toy":["hen","clockwise"]}},{"x":560,"y":350,"teeth":26,"role":{"toy":["whale","counterclockwise"]}},{"x":400,"y":110,"teeth":10,"role":"idler"}],"links":300},"sketch":[{"x":183.9786307216039,"y":405.01019974929204},{"x":158.82299397702596,"y":389.840438313298},{"x":144.49126099640972,"y":364.19810706548725},{"x":144.75071147139764,"y":334.823621410396},{"x":159.53314551948202,"y":309.43844137037723},{"x":379.766572759741,"y":89.71922068518862},{"x":392.8828813493089,"y":82.25025748561042},{"x":407.974869136632,"y":82.48449437577912},{"x":420.853070161171,"y":90.35690827908661},{"x":427.9425554218165,"y":103.682153531333},{"x":487.349355903277,"y":366.42640081853415},{"x":507.2922854001255,"y":402.6292651780169},{"x":543.465404734158,"y":422.62609648683207},{"x":584.729991647137,"y":420.25930717458283},{"x":618.3795176121695,"y":396.2576983310912},{"x":837.1297502638174,"y":120.1840171819018},{"x":877.6128750774013,"y":92.97327032956039},{"x":926.374424093045,"y":94.24585688041066},{"x":965.3831052669209,"y":123.53119334781915},{"x":980.2140913183152,"y":170},{"x":980.2140913183152,"y":530},{"x":971.7491610214046,"y":565.8658380460791},{"x":948.1409650731299,"y":594.1618884373793},{"x":914.37221236799,"y":608.9160310562589},{"x":877.5700830102454,"y":607.0142796490088}],"best_sketch":[{"x":183.9786307216039,"y":405.01019974929204},{"x":158.82299397702596,"y":389.840438313298},{"x":144.49126099640972,"y":364.19810706548725},{"x":144.75071147139764,"y":334.823621410396},{"x":159.53314551948202,"y":309.43844137037723},{"x":379.766572759741,"y":89.71922068518862},{"x":392.8828813493089,"y":82.25025748561042},{"x":407.974869136632,"y":82.48449437577912},{"x":420.853070161171,"y":90.35690827908661},{"x":427.9425554218165,"y":103.682153531333},{"x":487.349355903277,"y":366.42640081853415},{"x":507.2922854001255,"y":402.6292651780169},{"x":543.465404734158,"y":422.62609648683207},{"x":584.729991647137,"y":420.25930717458283},{"x":618.3795176121695,"y":396.2576983310912},{"x":837.1297502638174,"y":120.1840171819018},{"x":877.6128750774013,"y":92.97327032956039},{"x":926.374424093045,"y":94.24585688041066},{"x":965.3831052669209,"y":123.53119334781915},{"x":980.2140913183152,"y":170},{"x":980.2140913183152,"y":530},{"x":971.7491610214046,"y":565.8658380460791},{"x":948.1409650731299,"y":594.1618884373793},{"x":914.37221236799,"y":608.9160310562589},{"x":877.5700830102454,"y":607.0142796490088}]}
bench_mode "trying"
detour {"place":{"shared":"AEASYBIAAUDABSABLYKAAA4EACVBYAQDQQBBEHAIAIYACXQ2B4AZAADOBIAQACAHAICEQYLSMJXXFQU5JJVQ"}}
progress {"window":2,"sketches":[[1,[{"x":219.27120545562974,"y":547.291144241705},{"x":187.90689438834596,"y":537.4640803367238},{"x":167.1036386118213,"y":512.0177497011603},{"x":163.7072802562078,"y":479.3259167204573},{"x":178.83547770006516,"y":450.14666320331617},{"x":498.2532165500977,"y":120.21999480497433},{"x":524.5921638355443,"y":101.68908488800881},{"x":555.9028326673051,"y":94.1540478101948},{"x":587.7887971768984,"y":98.67290095553862},{"x":615.7728524868205,"y":114.61113846372773},{"x":955.7728524868205,"y":404.61113846372774},{"x":983.2169943143392,"y":448.52335815790434},{"x":980.4507548401973,"y":500.2322730400627},{"x":948.4783658318851,"y":540.9659237507435},{"x":898.9068081834446,"y":555.9367163625574}]],[2,[{"x":137.08452807031495,"y":207.9614096032294},{"x":122.71342290448925,"y":168.9731432953688},{"x":138.47256943176998,"y":130.52495901949464},{"x":176.07334097188158,"y":112.83893196511598},{"x":215.73936463262456,"y":125.21714428860025},{"x":506.39095305106315,"y":357.1742835670996},{"x":532.8693412668715,"y":371.5490137538949},{"x":562.6819400928534,"y":375.9018130475997},{"x":592.1649430471907,"y":369.6977460553145},{"x":617.6950491906363,"y":353.69925891575576},{"x":886.1512874220729,"y":110.54735834529461},{"x":942.5846105964243,"y":89.8275593854854},{"x":997.5662048068311,"y":114.13916837209638},{"x":1020.2139043183372,"y":169.82679482782018},{"x":997.8069064719059,"y":225.6117074919602},{"x":617.8069064719059,"y":620.6117074919601},{"x":590.6387778124697,"y":639.1320830692159},{"x":558.3226247290763,"y":645.1965514110395},{"x":526.2883095478248,"y":637.7861413517693},{"x":499.9183392984409,"y":618.1459734445211}]]],"scores":[[1,{"links":115,"has_star":true}],[2,{"links":139,"has_star":true}]],"best_sketches":[[1,[{"x":219.27120545562974,"y":547.291144241705},{"x":187.90689438834596,"y":537.4640803367238},{"x":167.1036386118213,"y":512.0177497011603},{"x":163.7072802562078,"y":479.3259167204573},{"x":178.83547770006516,"y":450.14666320331617},{"x":498.2532165500977,"y":120.21999480497433},{"x":524.5921638355443,"y":101.68908488800881},{"x":555.9028326673051,"y":94.1540478101948},{"x":587.7887971768984,"y":98.67290095553862},{"x":615.7728524868205,"y":114.61113846372773},{"x":955.7728524868205,"y":404.61113846372774},{"x":983.2169943143392,"y":448.52335815790434},{"x":980.4507548401973,"y":500.2322730400627},{"x":948.4783658318851,"y":540.9659237507435},{"x":898.9068081834446,"y":555.9367163625574}]],[2,[{"x":137.08452807031495,"y":207.9614096032294},{"x":122.71342290448925,"y":168.9731432953688},{"x":138.47256943176998,"y":130.52495901949464},{"x":176.07334097188158,"y":112.83893196511598},{"x":215.73936463262456,"y":125.21714428860025},{"x":506.39095305106315,"y":357.1742835670996},{"x":532.8693412668715,"y":371.5490137538949},{"x":562.6819400928534,"y":375.9018130475997},{"x":592.1649430471907,"y":369.6977460553145},{"x":617.6950491906363,"y":353.69925891575576},{"x":886.1512874220729,"y":110.54735834529461},{"x":942.5846105964243,"y":89.8275593854854},{"x":997.5662048068311,"y":114.13916837209638},{"x":1020.2139043183372,"y":169.82679482782018},{"x":997.8069064719059,"y":225.6117074919602},{"x":617.8069064719059,"y":620.6117074919601},{"x":590.6387778124697,"y":639.1320830692159},{"x":558.3226247290763,"y":645.1965514110395},{"x":526.2883095478248,"y":637.7861413517693},{"x":499.9183392984409,"y":618.1459734445211}]]]}
shared {"codes":["AEASYBIAAUDABSABLYKAAA4EACVBYAQDQQBBEHAIAIYACXQ2B4AZAADOBIAQACAHAICEQYLSMJXXFQU5JJVQ"],"progress":{"window":1,"sketches":[[0,[{"x":183.9786307216039,"y":405.01019974929204},{"x":158.82299397702596,"y":389.840438313298},{"x":144.49126099640972,"y":364.19810706548725},{"x":144.75071147139764,"y":334.823621410396},{"x":159.53314551948202,"y":309.43844137037723},{"x":379.766572759741,"y":89.71922068518862},{"x":384.20552007447463,"y":86.09945625335874},{"x":389.27584021267165,"y":83.43509863826357},{"x":394.7748508222311,"y":81.8326535936912},{"x":400.48273296190365,"y":81.35617769238142},{"x":901.3516522933303,"y":89.79729753866798},{"x":956.3997805995857,"y":112.9617216744613},{"x":980.1824054477734,"y":167.74560371010426},{"x":959.515508539808,"y":223.77922172429655},{"x":905.8558886411137,"y":250.00005633901702},{"x":554.5623891189658,"y":275.7142333994842},{"x":505.4428715387585,"y":299.2904105165163},{"x":485.515486632993,"y":350},{"x":505.4428715387585,"y":400.7095894834837},{"x":554.5623891189658,"y":424.2857666005158},{"x":905.8558886411138,"y":449.99994366098304},{"x":963.3810018981612,"y":480.83548999117045},{"x":978.943334299772,"y":544.2214772670586},{"x":942.239502740429,"y":598.1918239546671},{"x":877.5700830102454,"y":607.0142796490088}]]],"scores":[[0,{"links":174,"has_star":false}]],"best_sketches":[[0,[{"x":183.9786307216039,"y":405.01019974929204},{"x":158.82299397702596,"y":389.840438313298},{"x":144.49126099640972,"y":364.19810706548725},{"x":144.75071147139764,"y":334.823621410396},{"x":159.53314551948202,"y":309.43844137037723},{"x":379.766572759741,"y":89.71922068518862},{"x":384.20552007447463,"y":86.09945625335874},{"x":389.27584021267165,"y":83.43509863826357},{"x":394.7748508222311,"y":81.8326535936912},{"x":400.48273296190365,"y":81.35617769238142},{"x":901.3516522933303,"y":89.79729753866798},{"x":956.3997805995857,"y":112.9617216744613},{"x":980.1824054477734,"y":167.74560371010426},{"x":959.515508539808,"y":223.77922172429655},{"x":905.8558886411137,"y":250.00005633901702},{"x":554.5623891189658,"y":275.7142333994842},{"x":505.4428715387585,"y":299.2904105165163},{"x":485.515486632993,"y":350},{"x":505.4428715387585,"y":400.7095894834837},{"x":554.5623891189658,"y":424.2857666005158},{"x":905.8558886411138,"y":449.99994366098304},{"x":963.3810018981612,"y":480.83548999117045},{"x":978.943334299772,"y":544.2214772670586},{"x":942.239502740429,"y":598.1918239546671},{"x":877.5700830102454,"y":607.0142796490088}]]]}}
