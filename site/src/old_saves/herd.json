{"zebras":[{"number":0,"design":{"marks":[{"brush":"direction","radius":36,"spots":[{"x":530,"y":300},{"x":530,"y":312},{"x":530,"y":323},{"x":530,"y":335},{"x":530,"y":346},{"x":530,"y":358},{"x":530,"y":369},{"x":530,"y":381},{"x":530,"y":392},{"x":529,"y":404},{"x":528,"y":415},{"x":527,"y":427},{"x":526,"y":438},{"x":524,"y":450},{"x":522,"y":461},{"x":519,"y":472},{"x":517,"y":484},{"x":515,"y":495},{"x":512,"y":506},{"x":510,"y":517},{"x":507,"y":529},{"x":505,"y":540}]},{"brush":"direction","radius":36,"spots":[{"x":160,"y":330},{"x":172,"y":331},{"x":183,"y":333},{"x":195,"y":333},{"x":207,"y":335},{"x":219,"y":336},{"x":230,"y":337},{"x":242,"y":339},{"x":253,"y":341},{"x":265,"y":345},{"x":276,"y":348},{"x":286,"y":353},{"x":297,"y":358},{"x":306,"y":366},{"x":315,"y":374},{"x":323,"y":382},{"x":330,"y":391},{"x":337,"y":400},{"x":344,"y":410},{"x":351,"y":420},{"x":357,"y":430},{"x":363,"y":440},{"x":370,"y":450},{"x":376,"y":460},{"x":382,"y":470},{"x":388,"y":480},{"x":394,"y":490},{"x":400,"y":500}]},{"brush":"direction","radius":36,"spots":[{"x":150,"y":450},{"x":162,"y":451},{"x":174,"y":451},{"x":186,"y":452},{"x":198,"y":453},{"x":209,"y":455},{"x":221,"y":457},{"x":232,"y":461},{"x":243,"y":467},{"x":253,"y":473},{"x":263,"y":480},{"x":272,"y":487},{"x":281,"y":495},{"x":291,"y":503},{"x":300,"y":510}]},{"brush":"direction","radius":36,"spots":[{"x":670,"y":150},{"x":676,"y":160},{"x":682,"y":169},{"x":688,"y":179},{"x":693,"y":188},{"x":699,"y":198},{"x":704,"y":208},{"x":709,"y":218},{"x":714,"y":228},{"x":719,"y":238},{"x":723,"y":248},{"x":728,"y":259},{"x":732,"y":269},{"x":736,"y":279},{"x":741,"y":290},{"x":745,"y":300}]},{"brush":"direction","radius":36,"spots":[{"x":575,"y":560},{"x":585,"y":555},{"x":596,"y":550},{"x":607,"y":546},{"x":618,"y":546},{"x":629,"y":549},{"x":640,"y":554},{"x":650,"y":559},{"x":660,"y":565}]},{"brush":"direction","radius":36,"spots":[{"x":170,"y":630},{"x":181,"y":631},{"x":192,"y":632},{"x":203,"y":633},{"x":214,"y":634},{"x":226,"y":636},{"x":237,"y":637},{"x":248,"y":638},{"x":259,"y":639},{"x":270,"y":640}]},{"brush":"direction","radius":36,"spots":[{"x":870,"y":190},{"x":865,"y":200},{"x":860,"y":209},{"x":855,"y":219},{"x":850,"y":229},{"x":847,"y":240},{"x":844,"y":250},{"x":844,"y":261},{"x":844,"y":272},{"x":845,"y":283},{"x":847,"y":294},{"x":848,"y":305}]},{"brush":"broad","radius":56,"spots":[{"x":170,"y":330},{"x":182,"y":330},{"x":193,"y":330},{"x":205,"y":329},{"x":217,"y":329},{"x":229,"y":329},{"x":240,"y":329},{"x":252,"y":330},{"x":264,"y":331},{"x":275,"y":332},{"x":287,"y":335},{"x":298,"y":339},{"x":308,"y":345},{"x":318,"y":352},{"x":327,"y":359},{"x":336,"y":367},{"x":344,"y":375},{"x":352,"y":383},{"x":360,"y":392},{"x":367,"y":401},{"x":374,"y":411},{"x":379,"y":421},{"x":382,"y":432},{"x":377,"y":441},{"x":365,"y":444},{"x":354,"y":445},{"x":342,"y":444},{"x":330,"y":444},{"x":318,"y":444},{"x":307,"y":443},{"x":295,"y":442},{"x":283,"y":440},{"x":272,"y":439},{"x":260,"y":438},{"x":248,"y":437},{"x":237,"y":435},{"x":225,"y":434},{"x":213,"y":432},{"x":202,"y":431},{"x":190,"y":430}]},{"brush":"fine","radius":46,"spots":[{"x":620,"y":570},{"x":620,"y":582},{"x":620,"y":593},{"x":620,"y":605},{"x":620,"y":617},{"x":620,"y":628},{"x":620,"y":640},{"x":620,"y":652},{"x":620,"y":663},{"x":620,"y":675},{"x":620,"y":687},{"x":620,"y":698},{"x":620,"y":710}]},{"brush":"fine","radius":46,"spots":[{"x":215,"y":600},{"x":215,"y":611},{"x":215,"y":622},{"x":215,"y":633},{"x":215,"y":644},{"x":215,"y":655},{"x":215,"y":666},{"x":215,"y":677},{"x":215,"y":688},{"x":215,"y":699},{"x":215,"y":710}]},{"brush":"fine","radius":46,"spots":[{"x":825,"y":160},{"x":829,"y":171},{"x":833,"y":182},{"x":837,"y":193},{"x":841,"y":204},{"x":845,"y":215},{"x":850,"y":225},{"x":854,"y":236},{"x":858,"y":247},{"x":862,"y":258},{"x":866,"y":269},{"x":870,"y":280}]}],"style":{"spacing":31,"boldness":58,"forking":80,"waviness":35,"seed":11}}},{"number":1,"design":{"marks":[{"brush":"direction","radius":36,"spots":[{"x":480,"y":300},{"x":480,"y":312},{"x":481,"y":323},{"x":481,"y":335},{"x":482,"y":346},{"x":482,"y":358},{"x":482,"y":370},{"x":482,"y":381},{"x":482,"y":393},{"x":482,"y":405},{"x":482,"y":416},{"x":481,"y":428},{"x":481,"y":439},{"x":479,"y":451},{"x":478,"y":462},{"x":477,"y":474},{"x":475,"y":485},{"x":473,"y":497},{"x":472,"y":508},{"x":470,"y":520}]},{"brush":"direction","radius":36,"spots":[{"x":300,"y":290},{"x":302,"y":301},{"x":305,"y":313},{"x":307,"y":324},{"x":309,"y":335},{"x":312,"y":346},{"x":314,"y":358},{"x":316,"y":369},{"x":318,"y":380},{"x":320,"y":392},{"x":322,"y":403},{"x":323,"y":414},{"x":325,"y":426},{"x":327,"y":437},{"x":328,"y":449},{"x":330,"y":460}]},{"brush":"direction","radius":36,"spots":[{"x":140,"y":350},{"x":151,"y":350},{"x":162,"y":350},{"x":172,"y":350},{"x":183,"y":348},{"x":193,"y":343},{"x":200,"y":336},{"x":207,"y":327},{"x":213,"y":318},{"x":219,"y":309},{"x":225,"y":300}]},{"brush":"direction","radius":36,"spots":[{"x":150,"y":500},{"x":161,"y":496},{"x":172,"y":493},{"x":184,"y":489},{"x":195,"y":487},{"x":207,"y":485},{"x":219,"y":486},{"x":230,"y":488},{"x":241,"y":492},{"x":252,"y":496},{"x":263,"y":501},{"x":274,"y":505},{"x":285,"y":510}]},{"brush":"direction","radius":36,"spots":[{"x":670,"y":150},{"x":676,"y":160},{"x":682,"y":169},{"x":688,"y":179},{"x":693,"y":188},{"x":699,"y":198},{"x":704,"y":208},{"x":709,"y":218},{"x":714,"y":228},{"x":719,"y":238},{"x":723,"y":248},{"x":728,"y":259},{"x":732,"y":269},{"x":736,"y":279},{"x":741,"y":290},{"x":745,"y":300}]},{"brush":"direction","radius":36,"spots":[{"x":575,"y":590},{"x":586,"y":590},{"x":596,"y":590},{"x":607,"y":590},{"x":618,"y":590},{"x":628,"y":590},{"x":639,"y":590},{"x":649,"y":590},{"x":660,"y":590}]},{"brush":"direction","radius":36,"spots":[{"x":870,"y":190},{"x":865,"y":200},{"x":860,"y":209},{"x":855,"y":219},{"x":850,"y":229},{"x":847,"y":240},{"x":844,"y":250},{"x":844,"y":261},{"x":844,"y":272},{"x":845,"y":283},{"x":847,"y":294},{"x":848,"y":305}]},{"brush":"broad","radius":56,"spots":[{"x":660,"y":240},{"x":670,"y":234},{"x":680,"y":229},{"x":690,"y":223},{"x":700,"y":217},{"x":710,"y":211},{"x":720,"y":206},{"x":730,"y":200}]},{"brush":"plain","radius":44,"spots":[{"x":360,"y":540},{"x":371,"y":543},{"x":383,"y":545},{"x":394,"y":548},{"x":405,"y":551},{"x":416,"y":553},{"x":428,"y":555},{"x":439,"y":556},{"x":451,"y":556},{"x":463,"y":555},{"x":474,"y":554},{"x":486,"y":553},{"x":497,"y":551},{"x":509,"y":550},{"x":520,"y":548}]}],"style":{"spacing":18,"boldness":50,"forking":80,"waviness":22,"seed":5}}},{"number":2,"design":{"marks":[{"brush":"direction","radius":36,"spots":[{"x":500,"y":300},{"x":500,"y":312},{"x":501,"y":323},{"x":501,"y":335},{"x":502,"y":346},{"x":502,"y":358},{"x":502,"y":369},{"x":503,"y":381},{"x":503,"y":392},{"x":503,"y":404},{"x":504,"y":415},{"x":504,"y":427},{"x":505,"y":438},{"x":505,"y":450}]},{"brush":"direction","radius":36,"spots":[{"x":670,"y":150},{"x":676,"y":160},{"x":682,"y":169},{"x":688,"y":179},{"x":693,"y":188},{"x":699,"y":198},{"x":704,"y":208},{"x":709,"y":218},{"x":714,"y":228},{"x":719,"y":238},{"x":723,"y":248},{"x":728,"y":259},{"x":732,"y":269},{"x":736,"y":279},{"x":741,"y":290},{"x":745,"y":300}]},{"brush":"direction","radius":36,"spots":[{"x":870,"y":190},{"x":865,"y":200},{"x":860,"y":209},{"x":855,"y":219},{"x":850,"y":229},{"x":847,"y":240},{"x":844,"y":250},{"x":844,"y":261},{"x":844,"y":272},{"x":845,"y":283},{"x":847,"y":294},{"x":848,"y":305}]},{"brush":"plain","radius":56,"spots":[{"x":215,"y":710},{"x":214,"y":698},{"x":213,"y":686},{"x":212,"y":674},{"x":212,"y":662},{"x":211,"y":650},{"x":210,"y":638},{"x":209,"y":626},{"x":207,"y":615},{"x":206,"y":603},{"x":205,"y":591},{"x":203,"y":579},{"x":201,"y":567},{"x":199,"y":555},{"x":196,"y":544},{"x":194,"y":532},{"x":191,"y":520},{"x":188,"y":509},{"x":185,"y":497},{"x":182,"y":486},{"x":179,"y":474},{"x":175,"y":463},{"x":172,"y":451},{"x":169,"y":440},{"x":166,"y":428},{"x":163,"y":416},{"x":160,"y":405},{"x":157,"y":393},{"x":155,"y":381},{"x":153,"y":370},{"x":151,"y":358},{"x":150,"y":346},{"x":150,"y":334},{"x":153,"y":323},{"x":158,"y":312},{"x":166,"y":303},{"x":175,"y":295},{"x":185,"y":290},{"x":197,"y":286},{"x":209,"y":284},{"x":220,"y":286},{"x":231,"y":291},{"x":239,"y":299},{"x":242,"y":311},{"x":244,"y":323},{"x":244,"y":334},{"x":244,"y":346},{"x":244,"y":358},{"x":244,"y":370},{"x":243,"y":382},{"x":242,"y":394},{"x":241,"y":406},{"x":240,"y":418},{"x":240,"y":430},{"x":239,"y":442},{"x":238,"y":454},{"x":237,"y":466},{"x":237,"y":478},{"x":237,"y":490},{"x":237,"y":502},{"x":239,"y":513},{"x":245,"y":518},{"x":253,"y":511},{"x":260,"y":501},{"x":266,"y":490},{"x":272,"y":480},{"x":277,"y":469},{"x":283,"y":458},{"x":288,"y":448},{"x":294,"y":437},{"x":299,"y":427},{"x":305,"y":416},{"x":312,"y":407},{"x":320,"y":402},{"x":322,"y":413},{"x":319,"y":425},{"x":317,"y":437},{"x":315,"y":448},{"x":312,"y":460},{"x":311,"y":472},{"x":309,"y":484},{"x":309,"y":496},{"x":311,"y":508},{"x":313,"y":519},{"x":320,"y":529},{"x":328,"y":538},{"x":339,"y":542},{"x":350,"y":545},{"x":362,"y":548},{"x":374,"y":549},{"x":386,"y":550},{"x":398,"y":550},{"x":410,"y":550},{"x":422,"y":551},{"x":434,"y":550},{"x":445,"y":550},{"x":457,"y":550},{"x":469,"y":550},{"x":481,"y":549},{"x":493,"y":549},{"x":505,"y":549},{"x":517,"y":549},{"x":529,"y":548},{"x":541,"y":548},{"x":553,"y":549},{"x":565,"y":550},{"x":577,"y":550},{"x":589,"y":552},{"x":600,"y":555},{"x":612,"y":558},{"x":622,"y":563},{"x":630,"y":572},{"x":637,"y":581},{"x":639,"y":593},{"x":641,"y":605},{"x":640,"y":617},{"x":639,"y":629},{"x":637,"y":640},{"x":634,"y":652},{"x":631,"y":664},{"x":628,"y":675},{"x":625,"y":687},{"x":622,"y":698},{"x":620,"y":710}]},{"brush":"plain","radius":56,"spots":[{"x":280,"y":710},{"x":281,"y":698},{"x":282,"y":686},{"x":282,"y":674},{"x":283,"y":662},{"x":283,"y":650},{"x":284,"y":638},{"x":285,"y":626},{"x":286,"y":614},{"x":288,"y":603},{"x":290,"y":591},{"x":293,"y":579},{"x":297,"y":568},{"x":302,"y":557},{"x":308,"y":547},{"x":314,"y":536},{"x":321,"y":527},{"x":329,"y":518},{"x":339,"y":511},{"x":349,"y":504},{"x":360,"y":499},{"x":371,"y":495},{"x":383,"y":493},{"x":395,"y":491},{"x":406,"y":490},{"x":418,"y":490},{"x":430,"y":490},{"x":442,"y":490},{"x":454,"y":491},{"x":466,"y":492},{"x":478,"y":493},{"x":490,"y":494},{"x":502,"y":495},{"x":514,"y":497},{"x":526,"y":498},{"x":538,"y":500},{"x":550,"y":501},{"x":561,"y":503},{"x":573,"y":505},{"x":585,"y":506},{"x":597,"y":508},{"x":609,"y":510},{"x":621,"y":512},{"x":633,"y":513},{"x":644,"y":515},{"x":656,"y":517},{"x":668,"y":518},{"x":680,"y":520}]},{"brush":"plain","radius":56,"spots":[{"x":110,"y":560},{"x":110,"y":548},{"x":110,"y":536},{"x":110,"y":524},{"x":110,"y":512},{"x":110,"y":500},{"x":110,"y":488},{"x":111,"y":476},{"x":112,"y":464},{"x":113,"y":453},{"x":115,"y":441},{"x":118,"y":429},{"x":122,"y":418},{"x":127,"y":407},{"x":133,"y":397},{"x":141,"y":388},{"x":149,"y":379},{"x":158,"y":372},{"x":167,"y":364},{"x":177,"y":357},{"x":187,"y":350},{"x":197,"y":344},{"x":207,"y":338},{"x":217,"y":332},{"x":228,"y":326},{"x":238,"y":320},{"x":249,"y":314},{"x":259,"y":308},{"x":269,"y":302},{"x":280,"y":296},{"x":290,"y":290}]},{"brush":"fine","radius":46,"spots":[{"x":825,"y":160},{"x":829,"y":171},{"x":833,"y":182},{"x":837,"y":193},{"x":841,"y":204},{"x":845,"y":215},{"x":850,"y":225},{"x":854,"y":236},{"x":858,"y":247},{"x":862,"y":258},{"x":866,"y":269},{"x":870,"y":280}]}],"style":{"spacing":30,"boldness":62,"forking":80,"waviness":45,"seed":3}}},{"number":3,"design":{"marks":[{"brush":"direction","radius":36,"spots":[{"x":255,"y":315},{"x":266,"y":318},{"x":278,"y":322},{"x":289,"y":325},{"x":299,"y":331},{"x":308,"y":338},{"x":314,"y":348},{"x":319,"y":358},{"x":323,"y":370},{"x":325,"y":381},{"x":324,"y":393},{"x":322,"y":404},{"x":318,"y":415},{"x":312,"y":426},{"x":305,"y":435},{"x":296,"y":442},{"x":286,"y":448},{"x":275,"y":452},{"x":263,"y":454},{"x":252,"y":455},{"x":240,"y":453},{"x":229,"y":450},{"x":218,"y":445},{"x":209,"y":438},{"x":200,"y":430},{"x":194,"y":420},{"x":190,"y":409},{"x":186,"y":398},{"x":185,"y":386},{"x":186,"y":374},{"x":189,"y":363},{"x":194,"y":352},{"x":199,"y":342},{"x":207,"y":333},{"x":217,"y":327},{"x":228,"y":322},{"x":239,"y":319},{"x":250,"y":315}]},{"brush":"direction","radius":36,"spots":[{"x":560,"y":345},{"x":571,"y":348},{"x":583,"y":352},{"x":594,"y":355},{"x":604,"y":361},{"x":613,"y":368},{"x":619,"y":378},{"x":624,"y":388},{"x":628,"y":400},{"x":630,"y":411},{"x":629,"y":423},{"x":627,"y":434},{"x":623,"y":445},{"x":617,"y":456},{"x":610,"y":465},{"x":601,"y":472},{"x":591,"y":478},{"x":580,"y":482},{"x":568,"y":484},{"x":557,"y":485},{"x":545,"y":483},{"x":534,"y":480},{"x":523,"y":475},{"x":514,"y":468},{"x":505,"y":460},{"x":499,"y":450},{"x":495,"y":439},{"x":491,"y":428},{"x":490,"y":416},{"x":491,"y":404},{"x":494,"y":393},{"x":499,"y":382},{"x":504,"y":372},{"x":512,"y":363},{"x":522,"y":357},{"x":533,"y":352},{"x":544,"y":349},{"x":555,"y":345}]},{"brush":"direction","radius":36,"spots":[{"x":650,"y":260},{"x":659,"y":253},{"x":667,"y":245},{"x":676,"y":238},{"x":685,"y":231},{"x":693,"y":223},{"x":702,"y":216},{"x":711,"y":209},{"x":719,"y":201},{"x":728,"y":194},{"x":737,"y":187},{"x":745,"y":179},{"x":754,"y":172},{"x":763,"y":165},{"x":771,"y":157},{"x":780,"y":150}]},{"brush":"direction","radius":36,"spots":[{"x":615,"y":570},{"x":615,"y":582},{"x":615,"y":593},{"x":615,"y":605},{"x":615,"y":617},{"x":615,"y":628},{"x":615,"y":640},{"x":615,"y":652},{"x":615,"y":663},{"x":615,"y":675},{"x":615,"y":687},{"x":615,"y":698},{"x":615,"y":710}]},{"brush":"direction","radius":36,"spots":[{"x":215,"y":570},{"x":215,"y":582},{"x":215,"y":593},{"x":215,"y":605},{"x":215,"y":617},{"x":215,"y":628},{"x":215,"y":640},{"x":215,"y":652},{"x":215,"y":663},{"x":215,"y":675},{"x":215,"y":687},{"x":215,"y":698},{"x":215,"y":710}]},{"brush":"direction","radius":36,"spots":[{"x":820,"y":170},{"x":826,"y":179},{"x":832,"y":188},{"x":838,"y":198},{"x":845,"y":207},{"x":851,"y":216},{"x":857,"y":225},{"x":863,"y":235},{"x":869,"y":244},{"x":875,"y":253},{"x":882,"y":262},{"x":888,"y":272},{"x":894,"y":281},{"x":900,"y":290}]}],"style":{"spacing":26,"boldness":54,"forking":80,"waviness":20,"seed":2}}},{"number":4,"design":{"marks":[{"brush":"direction","radius":36,"spots":[{"x":508,"y":305},{"x":509,"y":316},{"x":510,"y":328},{"x":511,"y":339},{"x":513,"y":351},{"x":514,"y":362},{"x":515,"y":374},{"x":515,"y":385},{"x":516,"y":397},{"x":516,"y":408},{"x":516,"y":420},{"x":515,"y":431},{"x":514,"y":443},{"x":513,"y":454},{"x":512,"y":465},{"x":510,"y":477},{"x":509,"y":488},{"x":507,"y":500},{"x":505,"y":511},{"x":503,"y":522},{"x":502,"y":534},{"x":500,"y":545}]},{"brush":"direction","radius":36,"spots":[{"x":165,"y":335},{"x":176,"y":339},{"x":188,"y":342},{"x":199,"y":345},{"x":211,"y":349},{"x":222,"y":352},{"x":234,"y":356},{"x":245,"y":360},{"x":256,"y":365},{"x":267,"y":370},{"x":277,"y":376},{"x":287,"y":383},{"x":296,"y":391},{"x":304,"y":399},{"x":312,"y":409},{"x":319,"y":418},{"x":326,"y":428},{"x":332,"y":438},{"x":339,"y":448},{"x":345,"y":458},{"x":351,"y":469},{"x":357,"y":479},{"x":363,"y":489},{"x":369,"y":500},{"x":375,"y":510}]},{"brush":"direction","radius":36,"spots":[{"x":665,"y":150},{"x":671,"y":160},{"x":677,"y":169},{"x":683,"y":179},{"x":689,"y":189},{"x":695,"y":198},{"x":701,"y":208},{"x":707,"y":218},{"x":712,"y":228},{"x":717,"y":239},{"x":723,"y":249},{"x":728,"y":259},{"x":733,"y":269},{"x":738,"y":279},{"x":743,"y":290},{"x":748,"y":300}]},{"brush":"direction","radius":36,"spots":[{"x":575,"y":612},{"x":586,"y":609},{"x":597,"y":607},{"x":608,"y":605},{"x":620,"y":604},{"x":631,"y":605},{"x":642,"y":608},{"x":653,"y":611},{"x":664,"y":614}]},{"brush":"direction","radius":36,"spots":[{"x":168,"y":575},{"x":180,"y":576},{"x":192,"y":576},{"x":204,"y":577},{"x":216,"y":579},{"x":227,"y":581},{"x":239,"y":583},{"x":251,"y":586},{"x":262,"y":589},{"x":274,"y":593},{"x":285,"y":596}]},{"brush":"direction","radius":36,"spots":[{"x":872,"y":190},{"x":867,"y":200},{"x":862,"y":209},{"x":857,"y":219},{"x":853,"y":229},{"x":849,"y":240},{"x":847,"y":250},{"x":847,"y":261},{"x":847,"y":272},{"x":848,"y":283},{"x":849,"y":294},{"x":850,"y":305}]},{"brush":"broad","radius":56,"spots":[{"x":170,"y":330},{"x":182,"y":330},{"x":193,"y":329},{"x":205,"y":329},{"x":216,"y":329},{"x":228,"y":330},{"x":239,"y":332},{"x":250,"y":336},{"x":261,"y":341},{"x":270,"y":348},{"x":278,"y":356},{"x":286,"y":364},{"x":294,"y":373},{"x":301,"y":382},{"x":309,"y":391},{"x":315,"y":401},{"x":322,"y":410},{"x":327,"y":421},{"x":331,"y":432},{"x":327,"y":441},{"x":316,"y":443},{"x":304,"y":442},{"x":292,"y":441},{"x":281,"y":439},{"x":270,"y":437},{"x":258,"y":435},{"x":247,"y":432},{"x":235,"y":430},{"x":224,"y":427},{"x":213,"y":425},{"x":201,"y":422},{"x":190,"y":420}]},{"brush":"fine","radius":46,"spots":[{"x":620,"y":590},{"x":620,"y":601},{"x":620,"y":612},{"x":620,"y":623},{"x":620,"y":634},{"x":620,"y":645},{"x":620,"y":656},{"x":620,"y":667},{"x":620,"y":678},{"x":620,"y":689},{"x":620,"y":700}]},{"brush":"fine","radius":46,"spots":[{"x":222,"y":610},{"x":222,"y":621},{"x":222,"y":633},{"x":222,"y":644},{"x":222,"y":655},{"x":222,"y":666},{"x":222,"y":678},{"x":222,"y":689},{"x":222,"y":700}]},{"brush":"fine","radius":46,"spots":[{"x":825,"y":160},{"x":829,"y":171},{"x":833,"y":182},{"x":837,"y":193},{"x":841,"y":204},{"x":845,"y":215},{"x":850,"y":225},{"x":854,"y":236},{"x":858,"y":247},{"x":862,"y":258},{"x":866,"y":269},{"x":870,"y":280}]}],"style":{"spacing":27,"boldness":54,"forking":80,"waviness":35,"seed":36}}}],"ever_born":5}
