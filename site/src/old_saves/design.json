{"marks":[{"brush":"direction","radius":36,"spots":[{"x":480,"y":300},{"x":480,"y":312},{"x":481,"y":323},{"x":481,"y":335},{"x":482,"y":346},{"x":482,"y":358},{"x":482,"y":370},{"x":482,"y":381},{"x":482,"y":393},{"x":482,"y":405},{"x":482,"y":416},{"x":481,"y":428},{"x":481,"y":439},{"x":479,"y":451},{"x":478,"y":462},{"x":477,"y":474},{"x":475,"y":485},{"x":473,"y":497},{"x":472,"y":508},{"x":470,"y":520}]},{"brush":"direction","radius":36,"spots":[{"x":300,"y":290},{"x":302,"y":301},{"x":305,"y":313},{"x":307,"y":324},{"x":309,"y":335},{"x":312,"y":346},{"x":314,"y":358},{"x":316,"y":369},{"x":318,"y":380},{"x":320,"y":392},{"x":322,"y":403},{"x":323,"y":414},{"x":325,"y":426},{"x":327,"y":437},{"x":328,"y":449},{"x":330,"y":460}]},{"brush":"direction","radius":36,"spots":[{"x":140,"y":350},{"x":151,"y":350},{"x":162,"y":350},{"x":172,"y":350},{"x":183,"y":348},{"x":193,"y":343},{"x":200,"y":336},{"x":207,"y":327},{"x":213,"y":318},{"x":219,"y":309},{"x":225,"y":300}]},{"brush":"direction","radius":36,"spots":[{"x":150,"y":500},{"x":161,"y":496},{"x":172,"y":493},{"x":184,"y":489},{"x":195,"y":487},{"x":207,"y":485},{"x":219,"y":486},{"x":230,"y":488},{"x":241,"y":492},{"x":252,"y":496},{"x":263,"y":501},{"x":274,"y":505},{"x":285,"y":510}]},{"brush":"direction","radius":36,"spots":[{"x":670,"y":150},{"x":676,"y":160},{"x":682,"y":169},{"x":688,"y":179},{"x":693,"y":188},{"x":699,"y":198},{"x":704,"y":208},{"x":709,"y":218},{"x":714,"y":228},{"x":719,"y":238},{"x":723,"y":248},{"x":728,"y":259},{"x":732,"y":269},{"x":736,"y":279},{"x":741,"y":290},{"x":745,"y":300}]},{"brush":"direction","radius":36,"spots":[{"x":575,"y":590},{"x":586,"y":590},{"x":596,"y":590},{"x":607,"y":590},{"x":618,"y":590},{"x":628,"y":590},{"x":639,"y":590},{"x":649,"y":590},{"x":660,"y":590}]},{"brush":"direction","radius":36,"spots":[{"x":870,"y":190},{"x":865,"y":200},{"x":860,"y":209},{"x":855,"y":219},{"x":850,"y":229},{"x":847,"y":240},{"x":844,"y":250},{"x":844,"y":261},{"x":844,"y":272},{"x":845,"y":283},{"x":847,"y":294},{"x":848,"y":305}]},{"brush":"broad","radius":56,"spots":[{"x":660,"y":240},{"x":670,"y":234},{"x":680,"y":229},{"x":690,"y":223},{"x":700,"y":217},{"x":710,"y":211},{"x":720,"y":206},{"x":730,"y":200}]},{"brush":"plain","radius":44,"spots":[{"x":360,"y":540},{"x":371,"y":543},{"x":383,"y":545},{"x":394,"y":548},{"x":405,"y":551},{"x":416,"y":553},{"x":428,"y":555},{"x":439,"y":556},{"x":451,"y":556},{"x":463,"y":555},{"x":474,"y":554},{"x":486,"y":553},{"x":497,"y":551},{"x":509,"y":550},{"x":520,"y":548}]}],"style":{"spacing":18,"boldness":50,"forking":80,"waviness":22,"seed":5}}
