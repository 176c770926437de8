account,exit,duration,cpu,memory_kb
blog,1798761730,2,1,270000
blog,1798762209,2,1,270000
blog,1798762319,2,1,270000
blog,1798762481,2,1,270000
blog,1798763114,2,1,270000
blog,1798763292,2,1,270000
blog,1798763564,2,1,270000
blog,1798764217,2,1,270000
blog,1798764233,2,1,270000
blog,1798764293,2,1,270000
blog,1798764432,2,1,270000
blog,1798765114,2,1,270000
blog,1798765224,2,1,270000
blog,1798765343,2,1,270000
blog,1798765516,2,1,270000
blog,1798765590,2,1,270000
blog,1798765599,2,1,270000
blog,1798766454,2,1,270000
blog,1798766696,2,1,270000
blog,1798766870,2,1,270000
blog,1798767385,2,1,270000
blog,1798767435,2,1,270000
blog,1798767521,2,1,270000
blog,1798767613,2,1,270000
blog,1798767738,2,1,270000
blog,1798767920,2,1,270000
blog,1798768051,2,1,270000
blog,1798768130,2,1,270000
blog,1798768334,2,1,270000
blog,1798768953,2,1,270000
blog,1798769350,2,1,270000
blog,1798769411,2,1,270000
blog,1798769715,2,1,270000
blog,1798769836,2,1,270000
blog,1798769898,2,1,270000
blog,1798770586,2,1,270000
blog,1798770605,2,1,270000
blog,1798770644,2,1,270000
blog,1798770645,2,1,270000
blog,1798770823,2,1,270000
blog,1798771244,2,1,270000
blog,1798771468,2,1,270000
blog,1798771547,2,1,270000
blog,1798771561,2,1,270000
blog,1798771780,2,1,270000
blog,1798771886,2,1,270000
blog,1798772402,2,1,270000
blog,1798772504,2,1,270000
blog,1798772656,2,1,270000
blog,1798772716,2,1,270000
blog,1798772942,2,1,270000
blog,1798773011,2,1,270000
blog,1798773055,2,1,270000
blog,1798773322,2,1,270000
blog,1798773671,2,1,270000
blog,1798773689,2,1,270000
blog,1798773758,2,1,270000
blog,1798774111,2,1,270000
blog,1798774122,2,1,270000
blog,1798774415,2,1,270000
blog,1798774580,2,1,270000
blog,1798774582,2,1,270000
blog,1798774684,2,1,270000
blog,1798774706,2,1,270000
blog,1798774758,2,1,270000
blog,1798774921,2,1,270000
blog,1798775020,2,1,270000
blog,1798775229,2,1,270000
blog,1798775590,2,1,270000
blog,1798775804,2,1,270000
blog,1798775822,2,1,270000
blog,1798776032,2,1,270000
blog,1798776225,2,1,270000
blog,1798776392,2,1,270000
blog,1798776458,2,1,270000
blog,1798776640,2,1,270000
blog,1798776658,2,1,270000
blog,1798776664,2,1,270000
blog,1798776788,2,1,270000
blog,1798776996,2,1,270000
blog,1798777041,2,1,270000
blog,1798777107,2,1,270000
blog,1798777168,2,1,270000
blog,1798777556,2,1,270000
blog,1798777961,2,1,270000
blog,1798778066,2,1,270000
blog,1798778417,2,1,270000
blog,1798778473,2,1,270000
blog,1798778525,2,1,270000
blog,1798778532,2,1,270000
blog,1798778552,2,1,270000
blog,1798778615,2,1,270000
blog,1798778616,2,1,270000
blog,1798778730,2,1,270000
blog,1798779476,2,1,270000
blog,1798779571,2,1,270000
blog,1798779890,2,1,270000
blog,1798780186,2,1,270000
blog,1798780291,2,1,270000
blog,1798780544,2,1,270000
blog,1798780581,2,1,270000
blog,1798780655,2,1,270000
blog,1798781003,2,1,270000
blog,1798781139,2,1,270000
blog,1798781257,2,1,270000
blog,1798782367,2,1,270000
blog,1798782446,2,1,270000
blog,1798782597,2,1,270000
blog,1798782634,2,1,270000
blog,1798782692,2,1,270000
blog,1798782825,2,1,270000
blog,1798782836,2,1,270000
blog,1798783338,2,1,270000
blog,1798783545,2,1,270000
blog,1798783796,2,1,270000
blog,1798784552,2,1,270000
blog,1798784597,2,1,270000
blog,1798784696,2,1,270000
blog,1798784755,2,1,270000
blog,1798784903,2,1,270000
blog,1798784938,2,1,270000
blog,1798785177,2,1,270000
blog,1798785595,2,1,270000
blog,1798785678,2,1,270000
blog,1798786072,2,1,270000
blog,1798786221,2,1,270000
blog,1798786255,2,1,270000
blog,1798787024,2,1,270000
blog,1798787822,2,1,270000
blog,1798787858,2,1,270000
blog,1798788012,2,1,270000
blog,1798788109,2,1,270000
blog,1798788796,2,1,270000
blog,1798788979,2,1,270000
blog,1798789031,2,1,270000
blog,1798789457,2,1,270000
blog,1798789803,2,1,270000
blog,1798789902,2,1,270000
blog,1798790181,2,1,270000
blog,1798790233,2,1,270000
blog,1798790376,2,1,270000
blog,1798790481,2,1,270000
blog,1798790549,2,1,270000
blog,1798790826,2,1,270000
blog,1798790916,2,1,270000
blog,1798791149,2,1,270000
blog,1798791325,2,1,270000
blog,1798791333,2,1,270000
blog,1798791381,2,1,270000
blog,1798791493,2,1,270000
blog,1798791515,2,1,270000
blog,1798791535,2,1,270000
blog,1798791900,2,1,270000
blog,1798792368,2,1,270000
blog,1798792565,2,1,270000
blog,1798792651,2,1,270000
blog,1798792960,2,1,270000
blog,1798793116,2,1,270000
blog,1798793176,2,1,270000
blog,1798793237,2,1,270000
blog,1798793351,2,1,270000
blog,1798793497,2,1,270000
blog,1798793692,2,1,270000
blog,1798793992,2,1,270000
blog,1798794077,2,1,270000
blog,1798794248,2,1,270000
blog,1798794461,2,1,270000
blog,1798794765,2,1,270000
blog,1798794852,2,1,270000
blog,1798795143,2,1,270000
blog,1798795299,2,1,270000
blog,1798795410,2,1,270000
blog,1798795483,2,1,270000
blog,1798795531,2,1,270000
blog,1798795827,2,1,270000
blog,1798795927,2,1,270000
blog,1798795933,2,1,270000
blog,1798796403,2,1,270000
blog,1798796509,2,1,270000
blog,1798796621,2,1,270000
blog,1798796675,2,1,270000
blog,1798796820,2,1,270000
blog,1798796917,2,1,270000
blog,1798797415,2,1,270000
blog,1798797530,2,1,270000
blog,1798797594,2,1,270000
blog,1798798328,2,1,270000
blog,1798798332,2,1,270000
blog,1798798643,2,1,270000
blog,1798799040,2,1,270000
blog,1798799611,2,1,270000
blog,1798799789,2,1,270000
blog,1798799938,2,1,270000
blog,1798800253,2,1,270000
blog,1798800433,2,1,270000
blog,1798800442,2,1,270000
blog,1798800694,2,1,270000
blog,1798800718,2,1,270000
blog,1798800729,2,1,270000
blog,1798800930,2,1,270000
blog,1798800953,2,1,270000
blog,1798801285,2,1,270000
blog,1798801554,2,1,270000
blog,1798801675,2,1,270000
blog,1798802016,2,1,270000
blog,1798802175,2,1,270000
blog,1798802269,2,1,270000
blog,1798802378,2,1,270000
blog,1798802505,2,1,270000
blog,1798802800,2,1,270000
blog,1798802866,2,1,270000
blog,1798803121,2,1,270000
blog,1798803397,2,1,270000
blog,1798804030,2,1,270000
blog,1798804041,2,1,270000
blog,1798804182,2,1,270000
blog,1798804610,2,1,270000
blog,1798804656,2,1,270000
blog,1798804690,2,1,270000
blog,1798804878,2,1,270000
blog,1798805340,2,1,270000
blog,1798805543,2,1,270000
blog,1798805756,2,1,270000
blog,1798805879,2,1,270000
blog,1798806085,2,1,270000
blog,1798806334,2,1,270000
blog,1798806483,2,1,270000
blog,1798806833,2,1,270000
blog,1798807134,2,1,270000
blog,1798807214,2,1,270000
blog,1798807480,2,1,270000
blog,1798807596,2,1,270000
blog,1798807729,2,1,270000
blog,1798807761,2,1,270000
blog,1798807881,2,1,270000
blog,1798808144,2,1,270000
blog,1798808271,2,1,270000
blog,1798808275,2,1,270000
blog,1798808294,2,1,270000
blog,1798808309,2,1,270000
blog,1798808313,2,1,270000
blog,1798808378,2,1,270000
blog,1798808667,2,1,270000
blog,1798808763,2,1,270000
blog,1798809183,2,1,270000
blog,1798809360,2,1,270000
blog,1798809465,2,1,270000
blog,1798809547,2,1,270000
blog,1798809601,2,1,270000
blog,1798809625,2,1,270000
blog,1798809660,2,1,270000
blog,1798809866,2,1,270000
blog,1798810239,2,1,270000
blog,1798810284,2,1,270000
blog,1798810549,2,1,270000
blog,1798810584,2,1,270000
blog,1798810620,2,1,270000
blog,1798810863,2,1,270000
blog,1798810887,2,1,270000
blog,1798811081,2,1,270000
blog,1798811165,2,1,270000
blog,1798811304,2,1,270000
blog,1798811488,2,1,270000
blog,1798811643,2,1,270000
blog,1798811931,2,1,270000
blog,1798812107,2,1,270000
blog,1798812525,2,1,270000
blog,1798812717,2,1,270000
blog,1798812892,2,1,270000
blog,1798812956,2,1,270000
blog,1798813228,2,1,270000
blog,1798813386,2,1,270000
blog,1798813444,2,1,270000
blog,1798813456,2,1,270000
blog,1798813530,2,1,270000
blog,1798813601,2,1,270000
blog,1798813650,2,1,270000
blog,1798813749,2,1,270000
blog,1798813858,2,1,270000
blog,1798814158,2,1,270000
blog,1798814253,2,1,270000
blog,1798814345,2,1,270000
blog,1798814355,2,1,270000
blog,1798814375,2,1,270000
blog,1798814441,2,1,270000
blog,1798814535,2,1,270000
blog,1798814570,2,1,270000
blog,1798814847,2,1,270000
blog,1798815466,2,1,270000
blog,1798815577,2,1,270000
blog,1798815677,2,1,270000
blog,1798816069,2,1,270000
blog,1798816097,2,1,270000
blog,1798816260,2,1,270000
blog,1798816395,2,1,270000
blog,1798816550,2,1,270000
blog,1798816720,2,1,270000
blog,1798816774,2,1,270000
blog,1798817496,2,1,270000
blog,1798817698,2,1,270000
blog,1798817756,2,1,270000
blog,1798817775,2,1,270000
blog,1798817775,2,1,270000
blog,1798817923,2,1,270000
blog,1798818539,2,1,270000
blog,1798818754,2,1,270000
blog,1798819140,2,1,270000
blog,1798819452,2,1,270000
blog,1798819504,2,1,270000
blog,1798819514,2,1,270000
blog,1798819544,2,1,270000
blog,1798819961,2,1,270000
blog,1798820110,2,1,270000
blog,1798820574,2,1,270000
blog,1798820584,2,1,270000
blog,1798820615,2,1,270000
blog,1798820714,2,1,270000
blog,1798820776,2,1,270000
blog,1798820948,2,1,270000
blog,1798820994,2,1,270000
blog,1798821085,2,1,270000
blog,1798821225,2,1,270000
blog,1798821229,2,1,270000
blog,1798821568,2,1,270000
blog,1798821569,2,1,270000
blog,1798821958,2,1,270000
blog,1798822333,2,1,270000
blog,1798822368,2,1,270000
blog,1798822461,2,1,270000
blog,1798823007,2,1,270000
blog,1798823037,2,1,270000
blog,1798823191,2,1,270000
blog,1798823287,2,1,270000
blog,1798823321,2,1,270000
blog,1798823622,2,1,270000
blog,1798823887,2,1,270000
blog,1798824216,2,1,270000
blog,1798824330,2,1,270000
blog,1798824893,2,1,270000
blog,1798824968,2,1,270000
blog,1798825272,2,1,270000
blog,1798825441,2,1,270000
blog,1798825586,2,1,270000
blog,1798825587,2,1,270000
blog,1798825627,2,1,270000
blog,1798825648,2,1,270000
blog,1798825799,2,1,270000
blog,1798825813,2,1,270000
blog,1798826051,2,1,270000
blog,1798826402,2,1,270000
blog,1798826575,2,1,270000
blog,1798826714,2,1,270000
blog,1798826725,2,1,270000
blog,1798826794,2,1,270000
blog,1798826873,2,1,270000
blog,1798827032,2,1,270000
blog,1798827418,2,1,270000
blog,1798827474,2,1,270000
blog,1798827702,2,1,270000
blog,1798827705,2,1,270000
blog,1798827715,2,1,270000
blog,1798828043,2,1,270000
blog,1798828251,2,1,270000
blog,1798828285,2,1,270000
blog,1798828311,2,1,270000
blog,1798828552,2,1,270000
blog,1798828577,2,1,270000
blog,1798828649,2,1,270000
blog,1798828805,2,1,270000
blog,1798828900,2,1,270000
blog,1798829050,2,1,270000
blog,1798829312,2,1,270000
blog,1798829452,2,1,270000
blog,1798829454,2,1,270000
blog,1798829616,2,1,270000
blog,1798829894,2,1,270000
blog,1798830041,2,1,270000
blog,1798830137,2,1,270000
blog,1798830220,2,1,270000
blog,1798830285,2,1,270000
blog,1798830311,2,1,270000
blog,1798830566,2,1,270000
blog,1798830675,2,1,270000
blog,1798830840,2,1,270000
blog,1798831272,2,1,270000
blog,1798831533,2,1,270000
blog,1798831629,2,1,270000
blog,1798831990,2,1,270000
blog,1798832091,2,1,270000
blog,1798832126,2,1,270000
blog,1798832419,2,1,270000
blog,1798832478,2,1,270000
blog,1798832855,2,1,270000
blog,1798832975,2,1,270000
blog,1798833160,2,1,270000
blog,1798833473,2,1,270000
blog,1798833554,2,1,270000
blog,1798833716,2,1,270000
blog,1798833912,2,1,270000
blog,1798833967,2,1,270000
blog,1798833982,2,1,270000
blog,1798834061,2,1,270000
blog,1798834202,2,1,270000
blog,1798834482,2,1,270000
blog,1798834497,2,1,270000
blog,1798834693,2,1,270000
blog,1798834862,2,1,270000
blog,1798834896,2,1,270000
blog,1798834987,2,1,270000
blog,1798835004,2,1,270000
blog,1798835335,2,1,270000
blog,1798835417,2,1,270000
blog,1798835528,2,1,270000
blog,1798835678,2,1,270000
blog,1798835701,2,1,270000
blog,1798835803,2,1,270000
blog,1798835888,2,1,270000
blog,1798836365,2,1,270000
blog,1798836366,2,1,270000
blog,1798836434,2,1,270000
blog,1798836685,2,1,270000
blog,1798837155,2,1,270000
blog,1798837539,2,1,270000
blog,1798837739,2,1,270000
blog,1798837870,2,1,270000
blog,1798838395,2,1,270000
blog,1798838431,2,1,270000
blog,1798838553,2,1,270000
blog,1798838571,2,1,270000
blog,1798838655,2,1,270000
blog,1798838970,2,1,270000
blog,1798839409,2,1,270000
blog,1798839581,2,1,270000
blog,1798840129,2,1,270000
blog,1798840408,2,1,270000
blog,1798840705,2,1,270000
blog,1798841839,2,1,270000
blog,1798842389,2,1,270000
blog,1798842497,2,1,270000
blog,1798843005,2,1,270000
blog,1798843275,2,1,270000
blog,1798843433,2,1,270000
blog,1798843611,2,1,270000
blog,1798843717,2,1,270000
blog,1798843961,2,1,270000
blog,1798844112,2,1,270000
blog,1798844145,2,1,270000
blog,1798844201,2,1,270000
blog,1798844272,2,1,270000
blog,1798844636,2,1,270000
blog,1798845112,2,1,270000
blog,1798845544,2,1,270000
blog,1798845972,2,1,270000
blog,1798846104,2,1,270000
blog,1798846626,2,1,270000
blog,1798846729,2,1,270000
blog,1798847039,2,1,270000
blog,1798847187,2,1,270000
blog,1798847475,2,1,270000
blog,1798847796,2,1,270000
blog,1798848036,2,1,270000
blog,1798848245,2,1,270000
blog,1798848442,2,1,270000
blog,1798848482,2,1,270000
blog,1798848901,2,1,270000
blog,1798849029,2,1,270000
blog,1798849175,2,1,270000
blog,1798849209,2,1,270000
blog,1798849226,2,1,270000
blog,1798849281,2,1,270000
blog,1798849282,2,1,270000
blog,1798849469,2,1,270000
blog,1798849624,2,1,270000
blog,1798850036,2,1,270000
blog,1798850043,2,1,270000
blog,1798850495,2,1,270000
blog,1798850570,2,1,270000
blog,1798850692,2,1,270000
blog,1798850805,2,1,270000
blog,1798851198,2,1,270000
blog,1798851234,2,1,270000
blog,1798851844,2,1,270000
blog,1798851937,2,1,270000
blog,1798851942,2,1,270000
blog,1798852915,2,1,270000
blog,1798853093,2,1,270000
blog,1798853191,2,1,270000
blog,1798853203,2,1,270000
blog,1798853227,2,1,270000
blog,1798853335,2,1,270000
blog,1798853518,2,1,270000
blog,1798853542,2,1,270000
blog,1798853600,2,1,270000
blog,1798853751,2,1,270000
blog,1798854179,2,1,270000
blog,1798854284,2,1,270000
blog,1798854394,2,1,270000
blog,1798854415,2,1,270000
blog,1798854912,2,1,270000
blog,1798854948,2,1,270000
blog,1798855118,2,1,270000
blog,1798859003,2,1,270000
blog,1798859011,2,1,270000
blog,1798859133,2,1,270000
blog,1798859242,2,1,270000
blog,1798859377,2,1,270000
blog,1798859520,2,1,270000
blog,1798859864,2,1,270000
blog,1798859916,2,1,270000
blog,1798859918,2,1,270000
blog,1798859999,2,1,270000
blog,1798860158,2,1,270000
blog,1798860502,2,1,270000
blog,1798860654,2,1,270000
blog,1798860692,2,1,270000
blog,1798860692,2,1,270000
blog,1798860754,2,1,270000
blog,1798861133,2,1,270000
blog,1798861344,2,1,270000
blog,1798861374,2,1,270000
blog,1798861392,2,1,270000
blog,1798861401,2,1,270000
blog,1798861777,2,1,270000
blog,1798862006,2,1,270000
blog,1798862190,2,1,270000
blog,1798862479,2,1,270000
blog,1798862565,2,1,270000
blog,1798862616,2,1,270000
blog,1798862741,2,1,270000
blog,1798862771,2,1,270000
blog,1798862784,2,1,270000
blog,1798862786,2,1,270000
blog,1798862809,2,1,270000
blog,1798863069,2,1,270000
blog,1798863597,2,1,270000
blog,1798863631,2,1,270000
blog,1798863698,2,1,270000
blog,1798864001,2,1,270000
blog,1798864293,2,1,270000
blog,1798864466,2,1,270000
blog,1798864523,2,1,270000
blog,1798864687,2,1,270000
blog,1798865303,2,1,270000
blog,1798865353,2,1,270000
blog,1798865456,2,1,270000
blog,1798866260,2,1,270000
blog,1798866284,2,1,270000
blog,1798866352,2,1,270000
blog,1798867019,2,1,270000
blog,1798867058,2,1,270000
blog,1798867463,2,1,270000
blog,1798867525,2,1,270000
blog,1798867535,2,1,270000
blog,1798867540,2,1,270000
blog,1798867810,2,1,270000
blog,1798867842,2,1,270000
blog,1798868321,2,1,270000
blog,1798868638,2,1,270000
blog,1798868856,2,1,270000
blog,1798869221,2,1,270000
blog,1798869637,2,1,270000
blog,1798869757,2,1,270000
blog,1798869915,2,1,270000
blog,1798870906,2,1,270000
blog,1798871171,2,1,270000
blog,1798871319,2,1,270000
blog,1798871696,2,1,270000
blog,1798871811,2,1,270000
blog,1798872163,2,1,270000
blog,1798872179,2,1,270000
blog,1798872213,2,1,270000
blog,1798872736,2,1,270000
blog,1798872749,2,1,270000
blog,1798873028,2,1,270000
blog,1798873340,2,1,270000
blog,1798873533,2,1,270000
blog,1798874025,2,1,270000
blog,1798874026,2,1,270000
blog,1798874081,2,1,270000
blog,1798874150,2,1,270000
blog,1798874169,2,1,270000
blog,1798874178,2,1,270000
blog,1798874286,2,1,270000
blog,1798874350,2,1,270000
blog,1798874487,2,1,270000
blog,1798874523,2,1,270000
blog,1798874620,2,1,270000
blog,1798874672,2,1,270000
blog,1798874687,2,1,270000
blog,1798874714,2,1,270000
blog,1798874740,2,1,270000
blog,1798874952,2,1,270000
blog,1798875269,2,1,270000
blog,1798875594,2,1,270000
blog,1798875605,2,1,270000
blog,1798875956,2,1,270000
blog,1798876129,2,1,270000
blog,1798876554,2,1,270000
blog,1798876572,2,1,270000
blog,1798877241,2,1,270000
blog,1798877336,2,1,270000
blog,1798877671,2,1,270000
blog,1798878067,2,1,270000
blog,1798878126,2,1,270000
blog,1798878225,2,1,270000
blog,1798878225,2,1,270000
blog,1798879255,2,1,270000
blog,1798879310,2,1,270000
blog,1798879414,2,1,270000
blog,1798879453,2,1,270000
blog,1798879785,2,1,270000
blog,1798879814,2,1,270000
blog,1798880563,2,1,270000
blog,1798880681,2,1,270000
blog,1798881015,2,1,270000
blog,1798881274,2,1,270000
blog,1798881397,2,1,270000
blog,1798881469,2,1,270000
blog,1798881607,2,1,270000
blog,1798881716,2,1,270000
blog,1798881938,2,1,270000
blog,1798882085,2,1,270000
blog,1798882124,2,1,270000
blog,1798882376,2,1,270000
blog,1798882632,2,1,270000
blog,1798882694,2,1,270000
blog,1798882825,2,1,270000
blog,1798883219,2,1,270000
blog,1798883224,2,1,270000
blog,1798883323,2,1,270000
blog,1798883775,2,1,270000
blog,1798883961,2,1,270000
blog,1798884247,2,1,270000
blog,1798884253,2,1,270000
blog,1798884488,2,1,270000
blog,1798884509,2,1,270000
blog,1798884571,2,1,270000
blog,1798884634,2,1,270000
blog,1798884836,2,1,270000
blog,1798885147,2,1,270000
blog,1798885323,2,1,270000
blog,1798885333,2,1,270000
blog,1798885427,2,1,270000
blog,1798885779,2,1,270000
blog,1798885855,2,1,270000
blog,1798885885,2,1,270000
blog,1798886265,2,1,270000
blog,1798886325,2,1,270000
blog,1798886404,2,1,270000
blog,1798886462,2,1,270000
blog,1798886584,2,1,270000
blog,1798886628,2,1,270000
blog,1798886689,2,1,270000
blog,1798887263,2,1,270000
blog,1798887628,2,1,270000
blog,1798887754,2,1,270000
blog,1798887834,2,1,270000
blog,1798888154,2,1,270000
blog,1798888259,2,1,270000
blog,1798888523,2,1,270000
blog,1798888539,2,1,270000
blog,1798888754,2,1,270000
blog,1798888857,2,1,270000
blog,1798889142,2,1,270000
blog,1798889350,2,1,270000
blog,1798889525,2,1,270000
blog,1798889678,2,1,270000
blog,1798889818,2,1,270000
blog,1798889985,2,1,270000
blog,1798890144,2,1,270000
blog,1798890970,2,1,270000
blog,1798891053,2,1,270000
blog,1798891302,2,1,270000
blog,1798891441,2,1,270000
blog,1798891508,2,1,270000
blog,1798891610,2,1,270000
blog,1798891650,2,1,270000
blog,1798891656,2,1,270000
blog,1798891657,2,1,270000
blog,1798891662,2,1,270000
blog,1798891875,2,1,270000
blog,1798892087,2,1,270000
blog,1798892414,2,1,270000
blog,1798892627,2,1,270000
blog,1798892635,2,1,270000
blog,1798892707,2,1,270000
blog,1798892870,2,1,270000
blog,1798893301,2,1,270000
blog,1798893437,2,1,270000
blog,1798893519,2,1,270000
blog,1798893752,2,1,270000
blog,1798893966,2,1,270000
blog,1798894015,2,1,270000
blog,1798894070,2,1,270000
blog,1798894205,2,1,270000
blog,1798894320,2,1,270000
blog,1798895921,2,1,270000
blog,1798895951,2,1,270000
blog,1798896024,2,1,270000
blog,1798896193,2,1,270000
blog,1798896260,2,1,270000
blog,1798896882,2,1,270000
blog,1798897018,2,1,270000
blog,1798897146,2,1,270000
blog,1798897278,2,1,270000
blog,1798897321,2,1,270000
blog,1798897380,2,1,270000
blog,1798897411,2,1,270000
blog,1798897453,2,1,270000
blog,1798897497,2,1,270000
blog,1798897545,2,1,270000
blog,1798897584,2,1,270000
blog,1798897657,2,1,270000
blog,1798897732,2,1,270000
blog,1798897760,2,1,270000
blog,1798897784,2,1,270000
blog,1798897840,2,1,270000
blog,1798898190,2,1,270000
blog,1798898482,2,1,270000
blog,1798898904,2,1,270000
blog,1798899093,2,1,270000
blog,1798899132,2,1,270000
blog,1798899233,2,1,270000
blog,1798899322,2,1,270000
blog,1798899517,2,1,270000
blog,1798899731,2,1,270000
blog,1798899804,2,1,270000
blog,1798900221,2,1,270000
blog,1798900349,2,1,270000
blog,1798900465,2,1,270000
blog,1798900548,2,1,270000
blog,1798900803,2,1,270000
blog,1798900878,2,1,270000
blog,1798901274,2,1,270000
blog,1798901394,2,1,270000
blog,1798901470,2,1,270000
blog,1798901579,2,1,270000
blog,1798901684,2,1,270000
blog,1798901864,2,1,270000
blog,1798902052,2,1,270000
blog,1798902145,2,1,270000
blog,1798902213,2,1,270000
blog,1798902230,2,1,270000
blog,1798902721,2,1,270000
blog,1798902777,2,1,270000
blog,1798902974,2,1,270000
blog,1798903140,2,1,270000
blog,1798903399,2,1,270000
blog,1798903463,2,1,270000
blog,1798903675,2,1,270000
blog,1798903767,2,1,270000
blog,1798903923,2,1,270000
blog,1798904041,2,1,270000
blog,1798904057,2,1,270000
blog,1798904704,2,1,270000
blog,1798904722,2,1,270000
blog,1798904726,2,1,270000
blog,1798904864,2,1,270000
blog,1798904873,2,1,270000
blog,1798906477,2,1,270000
blog,1798906494,2,1,270000
blog,1798906501,2,1,270000
blog,1798906548,2,1,270000
blog,1798906850,2,1,270000
blog,1798907263,2,1,270000
blog,1798907686,2,1,270000
blog,1798907707,2,1,270000
blog,1798907788,2,1,270000
blog,1798908096,2,1,270000
blog,1798908143,2,1,270000
blog,1798908175,2,1,270000
blog,1798908571,2,1,270000
blog,1798908630,2,1,270000
blog,1798908768,2,1,270000
blog,1798909178,2,1,270000
blog,1798909557,2,1,270000
blog,1798909770,2,1,270000
blog,1798909782,2,1,270000
blog,1798910089,2,1,270000
blog,1798910317,2,1,270000
blog,1798910404,2,1,270000
blog,1798910526,2,1,270000
blog,1798910938,2,1,270000
blog,1798911042,2,1,270000
blog,1798911136,2,1,270000
blog,1798911298,2,1,270000
blog,1798911301,2,1,270000
blog,1798912236,2,1,270000
blog,1798912425,2,1,270000
blog,1798912455,2,1,270000
blog,1798912525,2,1,270000
blog,1798912758,2,1,270000
blog,1798912943,2,1,270000
blog,1798913385,2,1,270000
blog,1798913452,2,1,270000
blog,1798913767,2,1,270000
blog,1798913773,2,1,270000
blog,1798914022,2,1,270000
blog,1798914040,2,1,270000
blog,1798914296,2,1,270000
blog,1798914329,2,1,270000
blog,1798914650,2,1,270000
blog,1798914691,2,1,270000
blog,1798915468,2,1,270000
blog,1798915628,2,1,270000
blog,1798915914,2,1,270000
blog,1798916051,2,1,270000
blog,1798916093,2,1,270000
blog,1798916225,2,1,270000
blog,1798916267,2,1,270000
blog,1798916363,2,1,270000
blog,1798916909,2,1,270000
blog,1798917033,2,1,270000
blog,1798917103,2,1,270000
blog,1798917249,2,1,270000
blog,1798917527,2,1,270000
blog,1798917717,2,1,270000
blog,1798918059,2,1,270000
blog,1798918107,2,1,270000
blog,1798918695,2,1,270000
blog,1798919241,2,1,270000
blog,1798919388,2,1,270000
blog,1798920183,2,1,270000
blog,1798920346,2,1,270000
blog,1798920954,2,1,270000
blog,1798921018,2,1,270000
blog,1798921037,2,1,270000
blog,1798921104,2,1,270000
blog,1798921400,2,1,270000
blog,1798922316,2,1,270000
blog,1798922416,2,1,270000
blog,1798922416,2,1,270000
blog,1798922569,2,1,270000
blog,1798922633,2,1,270000
blog,1798922717,2,1,270000
blog,1798922880,2,1,270000
blog,1798923033,2,1,270000
blog,1798923087,2,1,270000
blog,1798923125,2,1,270000
blog,1798923225,2,1,270000
blog,1798923364,2,1,270000
blog,1798923555,2,1,270000
blog,1798923647,2,1,270000
blog,1798923741,2,1,270000
blog,1798923744,2,1,270000
blog,1798923937,2,1,270000
blog,1798924056,2,1,270000
blog,1798924626,2,1,270000
blog,1798924932,2,1,270000
blog,1798924953,2,1,270000
blog,1798925182,2,1,270000
blog,1798925205,2,1,270000
blog,1798925588,2,1,270000
blog,1798925677,2,1,270000
blog,1798925957,2,1,270000
blog,1798925987,2,1,270000
blog,1798926039,2,1,270000
blog,1798926091,2,1,270000
blog,1798926233,2,1,270000
blog,1798926518,2,1,270000
blog,1798927020,2,1,270000
blog,1798927057,2,1,270000
blog,1798927274,2,1,270000
blog,1798927652,2,1,270000
blog,1798927741,2,1,270000
blog,1798927986,2,1,270000
blog,1798928082,2,1,270000
blog,1798928225,2,1,270000
blog,1798928501,2,1,270000
blog,1798928535,2,1,270000
blog,1798928621,2,1,270000
blog,1798928643,2,1,270000
blog,1798928827,2,1,270000
blog,1798928921,2,1,270000
blog,1798928924,2,1,270000
blog,1798928948,2,1,270000
blog,1798928996,2,1,270000
blog,1798929042,2,1,270000
blog,1798929445,2,1,270000
blog,1798929454,2,1,270000
blog,1798929522,2,1,270000
blog,1798929780,2,1,270000
blog,1798929836,2,1,270000
blog,1798930012,2,1,270000
blog,1798930146,2,1,270000
blog,1798930163,2,1,270000
blog,1798930178,2,1,270000
blog,1798930256,2,1,270000
blog,1798930353,2,1,270000
blog,1798930592,2,1,270000
blog,1798930806,2,1,270000
blog,1798931047,2,1,270000
blog,1798931185,2,1,270000
blog,1798931273,2,1,270000
blog,1798931341,2,1,270000
blog,1798931409,2,1,270000
blog,1798931524,2,1,270000
blog,1798931921,2,1,270000
blog,1798931941,2,1,270000
blog,1798931947,2,1,270000
blog,1798931971,2,1,270000
blog,1798932042,2,1,270000
blog,1798932133,2,1,270000
blog,1798932212,2,1,270000
blog,1798932339,2,1,270000
blog,1798932478,2,1,270000
blog,1798933098,2,1,270000
blog,1798933141,2,1,270000
blog,1798933355,2,1,270000
blog,1798933424,2,1,270000
blog,1798933433,2,1,270000
blog,1798933633,2,1,270000
blog,1798933650,2,1,270000
blog,1798933807,2,1,270000
blog,1798934178,2,1,270000
blog,1798934375,2,1,270000
