13|189|727,421 204,445,28,-whale 414,193,28,-drummer 922,569,27,-clock 501,435,26,rocket 273,617 75,581 965,127|0 -2 -1 -5 4 -3 -7
14|179|949,410 753,246,26,-clock 947,139,27,teapot 529,386,26,-train 261,158,25,whale 484,124 366,490 314,606|0 -3 6 4 2 -1
15|167|338,417 799,597,24,-hen 576,414,25,rocket 528,128,28,-whale 145,531,28,-drummer 320,194,25,-train 800,336 1000,531 740,167|0 -4 -1 2 -3 -5
16|163|1011,107 512,560,24,hen 483,339,26,-teapot 773,176,25,-clock 250,187,25,snowman 1029,421 183,556 546,107|0 1 -2 4 7 -3
17|225|139,141 673,312,29,-rocket 158,346,29,-whale 350,158,30,-hen 987,415,26,clock 447,396,26,-snowman 879,126,25,teapot 671,110 686,559 64,511|0 -3 7 -1 6 4 8 -5 9 -2
18|143|704,124 393,565,28,-teapot 681,564,27,drummer 410,321,25,-hen 181,346,26,snowman 536,156 221,590 904,126|0 2 -1 6 4 -3
19|187|213,533 995,180,28,clock 689,240,27,-whale 281,232,28,-snowman 432,491,27,-drummer 684,507,27,teapot 520,276 372,81 103,201|0 8 -3 7 -2 1 5 -4
20|212|121,518 766,324,25,-rocket 512,508,29,hen 779,591,25,drummer 502,268,29,-train 872,78 971,512 374,69|0 7 5 3 -1 -4 2
21|184|718,284 346,583,26,-snowman 198,163,27,-drummer 924,144,28,-clock 528,430,29,train 475,144 1031,460 672,71|0 -5 -2 -1 4 -6 -3
22|181|870,217 280,305,24,-rocket 421,137,30,whale 227,566,30,snowman 527,354,26,-hen 657,154,30,drummer 1016,516 241,96 123,382|0 3 8 -1 2 -4 5
23|205|949,413 204,402,29,whale 676,340,25,-clock 852,188,30,-drummer 496,538,24,snowman 455,299,27,-rocket 280,88 1013,84 696,80|0 -2 4 1 6 -5 8 -3 7
24|172|887,509 113,507,24,rocket 529,240,27,-clock 202,122,26,teapot 759,336,26,-hen 676,89 147,302 800,157|0 1 3 -2 7 -4
25|191|231,473 671,353,26,-hen 816,518,25,train 187,210,26,clock 915,328,27,-whale 470,260,28,-teapot 549,626 1048,156 580,101|0 3 -5 8 7 -4 2 -1
26|176|138,445 828,200,28,teapot 405,457,24,-hen 847,580,27,whale 703,423,24,-rocket 542,250,27,clock 265,597 1022,162 606,86|0 -2 5 1 -4 3
27|188|375,495 893,579,27,-hen 178,573,30,-rocket 877,353,25,snowman 967,126,25,-teapot 333,200 577,82 176,69|0 -2 -1 3 -4 -5
28|179|872,434 347,529,30,-drummer 894,141,25,-train 482,284,27,-clock 662,453,27,snowman 1034,500 114,114 1026,295|0 -2 4 -3 -1 -5
29|184|840,456 545,343,30,clock 925,215,28,-teapot 128,553,29,-train 271,331,24,-drummer 735,158 936,628 1039,555|0 -2 1 -4 -3 -7
30|208|318,473 605,231,29,-whale 615,495,25,teapot 811,147,26,-rocket 906,475,29,-hen 338,248,27,-train 146,582,25,-snowman 132,366 979,163 767,355|0 -6 -4 -3 -1 2 -5
31|178|605,359 426,147,24,-rocket 799,173,30,-whale 550,545,24,-snowman 186,309,26,-drummer 778,506,27,hen 1035,539 1057,150 384,506|0 -1 -4 8 -3 5 -6 -2
32|182|260,421 925,230,26,-teapot 118,200,29,-snowman 713,285,27,hen 527,120,26,-whale 832,81 139,545 384,564|0 -6 -7 -1 3 -4 -2
33|205|310,137 520,358,25,-drummer 892,261,25,clock 750,445,24,-teapot 969,562,29,hen 96,599 614,131 854,89|0 -1 2 -3 4 5
34|164|904,109 485,339,30,-teapot 943,561,28,whale 753,403,27,-hen 586,572,29,clock 636,104 180,124 362,127|0 -3 2 4 -1 7
35|221|114,113 923,382,29,rocket 572,253,28,-clock 626,491,28,-train 943,115,28,whale 227,609 879,580 794,223|0 -2 4 1 -3 6 5
36|199|105,586 824,356,25,-hen 488,347,27,-rocket 186,166,30,whale 990,592,25,train 716,489 914,216 498,562|0 3 -2 6 -1 4 -7
37|186|357,210 633,424,25,-whale 819,263,30,rocket 403,426,30,-drummer 176,576,26,train 149,293,28,clock 564,619 434,623 785,570|0 2 -1 6 7 4 5 -3
38|181|834,348 894,137,29,-whale 545,397,27,train 166,323,24,-snowman 998,583,25,-clock 120,601 813,532 1032,300|0 -1 2 -3 -4
39|173|846,151 418,364,26,-hen 156,416,30,clock 861,519,25,snowman 671,331,25,-teapot 1025,609 667,500 137,616|0 -4 3 -1 2
40|199|512,241 825,217,26,train 321,122,27,-hen 348,530,27,-drummer 158,381,29,-clock 951,91 802,615 572,633|0 -6 -5 1 -2 -4 -3
41|160|653,242 258,282,29,-hen 459,151,25,-snowman 867,211,29,-drummer 847,480,25,clock 103,121 1016,627 568,499|0 -2 -1 -7 4 -6 -3
42|166|103,554 441,276,27,-teapot 213,320,26,-drummer 737,221,24,clock 454,513,29,snowman 544,128 942,142 176,89|0 -2 7 -5 3 -1 4
43|178|577,319 253,409,24,train 839,495,26,-clock 533,532,30,-drummer 679,112,27,-whale 209,211 178,586 69,364|0 -2 -4 -5 1 -6 -3
44|194|157,297 679,308,27,-whale 410,388,29,-hen 524,137,28,rocket 951,542,30,train 954,116,27,drummer 185,592 345,83 473,576|0 3 -1 5 4 8 -2
45|140|606,353 409,396,28,hen 205,507,24,-whale 670,151,30,-snowman 682,561,27,-train 801,349 985,402 88,107|0 -3 1 -2 -4
46|177|160,442 469,398,30,-hen 832,349,26,-teapot 990,124,30,snowman 216,178,28,rocket 732,572,25,drummer 922,496 408,623 667,414|0 4 3 -2 5 -1
47|189|199,572 440,136,24,rocket 852,154,27,clock 468,386,30,-whale 781,387,24,-snowman 960,587,26,drummer 202,417 1008,354 1046,162|0 -3 1 2 -4 5
48|218|981,368 387,276,27,-snowman 940,121,24,whale 710,145,25,-rocket 147,282,27,clock 795,369 566,261 264,68|0 4 -1 7 2 -3
49|197|139,168 734,211,26,-whale 912,557,29,rocket 564,585,27,snowman 1000,210,24,clock 454,248,28,-teapot 623,357 595,101 760,439|0 -5 7 -1 4 2 -8 3
50|197|338,554 786,433,24,-hen 368,140,30,rocket 993,146,25,teapot 528,370,29,-clock 772,182,28,-drummer 916,612 983,469 168,108|0 -4 2 -5 3 -7 6 -1
51|215|969,542 609,226,25,-hen 487,409,27,-clock 123,437,25,teapot 126,190,28,snowman 883,125,28,train 997,318 317,67 726,614|0 8 -2 3 4 -7 5 -1
52|155|109,582 424,243,28,hen 549,432,26,-rocket 264,420,29,-teapot 888,534,27,train 532,636 1051,432 237,196|0 -3 1 -2 4 -5
53|197|995,143 667,583,25,clock 619,286,27,-hen 303,462,26,train 125,349,25,rocket 390,252,25,-snowman 451,560 528,115 551,448|0 1 -2 -5 3 4 7
54|191|651,286 344,282,26,teapot 181,501,27,-whale 881,578,26,-rocket 158,117,25,-hen 347,617 648,97 782,75|0 -7 1 -4 -2 5 -3
55|173|447,359 716,231,26,rocket 359,133,30,-hen 949,128,24,-drummer 202,546,24,-train 921,353 603,514 614,96|0 -6 1 -3 -2 -4
56|200|175,371 841,543,30,drummer 631,434,27,-snowman 538,240,25,-rocket 991,348,28,clock 230,131,28,whale 407,111 998,138 478,543|0 5 6 4 1 -2 8 -3
57|156|253,580 355,377,29,-train 737,270,24,-drummer 480,126,30,snowman 947,354,28,hen 947,147 163,413 981,552|0 -1 3 4 -2
58|182|532,471 787,303,25,snowman 805,549,26,-whale 239,497,24,-hen 406,239,28,-clock 895,110,25,-teapot 112,115 265,68 622,625|0 -3 8 -2 1 -5 -4
59|207|223,391 374,216,30,rocket 439,551,28,-train 123,178,25,-snowman 973,152,30,-teapot 104,518 999,436 563,272|0 -5 -2 1 -4 -3
60|169|291,147 714,326,26,-teapot 444,295,25,-drummer 904,445,27,train 249,577,25,whale 497,553 711,154 876,103|0 -2 6 -1 3 4
61|179|408,310 819,205,26,hen 639,357,29,-whale 221,582,28,-teapot 125,246,24,-rocket 1037,114 469,472 597,181|0 -2 1 -5 -4 -3
62|190|358,209 905,263,30,-train 569,228,24,clock 764,494,26,-drummer 148,120,29,-snowman 102,333 260,472 423,613|0 -6 2 -3 -1 -4
63|206|873,557 229,429,27,train 954,131,27,snowman 640,368,26,-rocket 723,157,24,-drummer 472,151,24,whale 90,541 220,600 179,245|0 -3 1 -4 5 2
64|208|956,126 121,592,24,teapot 929,528,24,train 429,246,28,-hen 231,335,25,-snowman 479,507 304,78 71,217|0 2 -5 1 -4 7 6 -3
65|218|413,579 881,459,27,whale 467,216,26,-drummer 156,182,30,clock 982,129,30,rocket 240,439,29,-hen 67,493 648,128 798,103|0 -5 6 3 4 1 -2
66|174|943,567 988,139,25,clock 326,491,30,whale 564,588,26,drummer 584,235,26,-rocket 755,473,29,-snowman 659,74 407,240 113,305|0 -5 3 2 7 -4 6 1
67|192|864,136 378,278,25,-snowman 865,386,29,-hen 425,578,29,whale 113,249,25,teapot 534,115,28,clock 642,515 855,574 1047,558|0 -2 8 -6 3 4 -1 5
68|195|771,401 592,275,25,snowman 305,122,29,-teapot 1007,391,26,-hen 938,182,28,-clock 313,414,24,-whale 649,571,30,-train 711,132 919,569 137,64|0 -3 -4 7 -2 -5 1 -6
69|196|678,424 878,571,28,-drummer 620,115,26,clock 301,463,30,rocket 882,121,28,-teapot 109,557 715,265 449,70|0 -4 2 -7 3 -5 -1
70|197|223,374 926,413,26,-drummer 442,517,25,-clock 452,280,29,train 123,562,26,hen 1033,268 942,605 467,90|0 -2 3 5 -1 6 4
71|200|774,460 220,406,30,drummer 862,128,24,-snowman 591,310,26,hen 106,146,24,-rocket 958,576 255,623 96,567|0 -2 3 -4 1 -6 -5
72|187|423,408 701,380,27,hen 128,576,24,-snowman 849,584,26,-teapot 939,330,27,-whale 377,153,25,-drummer 1042,75 161,333 376,563|0 -2 8 -3 -4 1 -5
73|198|1010,122 843,414,25,-clock 333,299,27,-snowman 1004,548,24,train 137,493,29,teapot 582,269 135,251 821,73|0 -1 3 4 6 -2 7
74|215|338,123 138,570,26,teapot 496,471,27,-clock 536,220,28,train 965,214,24,snowman 222,341,28,-hen 146,169 700,441 402,620|0 -2 3 4 7 8 1 -5 6
75|192|1013,476 418,177,29,clock 677,333,27,-hen 923,282,24,-snowman 148,514,24,teapot 791,189 776,615 1011,98|0 4 1 -2 5 7 -3
76|186|427,264 214,183,27,-clock 563,576,29,-whale 865,526,26,-snowman 641,196,25,-train 201,439,30,rocket 83,610 1018,618 700,424|0 -1 5 -6 -2 8 -3 -4
77|183|986,189 491,358,28,-snowman 933,417,26,teapot 239,278,28,clock 713,347,27,-whale 723,562 136,70 586,90|0 -4 2 5 -1 3
78|152|1012,218 904,472,25,whale 525,379,29,-snowman 507,131,26,hen 800,222,30,-train 278,407,27,rocket 305,231 704,445 763,615|0 1 -7 -2 5 -6 3 -4
79|160|161,107 861,363,25,clock 490,312,29,-drummer 658,471,25,-whale 131,377,30,hen 932,194 565,610 731,240|0 -2 7 1 -3 6 4
80|207|584,370 452,197,25,-snowman 855,395,24,drummer 182,422,27,rocket 761,176,24,-train 156,203,27,teapot 1028,544 665,611 1010,82|0 -1 3 5 8 2 -4
81|179|642,351 359,388,24,drummer 929,407,27,-snowman 569,123,27,-whale 173,581,28,-clock 835,620 624,569 795,136|0 -3 -4 1 -6 -2
82|189|624,356 765,120,27,-snowman 153,596,24,-rocket 201,210,27,teapot 776,532,27,-clock 906,396 87,71 1009,312|0 -1 -6 3 -2 -4
83|159|194,133 872,376,26,clock 583,428,26,-rocket 372,567,28,snowman 415,255,25,-teapot 745,149,25,drummer 916,566 730,573 1040,128|0 -4 5 1 -2 3
84|172|692,318 334,570,30,-teapot 568,527,29,drummer 879,544,29,-rocket 405,177,27,-hen 963,139,28,-snowman 743,162 925,311 135,617|0 -4 -1 2 -3 -5
85|212|518,293 166,121,29,-clock 191,459,28,train 961,456,29,-snowman 671,509,26,-whale 989,217,29,-drummer 256,287 417,553 111,634|0 -4 -3 -5 -1 2 -8 -7
86|164|919,212 167,198,27,rocket 943,495,27,teapot 714,220,25,-clock 626,549,28,drummer 431,311,28,-whale 551,137 767,420 324,95|0 2 4 -5 1 -8 6 -3
87|223|290,351 482,224,24,-hen 941,467,29,teapot 951,182,27,-drummer 241,573,27,-train 122,143 131,308 1049,606|0 -1 -6 -4 2 -7 -3
88|223|767,234 188,156,24,-hen 160,540,29,-whale 423,513,29,clock 666,580,27,-teapot 983,425,27,-snowman 304,330 1047,120 969,611|0 -7 -1 6 -2 3 -4 -5
89|204|842,403 335,325,28,train 674,279,27,rocket 146,538,27,-teapot 996,225,28,-hen 929,593,24,-clock 337,66 518,65 72,174|0 -4 2 -6 1 -3 -5
90|221|1008,140 334,504,30,-drummer 115,584,27,hen 808,532,30,teapot 446,267,25,-clock 719,284,30,-whale 957,332 1019,589 294,152|0 -5 3 2 -1 -4 8
91|182|753,310 383,144,27,-drummer 367,401,25,clock 918,547,28,-hen 946,204,26,-teapot 191,581,24,-rocket 559,437 600,149 445,596|0 -1 2 -5 -3 -4
92|219|986,598 529,519,28,drummer 308,308,26,-clock 562,257,29,-rocket 876,132,26,hen 127,499,27,teapot 203,104 757,428 754,630|0 -7 1 -2 5 6 -3 4
93|203|926,100 745,346,24,-whale 371,202,30,-clock 930,431,24,teapot 249,593,24,snowman 136,213,29,hen 641,142,28,rocket 70,385 652,520 258,396|0 3 -8 4 5 -2 6 -1
94|182|280,136 992,577,24,drummer 870,323,30,-snowman 477,229,27,-train 409,546,30,hen 765,544,29,-clock 948,101 318,291 84,608|0 -3 6 -2 1 -5 4
95|192|942,176 898,406,27,-train 480,396,28,-clock 646,216,29,-whale 202,568,30,rocket 883,586 451,125 1046,577|0 -1 7 -2 4 6 -3
96|190|624,349 937,418,27,-rocket 344,325,24,whale 890,143,27,-drummer 123,299,29,-teapot 260,108,24,-hen 490,158 235,570 627,107|0 2 -5 -4 -1 -3 -8
97|182|223,507 424,481,27,-train 842,521,26,teapot 662,160,29,-hen 949,249,27,rocket 425,151,29,clock 627,515 932,69 714,372|0 5 -3 7 4 -8 2 6 -1
98|251|291,437 746,298,25,-drummer 513,262,28,snowman 974,579,29,-train 161,217,26,-rocket 594,541,27,clock 123,632 1056,64 853,89|0 -6 -3 5 2 -1 -8 -4
99|156|434,456 847,337,24,-whale 983,520,28,clock 503,122,30,teapot 834,121,24,snowman 635,342,24,-drummer 810,593 67,66 603,612|0 3 4 -1 2 -5
100|184|139,138 800,464,24,-train 609,309,27,-rocket 793,121,29,drummer 526,541,30,snowman 128,463 144,296 935,591|0 -2 3 7 -1 4
101|195|120,493 934,160,29,rocket 530,367,26,-clock 346,211,25,teapot 863,390,25,-whale 105,258 635,198 1027,603|0 3 -2 1 -4 7
102|186|366,413 989,529,26,-hen 337,142,25,-clock 199,550,29,-whale 787,390,26,snowman 1054,116 965,223 591,499|0 -3 4 -1 -6 -2
103|179|914,335 412,252,30,-rocket 610,367,24,-teapot 275,442,27,snowman 669,168,26,whale 918,98 983,542 196,68|0 3 7 -1 4 -2
104|200|600,365 578,106,24,-clock 981,150,25,-snowman 441,529,30,-teapot 752,560,24,-hen 396,280,27,train 810,106 933,405 151,102|0 -4 7 -2 6 -1 5 -8 -3
105|230|622,194 218,366,28,-drummer 796,321,25,clock 461,452,25,-train 146,147,30,-snowman 984,579,29,-rocket 938,228 80,509 758,91|0 -3 2 -5 -8 -4 -1
106|209|338,142 700,220,25,hen 335,412,27,-clock 911,154,28,snowman 679,438,25,-drummer 138,541,29,teapot 955,362 479,295 817,604|0 7 -4 1 3 -6 8 -2 5
107|192|449,558 498,242,27,-teapot 1000,464,27,rocket 271,180,30,clock 874,292,25,-whale 1007,103 77,182 1041,278|0 -1 3 5 -4 2
108|199|906,575 151,568,25,drummer 660,429,30,-hen 869,140,28,clock 367,236,24,-train 168,114 599,620 251,380|0 -2 1 -7 -4 5 3
109|234|406,543 681,460,24,-whale 195,427,24,teapot 504,341,26,-rocket 963,366,25,clock 122,186,26,hen 341,185 967,79 995,550|0 -3 2 5 -6 4 -1 8
110|184|164,307 633,372,30,-snowman 393,226,24,clock 366,447,25,-hen 697,134,29,whale 168,556,26,train 1000,235 774,558 1015,88|0 -3 2 4 -1 7 5
111|155|941,524 442,176,29,-snowman 650,430,29,-drummer 771,212,28,whale 437,528,30,clock 245,108 977,231 84,95|0 -2 4 5 -1 3
112|175|886,289 729,575,26,-train 718,192,24,hen 594,398,27,-snowman 507,127,30,-teapot 1042,117 1038,368 420,438|0 -6 -5 -4 2 -3 -1
113|219|742,375 922,153,24,-train 526,256,26,teapot 123,125,30,-drummer 953,391,25,-snowman 436,556,28,-hen 89,340 946,594 674,531|0 -1 -3 2 -5 -8 -4
114|182|168,270 136,470,24,hen 747,431,28,-snowman 473,133,25,rocket 341,407,28,-train 962,475 983,611 650,282|0 -4 3 7 -2 6 1
115|213|550,394 910,153,24,-teapot 254,399,25,rocket 484,125,24,-clock 934,475,27,-whale 152,135,28,-hen 88,517 73,319 673,105|0 -3 -5 2 -6 -4 -1
116|188|252,150 375,381,25,-rocket 911,572,30,snowman 659,345,27,-hen 477,175,28,teapot 152,390 729,162 1023,315|0 4 -3 7 2 5 -1
117|191|153,589 890,439,30,drummer 728,255,25,-hen 631,478,25,-train 410,401,25,whale 906,119,27,clock 550,107 521,270 234,364|0 4 -3 7 -2 5 1
118|220|305,310 965,381,27,-whale 765,226,25,rocket 391,497,27,-teapot 127,485,30,-train 567,292,25,-hen 89,129 1027,72 944,623|0 -5 2 -1 -7 -6 -4 -3
119|230|111,130 700,417,30,clock 223,584,24,train 365,246,29,-rocket 446,469,30,-whale 952,252,30,snowman 172,305 574,105 948,70|0 -7 5 -3 1 -4 2
120|205|954,172 710,145,27,drummer 171,199,30,whale 288,449,25,-clock 839,560,25,rocket 507,376,24,-teapot 495,568 704,466 113,461|0 -7 4 6 -3 8 2 -5 1
121|184|142,171 754,185,26,-drummer 453,112,27,train 400,415,25,-rocket 968,178,25,teapot 570,287 343,629 292,283|0 -7 2 -1 4 5 -3 6
122|203|516,240 306,322,24,-hen 391,561,25,-clock 904,576,27,whale 115,576,26,rocket 655,474,30,teapot 96,80 684,248 137,205|0 -2 5 3 4 8 -1
123|160|103,310 864,341,29,clock 296,219,25,-teapot 603,337,25,-whale 447,565,25,snowman 165,94 389,80 735,115|0 -2 6 1 -3 4
124|191|495,274 745,322,29,hen 1002,227,27,-clock 177,456,25,-whale 921,500,26,-rocket 278,119,27,-drummer 722,93 332,581 102,229|0 -5 -3 1 -4 -2 -6
125|171|920,312 449,374,29,whale 894,519,26,-clock 669,167,27,-train 122,523,26,-teapot 1047,211 907,151 136,289|0 -5 6 -3 1 -4 -2
126|153|765,434 429,203,29,-hen 565,456,25,-teapot 127,159,29,whale 649,156,27,snowman 840,620 828,83 404,634|0 -2 7 3 -1 4
127|173|941,551 602,431,30,-snowman 335,309,28,-whale 184,510,26,hen 941,327,30,train 465,592 252,136 973,83|0 -1 3 6 -2 4
128|164|982,225 570,419,29,-teapot 234,437,25,drummer 544,173,24,whale 896,565,26,train 768,300,29,-clock 712,575 401,487 578,611|0 4 -1 2 3 -5
129|169|233,304 989,478,28,train 662,218,29,-rocket 451,391,28,-hen 307,588,26,snowman 952,209 438,176 817,135|0 -2 7 1 -3 4
130|173|962,537 698,368,27,-hen 138,214,25,clock 795,149,28,rocket 471,243,29,-train 456,479,30,whale 973,199 804,510 956,381|0 -1 5 2 -4 3 8
131|171|788,537 364,180,26,-drummer 563,388,26,-whale 134,126,29,train 707,163,30,clock 438,605 88,590 888,399|0 -2 5 3 -1 4
132|196|955,161 528,394,28,-teapot 599,135,29,train 911,526,28,drummer 145,188,29,whale 742,319,24,-snowman 666,613 405,84 508,599|0 3 6 8 -1 4 7 2 -5
133|170|152,123 997,487,26,snowman 344,229,26,-whale 610,196,26,train 745,366,24,-clock 137,421 794,67 108,589|0 -2 3 -4 1 5
134|201|182,121 751,299,29,-clock 275,332,29,-snowman 991,376,28,-whale 995,116,24,hen 988,592,24,teapot 711,517 221,534 675,93|0 -1 4 -3 5 7 -2
135|177|526,568 916,546,27,hen 692,432,25,-whale 223,181,30,teapot 518,266,27,-snowman 986,283,29,drummer 717,599 604,71 749,133|0 3 -4 8 5 1 -2
136|182|845,347 218,374,28,-rocket 537,363,27,train 313,581,29,-snowman 931,155,29,-teapot 958,586 103,589 496,174|0 -4 7 -1 -3 2 -5
137|202|713,354 989,167,28,-hen 224,310,26,whale 932,473,28,-clock 192,544,30,-snowman 698,169 171,64 736,582|0 -5 -6 2 -4 7 -3 -1
138|175|853,474 520,506,24,-teapot 506,171,27,-rocket 990,115,26,-hen 694,301,30,snowman 723,555 708,72 1049,585|0 -3 4 -2 -1 5 -7
139|156|987,134 193,204,29,drummer 548,475,28,hen 397,298,25,-teapot 614,182,25,-train 701,637 815,481 461,96|0 2 -3 1 7 -4
140|192|359,352 988,207,26,-train 683,380,27,rocket 228,140,28,-clock 172,458,25,-hen 966,488,30,-teapot 797,593 299,634 437,516|0 -8 2 -5 -1 -3 -4
141|191|621,509 207,523,24,snowman 378,317,25,-train 971,173,30,rocket 657,313,25,-teapot 155,207,24,clock 757,601 512,218 382,92|0 -2 1 5 3 -4
142|230|578,133 533,534,24,-snowman 358,229,30,clock 626,335,30,-rocket 1009,527,25,whale 139,324,25,train 868,192,30,hen 794,400 227,498 366,610|0 6 -7 4 9 -8 5 2 -1 -3
143|177|180,543 391,512,26,clock 196,236,24,-train 428,254,29,-whale 826,275,29,drummer 70,127 407,68 1042,105|0 -2 5 4 -3 1
144|175|715,471 888,271,28,snowman 353,474,30,rocket 641,282,26,-teapot 336,228,24,-whale 159,69 109,183 862,77|0 -3 2 -4 5 1
145|167|149,340 520,195,30,-hen 270,170,29,snowman 868,201,29,clock 357,422,28,-whale 260,626 69,563 672,85|0 2 -1 3 5 -4
146|223|201,503 349,250,28,-clock 669,427,27,-teapot 957,207,29,whale 613,176,29,-rocket 479,553,27,train 429,79 801,633 72,296|0 -1 8 6 -4 3 7 -2 5
147|225|915,386 628,515,30,teapot 388,351,25,clock 184,209,30,-snowman 174,515,24,-hen 933,162,27,-rocket 999,535 834,584 455,596|0 -6 -5 -3 -4 2 -8 1 -7
148|191|961,143 632,182,30,-snowman 831,468,29,whale 268,551,28,train 179,121,25,drummer 401,336,30,-clock 959,311 349,138 466,76|0 -6 2 -5 3 4 8 -1
149|162|335,576 541,242,28,-hen 825,174,24,snowman 298,267,28,drummer 579,477,30,-teapot 492,63 787,342 1032,620|0 3 -1 2 7 -4
150|228|262,206 975,558,28,-teapot 625,365,29,whale 143,565,25,-rocket 493,579,30,-hen 879,345,25,-clock 481,188,26,-drummer 867,109 76,126 719,581|0 -4 -1 -5 2 -6 -8 -3
151|181|335,543 618,361,25,-teapot 370,306,28,-clock 905,151,28,hen 156,227,24,rocket 1003,561 495,183 828,344|0 4 -2 3 5 -1
152|150|458,293 457,527,28,-drummer 922,489,24,-hen 309,126,30,-teapot 686,456,24,clock 955,153 319,399 294,614|0 -1 4 -2 -3
153|195|463,380 723,385,24,rocket 927,551,30,-whale 200,466,30,hen 645,129,28,-train 956,231 139,634 121,258|0 -7 3 -6 -2 1 -4
154|157|173,244 334,444,26,whale 821,532,25,hen 559,485,30,-rocket 717,332,24,-train 813,138,25,teapot 569,160 361,212 389,72|0 5 -4 2 -3 1
155|193|586,405 1000,462,30,-train 133,395,30,-whale 579,173,25,-clock 820,265,27,drummer 1057,166 156,621 596,599|0 -2 -1 -5 4 -3
156|214|679,271 291,370,25,hen 153,569,25,-rocket 471,552,24,-drummer 975,392,25,-teapot 994,163,26,-whale 367,135 548,351 112,165|0 -4 -5 6 -8 -2 1 -3
157|158|351,312 757,346,30,-snowman 304,116,28,-train 530,166,30,rocket 239,528,25,-teapot 115,193 844,116 1051,445|0 -1 -6 3 -2 -4
158|183|937,164 175,293,29,drummer 674,282,24,-rocket 451,215,30,snowman 318,511,30,-clock 968,534,24,whale 285,64 143,631 622,64|0 5 -4 7 1 3 -2
159|175|552,276 981,559,24,-snowman 373,397,27,train 775,298,30,-rocket 549,547,27,-drummer 135,421,24,-teapot 802,480 459,83 615,92|0 -7 -5 2 -4 -1 -3
160|166|143,318 208,108,25,train 722,473,30,hen 433,412,27,-teapot 675,115,26,drummer 429,132,30,-whale 353,604 75,571 780,292|0 1 -5 4 -8 2 6 -3
161|200|602,489 872,199,30,train 475,165,24,-snowman 908,533,29,-whale 142,471,27,-drummer 687,267 530,327 1052,153|0 -4 -3 -7 1 -2 6
162|168|458,400 160,190,29,-clock 228,415,28,rocket 965,390,29,-train 661,526,25,-whale 101,622 286,584 463,102|0 -4 -3 -1 2 -6
163|173|202,470 712,357,30,-clock 605,136,24,drummer 152,169,29,whale 944,526,25,rocket 414,443,27,-train 574,601 522,292 399,220|0 3 2 -1 4 6 -5
164|193|163,453 568,488,27,-rocket 868,360,26,-hen 701,150,25,clock 1008,565,25,train 941,136,28,snowman 739,604 509,196 158,615|0 -1 3 5 -2 4 6
165|162|230,339 838,166,24,-train 465,212,30,snowman 414,509,29,-clock 175,135,27,-hen 698,278 1023,255 103,442|0 -7 -3 5 -1 2 -4
166|169|277,189 960,136,27,teapot 531,218,30,-snowman 518,538,27,train 782,274,26,-drummer 192,571 735,549 855,608|0 -2 1 -4 7 -6 3
167|184|571,435 166,438,24,-snowman 942,147,24,-teapot 908,547,28,-hen 617,109,26,-drummer 442,268,29,rocket 596,602 721,289 835,375|0 -6 -3 8 -2 -4 5 -1
168|205|135,219 370,388,26,teapot 770,231,27,-snowman 971,366,28,whale 614,439,24,train 477,210,24,-hen 971,86 1019,632 319,634|0 6 3 -2 4 -5 1
169|195|224,525 286,246,28,train 907,228,26,snowman 518,364,25,-rocket 704,487,25,-teapot 1008,504 375,604 530,589|0 1 -3 2 5 7 -4
170|194|990,373 149,229,26,snowman 736,355,28,-teapot 112,538,27,rocket 810,133,28,whale 427,445,30,-drummer 587,256 752,575 903,552|0 3 1 -5 -2 4
171|184|769,364 925,519,27,-snowman 444,510,28,-teapot 410,269,29,drummer 178,140,30,-clock 134,594 73,349 1031,345|0 -1 -7 -4 3 -2
172|229|516,299 276,567,29,-hen 1007,364,27,-train 724,312,24,rocket 222,348,26,-snowman 234,123 402,429 942,109|0 -6 -1 -2 3 -7 -4
173|204|456,304 919,397,27,train 170,176,25,-rocket 493,540,28,-snowman 553,126,28,-clock 133,348 950,122 1049,628|0 -2 -3 1 -7 -6 -4
174|237|404,439 711,512,25,rocket 626,260,27,hen 106,566,25,-drummer 270,200,26,-train 950,151,30,-clock 997,547,29,-whale 861,330 490,571 548,76|0 -8 -6 1 -7 -5 2 -4 -3
175|165|218,117 487,322,27,-whale 928,226,25,rocket 681,515,30,-teapot 952,566,28,drummer 467,502 788,371 453,69|0 -1 2 4 -3 5
176|195|547,341 858,405,29,drummer 128,364,25,-clock 864,181,26,-whale 272,573,30,-hen 1034,500 547,90 699,85|0 -6 -2 -4 1 -5 -3
177|173|872,223 202,269,29,-teapot 650,397,25,-clock 891,431,29,hen 245,536,28,whale 446,454 126,87 1009,609|0 3 4 -1 6 -2
178|196|941,510 143,199,28,train 699,338,27,-teapot 810,144,25,drummer 445,395,26,-whale 307,590,26,hen 944,262 471,115 114,558|0 -4 5 1 -2 3 -6
179|188|808,420 565,563,30,-hen 766,125,28,-whale 368,435,29,drummer 995,526,25,-teapot 99,607 549,88 384,628|0 -2 -6 -5 3 -1 -4
180|202|841,540 261,403,25,-drummer 619,554,25,hen 843,251,29,-rocket 224,177,28,whale 181,596,24,clock 578,359 417,559 929,81|0 2 -6 5 -1 4 8 -3
181|224|867,550 353,344,29,-clock 593,586,27,rocket 837,150,27,teapot 190,168,24,whale 576,275,30,-hen 205,563,27,drummer 387,600 102,392 382,115|0 2 -1 6 -8 4 -9 3 -5
182|162|944,110 759,205,27,-hen 190,498,27,snowman 399,384,30,-drummer 542,117,25,train 1048,434 662,511 1025,251|0 -1 6 2 -3 4
183|195|377,258 236,505,30,-snowman 702,464,30,train 815,154,24,-drummer 903,571,27,-hen 452,562 218,77 96,313|0 -1 -4 2 -3 -6
184|162|306,393 846,119,24,-train 652,551,25,-hen 144,526,30,-rocket 764,324,30,whale 261,212 149,101 327,564|0 -3 -2 4 -1 -5
185|177|592,365 835,315,29,-teapot 390,290,30,train 166,532,27,-snowman 123,247,30,-hen 1057,400 842,107 440,107|0 -7 2 -4 -3 -1
186|176|191,335 452,490,28,rocket 921,223,30,-hen 128,521,25,-clock 755,568,26,-teapot 941,599 686,376 88,184|0 -3 1 -4 -2 -7
187|187|684,358 117,227,27,-clock 397,407,30,snowman 910,247,24,-whale 240,574,24,-train 787,99 390,158 733,604|0 -3 6 -1 -4 2 -7
188|177|512,327 870,260,29,-whale 257,573,24,-train 409,120,29,-snowman 496,571,30,teapot 744,549,29,-hen 169,115,28,-rocket 975,560 605,106 194,420|0 -3 -6 -2 4 -5 -1
189|189|112,245 771,443,24,-teapot 900,186,24,snowman 276,569,27,hen 317,308,26,-drummer 706,236 891,587 1040,350|0 2 6 -1 3 -4
190|189|954,290 800,591,26,hen 426,475,29,-whale 479,211,28,-rocket 230,205,26,drummer 698,364,26,-snowman 669,185 196,616 969,447|0 -8 1 -2 7 4 -3 6 -5
191|182|693,136 535,510,26,snowman 315,172,24,-rocket 145,345,27,-train 133,570,28,hen 1042,287 364,636 108,92|0 -2 1 -6 4 -3 7
192|194|101,546 275,139,24,rocket 446,363,29,-snowman 873,576,25,clock 678,135,29,train 518,571,25,hen 205,343,27,-drummer 474,167 976,365 895,170|0 -6 1 -7 4 3 5 -2
193|170|917,377 260,420,26,train 512,528,26,hen 813,176,27,-teapot 633,308,28,-rocket 618,80 413,308 997,69|0 -4 2 1 5 -3 7
194|186|387,349 821,472,30,-hen 191,181,28,-rocket 277,551,29,-teapot 501,134,28,-whale 529,493,26,snowman 966,587 1023,357 98,451|0 -3 -1 5 -4 -2
195|239|122,439 899,441,28,hen 121,189,29,clock 705,316,24,-rocket 394,227,28,-snowman 547,465,29,-drummer 949,112,27,whale 768,92 354,402 705,607|0 2 6 -3 1 9 -5 8 -4
196|177|319,151 976,442,30,hen 636,202,27,-drummer 466,427,28,-teapot 864,135,29,rocket 731,440,27,-snowman 701,611 194,565 341,627|0 -2 4 1 -5 8 -3
197|179|161,157 783,344,29,-rocket 941,522,26,drummer 923,132,27,snowman 371,224,29,-train 237,462 116,488 756,564|0 3 -1 2 7 -4
198|174|509,404 270,266,30,-rocket 888,530,26,-whale 743,240,28,snowman 347,580,29,-train 1011,284,26,-teapot 181,502 530,69 708,67|0 -2 -5 3 -7 -1 -4
199|207|167,410 597,225,29,-snowman 898,517,29,rocket 381,572,27,train 643,525,28,-teapot 136,181,25,whale 1014,175,25,clock 415,290 776,164 317,107|0 5 -1 8 6 2 -4 3 -7
200|202|471,243 225,542,28,-rocket 259,294,26,-clock 1002,567,29,-drummer 471,524,29,whale 488,82 780,217 619,115|0 -2 -1 -3 4 -7 -5
201|193|737,305 870,130,30,-drummer 503,441,30,hen 426,132,30,-rocket 925,502,27,-teapot 116,575,24,-train 582,617 308,510 665,109|0 -3 -5 -7 2 -4 -1
202|216|920,353 247,146,24,teapot 637,176,24,-clock 398,336,24,-drummer 139,393,28,train 938,86 219,572 79,198|0 4 -3 1 5 -2
203|197|134,200 620,317,26,-clock 714,109,26,snowman 986,529,26,rocket 395,423,27,-train 1056,226 732,617 69,538|0 -1 2 3 6 -4 7
204|183|187,143 675,206,29,rocket 183,474,29,train 650,446,24,-clock 404,241,28,-hen 966,512,28,teapot 614,609 296,637 488,66|0 -4 1 5 -3 6 2
205|217|131,283 664,509,28,-hen 897,560,28,teapot 380,408,28,-clock 918,130,29,rocket 112,524,27,train 354,222 512,196 792,390|0 -3 4 -1 2 5
206|221|581,279 233,161,29,rocket 999,588,26,whale 437,450,26,-clock 186,526,30,drummer 795,371,27,-snowman 573,118 479,617 766,181|0 -5 8 2 -7 4 1 -3
207|171|637,385 351,477,29,-whale 853,133,30,-snowman 754,564,27,-hen 351,225,26,train 925,388 166,141 999,249|0 -3 -2 4 -6 -1
208|205|632,258 351,378,26,whale 924,569,26,-train 624,506,29,-drummer 140,369,24,-rocket 184,583 984,85 445,573|0 -2 -6 -4 1 -3
209|162|696,122 878,475,25,clock 196,149,28,drummer 552,476,30,-whale 463,199,24,-teapot 603,302 669,635 352,633|0 1 -3 7 2 -4
210|179|951,118 290,514,26,clock 878,335,26,-hen 661,497,25,-train 132,157,28,teapot 867,566,28,snowman 95,433 125,575 339,216|0 -2 5 -3 1 4
211|182|227,152 770,405,25,-snowman 991,529,28,train 252,437,27,-clock 437,137,30,-drummer 82,572 637,137 765,580|0 -4 6 -1 2 -3 5
212|169|958,120 473,162,26,rocket 147,429,28,drummer 695,183,26,-whale 853,497,28,teapot 539,441,30,-snowman 937,271 384,537|0 4 -5 7 2 1 -3
213|197|329,383 906,529,26,-whale 564,311,25,drummer 907,123,26,-clock 177,530,26,-snowman 142,133,28,-rocket 134,350 693,633 388,535|0 -1 -3 2 -5 -4
214|172|270,534 346,188,26,-teapot 853,453,24,-clock 137,284,29,-whale 613,429,27,rocket 1009,344 91,609 638,600|0 -6 -2 4 -1 -3
215|181|493,351 236,577,29,-hen 714,463,27,drummer 728,211,26,-train 987,496,29,-rocket 447,583 501,129 381,68|0 -6 -1 -5 2 -4 -3
216|169|665,252 771,453,24,-snowman 871,225,29,-whale 389,319,30,clock 558,492,28,rocket 302,545,27,-drummer 127,321 627,88 223,137|0 -7 3 -6 -5 4 -1 -2
217|159|652,126 199,404,28,train 440,362,29,-teapot 674,351,24,-snowman 209,171,24,hen 818,525,30,whale 483,102 1028,374 906,251|0 -3 5 -2 1 4 -6
218|185|175,212 372,428,25,-whale 974,224,27,drummer 682,350,28,-clock 796,576,29,snowman 919,63 733,66 414,620|0 2 -3 4 7 -1
219|202|979,417 298,426,25,whale 523,280,29,-rocket 234,173,28,teapot 643,540,27,clock 816,219,24,-snowman 1006,100 687,73 283,607|0 4 -2 1 3 -7 6 -5
220|195|150,182 922,220,30,rocket 640,487,28,-hen 323,428,28,-snowman 494,199,30,teapot 864,515,28,train 508,611 302,74 267,616|0 -3 4 1 5 -2 8
221|199|165,449 623,517,30,hen 533,243,26,-rocket 219,172,29,clock 954,115,28,snowman 869,398,27,-teapot 1000,625 294,332 1042,407|0 3 4 8 -5 1 -2
222|168|838,557 809,159,30,hen 305,553,28,drummer 307,129,28,rocket 549,540,29,-snowman 557,302,27,-train 239,351 108,92 1036,114|0 -4 2 6 3 -5 1
223|200|383,399 964,191,28,-drummer 698,452,29,rocket 202,304,26,-clock 158,550,30,-train 523,151,29,-whale 870,594,25,-snowman 1017,476 80,140 500,494|0 -3 -4 9 2 -6 -1 -5
224|177|232,384 385,558,30,snowman 161,129,25,-drummer 622,276,24,-train 818,588,27,-whale 734,75 990,81 191,635|0 -2 -7 1 -4 -3
225|171|142,329 905,498,25,-clock 617,512,27,hen 881,160,30,snowman 377,392,28,-rocket 242,134 1027,622 760,407|0 3 6 -1 2 -4
226|201|398,117 737,204,28,-hen 168,173,29,teapot 193,517,28,clock 540,299,25,-train 921,201 878,628 875,74|0 -1 7 5 3 2 -4
227|188|460,261 975,491,27,-train 152,147,24,-whale 762,301,27,hen 300,373,25,-snowman 483,480,24,-rocket 338,610 629,614 707,75|0 -5 -1 3 -8 -2 -4
228|163|220,558 198,238,28,teapot 401,468,28,-snowman 568,334,24,-whale 748,131,28,rocket 761,460,27,clock 524,624 1007,176 577,82|0 1 -3 4 5 -2
229|202|593,269 157,427,27,-drummer 925,379,28,-rocket 926,593,24,-hen 734,117,25,-clock 273,163,29,whale 516,110 99,123 719,483|0 -4 6 5 -7 -1 8 -3 -2
230|155|790,271 771,564,27,rocket 474,510,28,-teapot 243,545,30,whale 477,254,28,-train 958,549 967,281 222,82|0 1 -2 3 7 -4
231|182|1001,596 681,245,26,whale 356,547,25,-clock 429,261,24,train 665,476,29,-drummer 1018,376 115,632 881,464|0 6 -2 3 1 -4
232|208|733,383 210,142,26,-whale 391,350,29,train 965,561,25,-clock 144,479,27,-hen 1000,64 393,594 796,529|0 -7 -3 -5 2 -1 -4
233|213|700,472 450,302,28,clock 922,208,25,-whale 155,511,27,-hen 689,221,30,train 934,566,28,-drummer 322,617 389,96 299,420|0 -2 4 -7 1 -8 -3 6 -5
234|230|549,386 231,400,26,drummer 848,430,30,-rocket 603,139,28,-hen 198,168,30,-train 994,228,29,-clock 93,514 818,83 773,236|0 -4 1 -6 -2 8 -5 7 -3
235|202|138,421 738,263,27,-train 384,426,29,-teapot 894,504,27,whale 1007,140,27,clock 623,558,24,drummer 230,590 342,87 816,84|0 4 3 -1 5 -2
236|155|919,365 401,459,24,-whale 832,573,25,snowman 701,323,27,-teapot 152,584,25,rocket 557,217 193,172 630,613|0 2 -1 4 5 -3
237|187|955,177 135,296,28,hen 482,340,30,-teapot 702,581,28,-clock 334,120,30,train 884,627 476,628 658,265|0 5 -3 6 1 4 -2
238|182|836,573 213,477,26,rocket 156,253,27,train 943,277,29,-clock 677,413,24,-hen 218,65 1033,107 983,522|0 -4 1 2 6 -3 7
239|196|955,526 575,589,26,hen 308,476,29,-whale 847,309,25,-snowman 140,211,29,clock 545,368,25,-teapot 861,141 85,523 772,527|0 -8 1 -2 7 4 -5 6 -3
240|160|989,135 575,109,26,whale 846,517,29,snowman 232,477,25,train 780,152,24,-teapot 447,525,28,-rocket 642,618 959,352 134,122|0 -7 2 6 -5 3 1 -4
241|143|319,282 675,143,26,-hen 436,565,30,-snowman 161,160,24,-whale 530,311,24,clock 248,575 128,448 294,456|0 -7 -2 4 -1 -3
242|161|149,351 702,465,28,-snowman 377,327,29,-clock 588,157,26,train 260,582,29,rocket 937,563 560,622 526,450|0 -2 3 5 -1 4
243|211|393,309 995,455,25,-whale 583,399,29,train 204,170,26,-teapot 853,247,30,-hen 299,523,30,-clock 632,116,26,-snowman 781,543 384,85 86,606|0 -6 8 -3 -5 7 -1 -4 2
244|162|647,253 444,257,27,-rocket 435,491,28,train 182,536,27,drummer 116,125,27,whale 242,323,24,-snowman 748,405 634,550 999,611|0 -1 2 3 -5 4
245|205|438,267 821,367,27,-drummer 211,571,27,hen 517,538,28,-snowman 942,156,26,train 809,537 1048,598 331,432|0 4 -1 6 2 -3
246|207|701,411 887,268,28,-snowman 315,395,27,rocket 110,464,24,-train 1002,532,28,-teapot 337,592 708,69 254,231|0 -1 2 -7 -3 -4
247|190|969,231 349,339,27,-hen 224,564,29,train 671,292,26,-rocket 763,532,28,teapot 136,104 146,225 488,118|0 4 -3 -1 2 6
248|211|230,261 691,381,26,-hen 973,449,28,teapot 788,110,25,clock 386,405,26,-drummer 432,174,29,rocket 222,560,27,train 1017,205 400,593 104,376|0 5 -1 3 2 8 6 -4
249|179|919,376 276,429,28,-whale 518,422,29,snowman 160,241,25,-train 997,159,29,-teapot 958,572,27,-drummer 757,536 514,164 544,637|0 -4 7 -3 -1 2 6 -5
250|172|955,266 423,434,30,-drummer 143,579,28,train 575,200,30,-clock 718,505,29,whale 347,122,29,snowman 813,117 566,608 425,614|0 4 -1 2 5 -3
251|178|736,434 197,353,25,-clock 958,139,29,-teapot 899,580,28,-drummer 366,491,25,rocket 462,277 269,70 447,637|0 -3 -2 -1 4 -7
252|190|820,349 165,217,29,-snowman 420,591,24,-drummer 969,538,29,-clock 578,255,30,whale 893,143,24,-train 326,291 601,635 771,568|0 -3 -5 4 -1 -2
253|220|847,299 1008,552,26,-drummer 657,200,27,whale 114,121,24,-snowman 576,536,29,-clock 1054,136 170,355 828,606|0 -5 -3 2 -4 7 -1
254|188|732,272 557,430,24,clock 948,351,24,-whale 142,419,26,-train 725,549,24,-snowman 985,143,27,-hen 701,74 310,470 418,547|0 -2 -5 -3 7 1 -4
255|168|399,341 827,302,24,snowman 240,157,29,-whale 692,114,25,-clock 376,550,26,-rocket 1027,290 957,64 509,141|0 -4 -5 1 -3 -2
256|169|300,482 775,554,30,-rocket 520,309,28,drummer 758,219,30,-hen 255,197,28,-teapot 137,578 932,463 133,320|0 -5 -1 -3 2 -4
257|177|990,294 239,336,28,-snowman 795,407,28,-drummer 348,134,27,whale 161,542,26,clock 1026,539 851,633 94,129|0 6 4 -1 3 -2
258|195|171,540 250,204,29,hen 999,126,29,rocket 979,574,29,train 499,289,27,-snowman 784,449,28,-clock 370,614 457,473 575,83|0 1 -4 2 3 -5 7
259|207|800,126 751,468,26,-clock 259,333,24,-whale 509,378,24,-drummer 147,530,29,rocket 188,132 974,382 969,605|0 -1 7 4 -2 5 -3
260|204|725,447 974,136,27,-drummer 169,492,26,-whale 954,457,28,-clock 657,138,24,-teapot 459,419,26,rocket 68,313 163,76 484,180|0 -4 5 -2 -3 -1
261|159|270,342 942,260,30,rocket 936,551,30,whale 685,362,29,-clock 484,496,25,-teapot 82,441 123,621 328,624|0 -3 1 2 -4 7
262|207|334,481 664,154,29,drummer 753,380,26,-clock 440,191,25,-whale 185,123,29,hen 979,412,30,rocket 526,406,24,-teapot 967,186 270,291 194,420|0 -6 -3 4 1 -2 5
263|190|1018,549 218,180,30,snowman 565,241,30,-hen 816,450,24,-drummer 137,530,30,train 780,116,28,rocket 514,65 856,608 653,439|0 -3 8 4 1 -2 5
264|191|227,587 396,200,25,-snowman 955,551,27,clock 657,384,28,-teapot 422,484,25,-drummer 669,153,26,rocket 215,101 908,368 923,158|0 6 -1 5 -3 2 -4
265|227|133,588 644,315,29,-clock 313,285,28,-rocket 990,580,26,drummer 969,121,29,whale 876,341,25,-snowman 775,150 581,73 201,121|0 -2 8 -7 4 -5 3 -1
266|172|944,250 740,221,28,-hen 206,237,30,clock 544,382,29,-teapot 283,522,30,snowman 762,561 109,623 613,63|0 5 -3 4 2 7 -1
267|151|295,550 848,285,26,teapot 638,310,25,-train 440,180,27,-hen 179,175,27,snowman 1047,239 286,352 670,69|0 4 -3 7 1 -2
268|184|1012,566 731,159,29,whale 813,478,28,-teapot 482,180,30,-rocket 177,569,25,drummer 297,395,24,-hen 106,212 265,140 955,243|0 -2 4 -5 7 -3 1
269|194|736,364 990,235,30,-snowman 157,570,30,-rocket 851,547,24,-drummer 429,223,29,hen 318,82 1046,432 74,377|0 -3 -1 4 -5 -2
270|197|286,210 399,427,25,-hen 987,470,26,rocket 661,226,26,-snowman 982,144,26,whale 153,436,24,train 866,354 805,100 160,620|0 -3 7 4 2 5 -1
271|172|186,530 685,575,25,hen 588,377,26,-clock 319,340,24,-train 137,118,27,teapot 849,414 974,168 978,620|0 4 5 1 -2 -3
272|281|370,529 265,234,30,rocket 876,551,24,-train 562,465,28,-teapot 925,212,24,-hen 135,553,25,-whale 692,154,27,clock 509,132 83,71 1042,65|0 6 -4 -9 -8 1 -5 -2 -3
273|190|850,577 518,447,26,-teapot 342,201,28,-snowman 892,132,25,hen 728,324,28,-drummer 279,532,25,rocket 704,133 1028,474 175,121|0 -1 5 8 -2 6 3 -4
274|178|434,513 719,168,25,-rocket 132,558,27,-drummer 544,316,30,train 710,535,27,-snowman 163,154 418,154 1048,140|0 -2 -4 -1 3 -6
275|163|160,426 899,414,27,train 469,115,27,hen 684,243,26,-rocket 405,345,27,-teapot 971,230 265,562 147,597|0 -4 2 -3 5 1
276|214|392,303 982,464,24,-snowman 185,425,30,-clock 646,326,24,rocket 214,149,29,-train 740,525 1027,66 885,605|0 -5 3 -1 -6 -4 -2
277|184|795,222 591,324,30,clock 1003,443,28,-drummer 728,548,27,-teapot 305,312,29,-whale 1028,86 984,224 154,433|0 -5 -4 1 -3 -2
278|174|313,370 550,294,25,whale 773,195,30,-snowman 203,130,26,-teapot 599,534,29,-clock 125,338 68,617 1054,160|0 -5 -4 -2 1 -3
279|151|505,413 554,136,26,-whale 180,418,26,-rocket 135,146,30,-drummer 353,233,27,snowman 558,576 1018,555 939,106|0 -5 -1 4 -3 -2
280|165|953,406 696,339,24,-teapot 137,361,29,train 433,295,28,-snowman 703,115,24,rocket 366,574,25,drummer 546,65 830,524 127,181|0 -1 5 2 -3 4
281|201|649,252 458,378,29,whale 162,280,26,-rocket 916,319,28,-snowman 217,570,26,-drummer 381,135,29,-train 474,607 630,77 954,140|0 -7 -5 1 -2 -4 -3
282|178|1010,255 315,286,28,-teapot 837,395,30,-whale 530,573,27,clock 592,196,28,-snowman 827,157,29,hen 148,208 832,581 441,110|0 -2 7 3 -1 6 8 -4 5
283|166|818,504 892,143,30,drummer 357,317,29,-clock 137,232,26,snowman 702,302,26,-hen 475,91 971,397 532,381|0 -4 7 -2 3 -5 1
284|175|760,273 968,137,28,-snowman 504,232,25,teapot 248,427,24,-hen 708,478,26,-drummer 226,145,28,-train 1022,616 709,73 455,421|0 -1 -7 2 -5 -3 8 -4
285|186|443,407 648,128,25,-whale 350,212,24,-teapot 141,389,28,drummer 793,536,26,-rocket 126,566 585,461 76,128|0 -2 -7 3 -5 -4 -1
286|205|367,365 212,211,26,-snowman 577,141,29,-whale 680,367,28,rocket 908,157,26,-drummer 169,429,25,-clock 579,625 369,628 973,491|0 -6 -4 -2 3 -1 -5
287|216|1016,220 331,127,28,train 449,431,30,teapot 158,547,28,hen 777,568,29,rocket 582,236,30,-clock 831,308,24,-whale 127,205 1054,634 701,93|0 -6 4 -5 2 3 1 -9
288|197|742,197 420,383,29,drummer 837,412,26,-train 963,127,28,-snowman 180,558,30,-teapot 232,172,26,-clock 616,111 612,403 625,603|0 -3 6 -5 -4 1 7 -2
289|182|910,575 818,368,29,-whale 265,240,28,hen 505,339,30,-train 255,539,25,teapot 934,151,27,clock 406,128 737,576 182,78|0 4 2 -3 5 -1
290|186|418,497 891,119,24,-clock 244,270,24,-whale 201,563,27,-drummer 954,527,27,-teapot 697,377,25,hen 977,330 613,625 64,168|0 -7 -4 -6 -1 5 -2 -3
291|189|139,221 806,582,26,train 769,345,28,-snowman 462,451,27,-whale 938,158,29,teapot 621,589 973,575 332,620|0 4 -2 1 -3 7
292|177|182,542 476,425,25,-drummer 997,567,28,whale 812,311,28,-hen 134,354,24,teapot 841,485 632,571 776,123|0 4 7 -3 2 6 -1
293|184|659,406 116,354,28,-hen 390,284,26,rocket 873,566,27,-train 909,336,25,-snowman 998,81 119,171 576,546|0 -3 -4 -6 -1 2 -7
294|210|262,361 868,412,26,train 926,115,25,-whale 126,577,26,-snowman 432,155,30,teapot 216,74 998,548 82,161|0 -3 -6 1 -2 4 -5 -7
295|159|971,352 714,326,29,-drummer 393,415,26,-train 457,132,27,teapot 781,549,28,whale 180,521 584,572 77,442|0 4 -2 5 3 -1
296|167|926,214 224,389,30,-clock 733,179,26,rocket 142,133,27,hen 531,332,29,-whale 696,606 269,563 1007,379|0 6 -1 3 -4 2
297|180|184,191 855,134,24,whale 727,387,28,-drummer 385,236,24,-train 957,520,30,teapot 351,78 624,536 579,281|0 1 -2 4 6 -3
298|205|482,363 921,495,30,-train 117,237,24,-drummer 664,491,29,clock 241,540,29,-hen 876,164,28,-rocket 402,617 637,290 1027,301|0 -6 3 -1 -5 -2 -4
299|178|130,160 774,499,29,clock 359,455,30,-hen 876,198,25,whale 124,579,30,train 159,356,25,-drummer 946,382 324,187 546,345|0 3 1 -2 4 -5
300|189|974,494 665,158,28,rocket 473,294,26,-teapot 186,450,28,-whale 280,130,30,clock 66,589 91,277 487,600|0 -7 5 -3 4 -2 1
301|221|1009,199 135,243,25,clock 525,577,28,rocket 326,365,26,-drummer 778,278,29,-train 944,528,25,hen 136,554,28,teapot 580,194 326,598 554,344|0 5 -9 2 6 1 -3 7 -4
302|203|1000,115 247,483,26,drummer 749,316,28,-rocket 253,230,28,snowman 962,448,26,clock 523,363,26,-train 409,68 645,101 970,277|0 4 1 3 -5 7 -2
303|175|445,579 503,306,24,-whale 815,329,30,-clock 905,118,25,rocket 333,188,25,hen 681,97 1042,479 328,435|0 -7 4 -1 3 6 -2
304|188|127,123 329,283,26,-teapot 634,331,28,-rocket 936,165,24,snowman 727,130,24,clock 408,573,25,drummer 146,355 430,124 703,541|0 7 -2 4 3 5 -1
305|172|1002,517 528,312,25,-hen 296,558,29,whale 859,374,28,-rocket 271,271,29,train 842,144,24,teapot 562,108 1008,159 114,502|0 2 4 -1 5 -3
306|202|322,469 692,441,24,-rocket 140,221,26,-train 560,219,27,teapot 939,177,25,-hen 127,519,26,-drummer 732,279 340,72 841,366|0 -5 -1 6 -4 3 -7 -2
307|183|430,278 322,471,27,-rocket 684,199,26,hen 839,534,27,-teapot 202,257,29,-snowman 501,425 534,560 830,94|0 -3 2 -7 -4 -1
308|182|993,113 886,541,29,hen 664,249,30,-drummer 394,589,26,snowman 132,166,29,rocket 645,554,28,-teapot 1016,272 511,440 862,294|0 -6 1 -5 3 4 -2
309|177|185,581 859,395,29,-clock 658,169,27,drummer 401,206,25,train 509,397,26,-teapot 343,433 1012,66 1040,495|0 -4 3 2 -1 7
310|167|699,379 401,315,30,drummer 963,439,26,-teapot 227,485,28,-rocket 778,585,24,-clock 569,136,30,-snowman 356,136 132,289 940,87|0 -4 -2 -5 1 -3
311|190|112,528 704,454,25,-snowman 322,371,28,-rocket 674,206,28,drummer 155,137,26,train 282,600 1025,438 905,576|0 -2 4 3 -1 7 -5
312|232|216,174 835,177,29,hen 923,430,27,snowman 688,520,26,-train 393,357,29,-drummer 140,593,24,clock 367,152 1049,631 225,455|0 -4 1 2 -3 7 5
313|212|817,107 776,324,28,-hen 261,445,25,-snowman 481,322,26,-whale 604,499,25,rocket 232,148,28,drummer 124,590 819,502 637,213|0 -1 7 -3 4 6 -2 5
314|187|905,151 756,299,27,-teapot 355,301,27,-drummer 327,556,24,whale 947,427,28,rocket 594,393 1038,575 96,84|0 4 3 -2 7 -1
315|177|999,176 137,545,24,drummer 487,388,26,-rocket 756,247,25,-whale 416,150,29,snowman 633,559 608,174 254,376|0 5 -2 1 4 -6 -3
316|169|243,507 742,551,30,hen 744,278,25,-drummer 936,160,28,snowman 492,281,29,-clock 740,80 473,89 560,553|0 -4 6 -2 3 1
317|202|795,356 968,160,25,-drummer 812,590,25,-snowman 149,174,27,-rocket 580,469,29,-train 307,383,29,hen 1013,490 988,362 124,447|0 -2 7 -1 -3 -8 5 -4
318|170|772,228 761,553,29,-snowman 240,449,29,-train 465,447,24,clock 196,113,25,-whale 80,323 1056,149 847,74|0 -4 -2 3 -1 -7
319|172|517,495 328,326,29,-teapot 118,533,28,train 795,173,25,whale 570,204,27,-rocket 220,133,24,drummer 964,374 675,537 428,637|0 -1 2 5 -4 3
320|186|933,276 757,468,27,-clock 610,178,28,rocket 526,395,29,-whale 979,503,28,train 340,152,30,hen 809,149 260,614 448,591|0 4 8 -3 5 2 -1
321|185|374,355 571,436,28,train 371,125,25,-drummer 208,480,27,-snowman 657,217,26,-hen 937,553,26,-clock 697,631 176,78 400,589|0 -3 8 -5 1 -4 -2
322|183|467,546 719,456,27,clock 272,307,28,-whale 519,344,27,-teapot 248,554,25,rocket 1016,112 924,293 87,179|0 4 -2 7 6 1 -3
323|202|639,376 984,146,25,-teapot 302,365,25,snowman 963,488,30,-hen 301,114,24,-train 297,576,26,-clock 506,118 774,534 89,375|0 -7 -3 -1 -4 2 -8 -5
324|198|920,376 1004,181,28,-drummer 646,240,28,snowman 615,577,30,-whale 287,177,30,-train 853,571,24,-clock 800,114 102,208 500,341|0 -5 -1 -6 2 -4 -3
325|189|924,540 167,522,28,clock 624,127,28,snowman 821,247,27,-whale 561,362,24,-teapot 89,169 1017,143 195,300|0 1 -4 2 6 -3
326|194|142,526 735,350,28,-snowman 973,552,28,teapot 381,459,27,-clock 849,122,27,whale 475,144,24,rocket 723,591 543,513 997,281|0 -3 5 4 -8 2 -1 7
327|214|207,144 385,561,28,hen 879,124,27,whale 651,327,30,-snowman 972,530,30,drummer 745,535,26,-clock 166,368,24,teapot 1003,288 352,289 600,633|0 -3 2 -7 4 -5 9 1 -8 6
328|178|239,545 421,344,28,-teapot 705,511,25,drummer 942,144,26,snowman 741,214,25,-clock 185,322,26,hen 80,459 537,112 148,67|0 5 7 -4 3 2 -1
329|157|454,366 598,514,26,-train 563,170,25,-clock 156,309,26,teapot 142,542,26,-hen 63,139 328,210 716,328|0 -2 -5 3 -4 -1
330|179|437,387 703,514,29,snowman 236,166,27,-teapot 207,449,26,-drummer 996,410,26,-whale 877,203,29,-hen 569,634 88,580 448,593|0 -2 -3 8 -6 1 -4 -5
331|192|917,514 428,533,30,-whale 822,158,27,hen 285,120,25,drummer 683,394,29,-clock 513,204,25,-snowman 220,576 730,625 1014,349|0 7 -1 6 3 -5 2 -4
332|182|278,412 231,202,25,-rocket 810,388,29,snowman 179,587,26,-whale 951,163,26,-clock 635,331 113,430 1021,470|0 -3 2 -7 -4 -1
333|181|810,146 389,173,30,clock 963,570,24,drummer 224,575,30,hen 765,408,25,-train 610,248,24,-teapot 1015,355 910,261 577,585|0 -4 2 3 1 -5
334|212|311,329 772,338,27,rocket 168,116,27,-snowman 1000,155,26,-drummer 385,538,24,-hen 728,590,24,-train 171,620 610,82 1006,358|0 -5 1 -3 7 -2 -4
335|220|957,244 612,360,24,-whale 260,491,29,rocket 195,154,24,hen 835,492,27,-clock 517,583,25,snowman 376,210 1013,540 835,113|0 -4 7 5 -1 2 3
336|178|616,590 286,206,30,-teapot 739,330,25,-snowman 985,243,25,hen 211,439,30,whale 392,530 503,307 154,63|0 -5 4 7 -1 3 -2
337|217|901,101 232,376,28,teapot 729,265,29,-snowman 931,588,27,rocket 451,433,27,train 409,195,29,-clock 182,180 639,506 585,71|0 -2 3 4 -5 1 6 8
338|190|564,205 299,146,27,-snowman 987,539,28,-whale 471,520,29,-teapot 710,390,30,hen 937,239,30,-drummer 756,606 462,326 194,324|0 -3 4 -2 -5 -1
339|160|905,522 319,347,30,-hen 664,163,25,drummer 737,388,25,-whale 273,118,24,snowman 89,403 1016,291 218,511|0 7 -1 4 2 -3
340|199|916,512 414,218,27,-snowman 863,280,30,-drummer 152,119,28,rocket 312,503,24,whale 682,367 1050,64 715,133|0 -5 4 3 -1 7 6 -2
341|172|544,243 536,584,27,-whale 783,261,27,-teapot 837,538,30,-clock 364,383,25,snowman 979,174 199,592 442,82|0 -7 -6 4 -1 -3 -2
342|193|195,189 992,327,25,drummer 322,340,25,-clock 661,408,25,-teapot 210,573,30,hen 892,575,30,snowman 448,633 520,164 582,605|0 -7 1 5 -3 4 -2
343|188|304,277 744,417,26,clock 147,116,24,-teapot 522,544,30,-hen 908,585,27,-rocket 282,496,29,-drummer 947,376 413,71 1046,137|0 -5 -3 1 -4 -6 -2
344|210|516,319 646,560,29,-teapot 308,274,30,rocket 966,141,30,-hen 155,532,27,-snowman 862,562 141,101 822,322|0 -1 -3 -6 2 -4
345|168|928,534 533,373,30,-teapot 884,172,25,clock 218,329,26,rocket 756,369,24,-whale 505,569 712,200 203,116|0 3 -1 2 -4
346|213|932,543 326,539,27,teapot 152,115,24,whale 423,229,29,-clock 912,209,30,hen 659,240,28,-snowman 533,380 128,533 80,332|0 -5 1 -3 2 4
347|212|459,450 260,317,26,drummer 807,123,24,-whale 120,147,28,-clock 459,150,28,-teapot 145,546,29,-rocket 814,630 541,578 992,220|0 -4 -3 1 -5 -7 -2
348|185|184,408 886,488,30,drummer 601,436,30,-train 402,311,29,-clock 151,143,27,hen 1005,98 380,574 559,75|0 4 1 -2 6 -3
349|211|841,156 388,412,30,-train 941,581,24,snowman 783,352,25,-rocket 403,171,25,drummer 143,120,30,whale 614,571 427,618 986,339|0 2 7 5 4 -1 -3
350|223|106,571 359,322,26,-hen 779,337,29,-drummer 437,575,30,snowman 943,542,28,clock 487,125,30,rocket 697,535 1048,81 809,154|0 5 -2 8 4 3 -1
351|188|413,253 935,411,24,train 182,261,26,-drummer 932,199,24,-snowman 389,546,29,-whale 665,635 1036,605 702,218|0 -4 5 -6 1 -3 -2
352|170|980,200 669,562,27,clock 207,250,26,drummer 796,318,25,-teapot 426,405,25,-rocket 961,473 842,631 337,579|0 -3 1 7 -4 2
353|219|486,259 750,394,30,snowman 250,352,29,-train 172,141,24,-whale 399,553,29,-teapot 991,119,27,-rocket 895,264 169,614 938,567|0 -4 1 -8 -5 -3 -2
354|246|376,213 125,255,28,-teapot 512,390,28,rocket 727,293,30,-hen 286,459,26,-drummer 997,124,27,-snowman 849,580,29,-whale 1029,438 517,632 937,335|0 -5 -1 -4 2 -6 -3
355|190|180,588 604,481,30,rocket 350,445,26,-hen 612,210,26,-snowman 243,184,29,train 952,162,28,teapot 122,323 785,349 495,64|0 -6 4 5 -3 1 -2
356|201|966,144 335,382,28,-drummer 872,417,29,-whale 143,201,28,rocket 563,334,26,-hen 662,126,28,snowman 882,628 217,546 438,65|0 -2 6 7 3 -1 -4 5
357|194|201,148 998,153,26,hen 220,361,28,-clock 995,577,26,snowman 790,340,27,-teapot 988,368 338,606 189,605|0 -4 1 3 7 -2
358|190|693,416 135,449,25,-teapot 414,205,27,rocket 954,496,28,-drummer 405,478,28,whale 779,119,26,-snowman 546,630 199,146 885,323|0 -3 -5 2 -7 -1 4 -6
359|198|660,439 832,187,25,-rocket 173,439,25,-snowman 899,577,30,-train 320,283,24,hen 114,121 892,397 539,581|0 -3 6 -1 -5 4 -2 -7
360|140|938,587 769,417,26,-teapot 705,152,25,drummer 318,316,25,clock 515,247,25,-rocket 958,425 1032,70 902,113|0 -1 3 -4 2
361|204|414,464 1013,111,24,whale 603,188,27,-hen 310,259,26,-snowman 731,388,27,drummer 199,528,27,teapot 249,86 742,600 768,91|0 5 6 -2 8 1 4 -3
362|162|646,454 931,515,27,-snowman 416,289,25,drummer 476,584,28,-train 986,200,26,-clock 116,631 604,185 303,167|0 -1 -4 -7 2 -3
363|190|478,289 902,479,28,-snowman 230,382,26,drummer 215,119,26,-whale 720,149,29,-teapot 950,229,28,-train 595,498,24,clock 437,619 165,551 509,102|0 -3 2 -8 -7 6 -1 -5 -4
364|200|741,356 470,158,29,-rocket 179,475,27,-whale 432,527,30,snowman 890,524,29,-hen 876,208,24,-train 150,128,28,-clock 637,582 310,274|0 -5 -1 8 -6 -2 3 -7 -4
365|175|701,308 217,454,24,-train 462,396,29,drummer 209,223,29,-rocket 881,508,30,-clock 392,593 698,75 921,72|0 -3 -1 2 -4 -6
366|168|647,331 184,542,27,-teapot 432,458,27,train 515,116,28,-snowman 704,538,27,-hen 997,89 853,117 147,71|0 -6 -3 2 -1 -4
367|190|438,373 951,400,24,-train 861,211,26,-drummer 697,388,27,teapot 140,256,29,-whale 240,566,29,-rocket 426,145,26,-hen 691,616 659,123 168,63|0 -6 -4 -5 -1 -2 3
368|173|975,294 163,195,28,rocket 861,530,28,snowman 679,252,28,-drummer 412,291,28,-whale 540,481,26,hen 624,65 880,100 219,372|0 2 5 -4 1 6 -3
369|180|365,472 714,454,30,snowman 558,238,28,-rocket 973,389,27,-drummer 108,268,24,-train 1052,615 510,608 179,561|0 -4 -7 -6 1 -3 -2
370|214|721,477 142,575,25,-drummer 554,319,26,-snowman 785,292,25,hen 991,522,29,-rocket 571,107 686,634 1025,169|0 -1 6 -4 -7 3 -5 -2
371|212|1019,553 627,149,30,clock 177,484,28,teapot 905,331,24,-whale 320,315,26,snowman 703,430,27,-rocket 848,594 132,112 1000,97|0 -6 2 4 -5 1 8 -3
372|180|164,497 633,127,29,rocket 889,554,26,train 731,333,24,-teapot 515,339,28,-clock 619,550 382,69 961,170|0 -4 1 2 -3 5
373|160|795,146 293,420,28,-clock 580,498,24,train 419,211,29,-hen 180,138,30,snowman 688,290 676,631 97,532|0 2 -1 7 4 -3
374|198|232,547 458,351,28,-hen 590,144,29,rocket 235,197,26,clock 782,266,24,-snowman 838,111 1037,597 500,528|0 3 -1 2 5 -4 6 -7
375|210|118,515 921,197,28,snowman 874,533,24,clock 588,391,26,-rocket 363,186,29,train 362,429,30,-drummer 621,161,28,hen 189,350 109,185 626,581|0 7 4 -5 -3 6 1 2 -9
376|185|168,509 752,355,28,-snowman 530,567,26,hen 388,282,29,-teapot 970,135,30,whale 187,309 239,110 1044,338|0 -5 6 -3 4 7 -1 2
377|185|857,344 663,569,30,-hen 166,182,30,-drummer 374,393,26,snowman 162,438,27,-whale 977,515,24,-rocket 845,129,29,-clock 567,325 716,269 402,93|0 -6 9 -2 -4 3 -1 -5
378|164|237,449 759,239,29,-snowman 569,380,25,rocket 451,562,25,-hen 386,221,28,-whale 69,575 768,428 110,289|0 -3 -1 2 -4 -5
379|230|890,148 299,368,30,train 703,460,29,-clock 539,218,30,-teapot 210,130,24,rocket 1002,526,29,snowman 63,546 98,314 481,504|0 -2 5 8 -3 1 4
380|220|734,160 285,419,25,whale 116,120,25,-train 661,507,29,-rocket 940,354,28,-hen 128,567,25,-clock 985,580 500,581 892,81|0 -4 -8 -2 -5 1 -3
381|203|348,414 479,245,26,hen 183,139,24,-whale 189,568,29,-drummer 457,587,27,-teapot 657,612 634,401 1046,83|0 -3 -4 1 -7 -2
382|234|749,386 986,551,29,-drummer 998,138,27,-teapot 253,385,25,rocket 475,370,28,hen 194,584,24,-whale 111,112 66,255 752,204|0 -2 4 -6 3 -5 -1
383|193|678,203 582,513,25,-whale 124,568,29,-rocket 379,426,26,clock 1007,153,27,-train 593,345 349,234 378,64|0 -4 -7 3 -2 -1
384|191|543,519 541,137,26,train 929,483,27,snowman 465,336,24,-clock 289,177,29,-hen 637,335 122,77 277,599|0 -3 7 6 -4 1 2
385|190|627,169 963,541,25,rocket 578,369,26,-whale 190,298,26,-hen 159,572,30,snowman 107,146 888,97 802,341|0 -2 1 4 -3 5
386|171|398,417 758,142,25,-snowman 138,585,24,-drummer 576,254,24,hen 690,574,25,-clock 897,333 169,163 933,135|0 -4 -1 3 -6 -2
387|180|817,263 598,257,27,snowman 855,545,28,-whale 280,272,27,-clock 1006,306,25,-train 555,63 287,588 76,396|0 -4 -5 -3 1 -2
388|184|737,333 204,467,24,-snowman 457,331,24,train 835,533,30,-teapot 146,226,28,-drummer 711,109,26,-whale 1031,416 890,256 345,629|0 -5 -4 -1 2 -3 -6
389|173|910,546 488,448,24,-clock 284,491,24,train 973,211,26,whale 743,330,26,-drummer 93,503 396,285 698,629|0 7 -1 2 3 -4
390|160|720,480 847,302,25,-teapot 317,505,26,-drummer 597,266,29,hen 375,158,26,-train 905,634 458,376 1002,560|0 -1 3 -4 -2 -5
391|176|766,161 778,402,29,-hen 546,302,29,-whale 281,224,30,teapot 489,568,26,snowman 1012,551,24,train 71,190 182,374 444,110|0 5 -1 4 3 -2
392|182|142,331 496,260,25,-teapot 806,376,27,-drummer 310,444,25,snowman 970,541,29,clock 713,145,26,whale 273,147 1007,116 749,584|0 5 -2 4 8 -1 3
393|174|668,292 423,360,25,clock 134,268,29,-whale 967,272,28,-hen 523,579,26,-train 652,70 512,137 694,555|0 -3 -2 1 -4
394|183|691,394 908,534,28,-drummer 763,142,30,-hen 244,117,25,-rocket 223,510,26,-clock 522,237,27,train 282,353 406,531 533,547|0 -1 -2 5 -3 -4 -8
395|167|835,252 987,487,26,-drummer 610,375,25,hen 217,449,29,-snowman 436,506,25,-rocket 735,593 874,99 1017,154|0 -6 -3 -4 2 -1
396|169|955,496 269,243,26,hen 604,400,29,-snowman 335,490,24,clock 876,278,25,-rocket 1052,94 807,465 80,204|0 -6 -2 3 1 -4 5
397|144|263,366 976,223,24,clock 852,509,30,rocket 609,500,30,-train 530,223,30,hen 754,248,24,-drummer 235,615 393,504 1011,395|0 4 -5 1 -8 2 -3 7
398|189|679,195 693,451,28,-snowman 967,150,27,whale 1000,503,29,teapot 310,436,28,rocket 506,339,24,-clock 149,556 530,121 110,98|0 -1 2 3 4 -5
399|163|176,579 266,358,29,-hen 516,273,28,-whale 773,192,27,clock 691,539,29,rocket 119,212 917,72 111,83|0 -1 5 -2 3 4
400|221|119,176 996,417,27,snowman 317,322,30,-rocket 579,309,28,-drummer 990,136,27,train 130,540,28,teapot 426,523,27,whale 75,354 799,88 648,472|0 -8 4 1 -3 6 5 -2
401|165|133,188 670,255,30,-whale 883,515,28,hen 384,577,24,teapot 576,491,25,-rocket 158,617 873,155 316,165|0 -1 6 2 -4 3
402|173|168,174 646,588,24,snowman 672,244,26,-whale 434,422,26,-hen 209,520,27,teapot 359,196 592,87 782,69|0 -5 -2 7 1 -3 4
403|203|817,345 567,375,26,clock 616,154,25,-rocket 125,370,24,-teapot 293,183,27,-snowman 909,587,24,-whale 773,95 1033,246 712,621|0 -2 1 -4 -3 8 -5 -7
404|154|591,405 306,341,25,rocket 154,526,27,-hen 413,150,26,-whale 674,215,26,-train 1006,603 586,614 309,627|0 -6 -4 -3 1 -2
405|188|748,253 195,325,30,rocket 569,548,28,-train 937,339,24,-snowman 257,562,29,-hen 258,93 1000,64 133,99|0 -3 -6 -5 -7 1 -4 -2
406|192|1017,591 852,426,27,-whale 600,238,27,-drummer 358,137,29,clock 148,252,27,train 994,118,25,teapot 803,102 71,593 663,504|0 -1 8 4 3 -2 5
407|184|696,202 205,158,27,-rocket 648,593,24,-teapot 936,215,28,-hen 425,515,30,drummer 135,481,24,-snowman 558,311 401,71 457,186|0 -3 7 -1 -5 4 -2
408|212|1017,366 863,122,28,train 285,145,27,hen 840,516,29,snowman 359,380,25,-whale 637,243,28,-rocket 161,566,27,teapot 346,619 457,233 804,314|0 3 -4 6 2 -5 1 -9
409|147|852,100 414,282,28,-train 680,211,28,-whale 637,459,28,hen 190,165,30,snowman 639,636 194,371 1041,121|0 3 -1 4 -2
410|155|110,580 267,460,25,-whale 491,135,25,hen 544,445,25,-drummer 715,577,25,train 73,419 231,132 1006,216|0 2 -3 4 -1
411|189|770,311 470,389,28,teapot 175,488,26,-drummer 991,250,25,-rocket 206,109,25,-snowman 716,567,30,-whale 632,137 423,66 243,328|0 -6 7 -4 -2 1 -5 -3
412|194|630,381 379,305,28,hen 997,452,25,-snowman 151,140,28,-drummer 150,483,24,-train 552,161,26,-whale 298,578 356,73 759,612|0 -5 1 -3 -4 -2
413|195|568,492 321,376,25,-whale 656,304,24,drummer 897,549,28,-snowman 852,212,29,-rocket 438,181,28,-train 781,407 209,537 176,99|0 -1 -7 -3 -4 -5 2
414|199|983,197 320,433,27,-snowman 812,326,29,-clock 827,562,29,teapot 154,128,27,hen 101,346 92,627 1048,374|0 3 -1 6 4 -2
415|190|147,297 371,345,27,-train 775,180,25,hen 579,450,24,-teapot 1003,433,24,snowman 194,488 917,607 409,524|0 -1 2 4 7 -3 5
416|164|615,114 649,321,28,-drummer 921,326,28,rocket 393,174,26,-clock 166,149,28,hen 73,341 1039,617 418,432|0 -1 2 7 4 -3
417|256|522,486 142,513,29,-snowman 255,295,28,clock 996,163,25,-drummer 472,120,29,-whale 946,482,25,-hen 370,588 106,64 630,329|0 -3 -4 2 -7 -1 -6 -5
418|175|203,591 808,234,26,-teapot 521,128,26,snowman 442,339,26,-clock 897,524,24,hen 172,65 977,116 125,386|0 -3 2 6 -1 4
419|160|679,215 905,149,27,-train 782,425,26,rocket 443,366,27,-hen 486,124,24,-teapot 1011,578 965,331 293,142|0 -4 -3 -5 2 -1
420|176|905,506 684,483,28,-drummer 948,252,29,whale 352,266,29,-teapot 181,491,30,snowman 166,311 513,576 124,98|0 -1 6 4 7 -3 2
421|217|404,402 224,273,25,-whale 751,239,27,snowman 271,565,30,-train 453,168,29,-clock 917,421,26,rocket 998,238 1053,620 926,104|0 -1 -3 -7 5 -6 -8 2 -4
422|175|159,240 326,415,28,-hen 711,535,28,clock 967,241,26,teapot 737,295,27,-whale 508,293 358,631 379,88|0 3 -4 2 6 -1
423|150|288,113 404,314,24,-teapot 682,306,30,-rocket 397,535,26,hen 634,527,25,whale 1002,170 145,466 887,243|0 7 -2 4 3 -1
424|169|506,437 817,416,27,train 473,207,30,-snowman 312,545,26,-drummer 999,188,28,-rocket 1053,588 827,594 613,588|0 -3 -6 1 -4 -2
425|169|130,193 508,309,26,-drummer 816,378,27,-teapot 723,145,30,snowman 974,556,30,train 312,117 351,481 334,348|0 -5 3 -2 4 -1 7
426|183|831,431 570,491,30,clock 198,196,24,-train 982,159,27,-rocket 977,578,26,-teapot 385,525 498,215 1033,330|0 -3 -2 -5 1 -4
427|171|635,113 914,563,24,clock 452,486,27,rocket 139,232,30,drummer 696,430,24,-whale 471,262,28,-teapot 145,580 976,78 647,614|0 1 -4 2 3 -5
428|174|844,287 921,570,28,-rocket 427,529,29,-whale 997,154,26,-clock 405,114,25,-train 645,211,30,drummer 447,276 99,93 1012,343|0 -3 5 -4 -2 -1
429|137|801,394 584,387,30,-snowman 195,447,24,drummer 798,178,27,clock 349,270,24,-teapot 520,586 115,253 401,108|0 -1 2 -4 7 3
430|179|100,584 311,496,27,-rocket 569,175,28,teapot 764,506,25,snowman 281,164,27,-whale 940,619 78,81 624,385|0 -1 6 -4 2 3
431|186|937,124 224,391,25,-train 892,484,30,clock 619,399,25,-hen 255,169,28,teapot 125,524 838,299 671,139|0 2 5 -1 4 -3
432|169|555,184 297,385,26,clock 213,166,28,-whale 579,500,29,-train 800,155,27,-teapot 100,334 210,531 1046,427|0 -4 -2 1 -6 -3
433|198|864,169 503,500,28,-whale 125,167,28,hen 292,351,30,-teapot 911,587,27,snowman 746,345,27,-clock 285,566 458,101 156,520|0 -5 4 -1 6 -3 2 -7
434|191|693,482 409,402,29,train 926,456,24,-whale 991,126,24,-drummer 243,578,30,-teapot 909,635 550,231 108,308|0 -2 -3 -6 1 -4 -5
435|142|252,148 506,320,26,-train 669,557,29,snowman 287,357,25,-drummer 245,576,26,rocket 469,109,24,teapot 870,468 1017,475 1051,616|0 5 -1 2 4 -3
436|242|221,117 659,507,25,-whale 522,188,30,clock 926,422,29,teapot 428,470,27,-hen 973,146,24,rocket 749,192 846,592 212,612|0 -4 2 5 3 -1 7 8
437|157|1017,379 582,385,29,-train 381,517,28,drummer 468,122,30,-whale 869,165,28,rocket 293,71 164,79 533,616|0 -1 2 5 -3 4
438|179|348,364 147,580,29,-clock 466,182,30,-whale 607,406,25,drummer 164,149,29,-rocket 853,553,24,-hen 739,97 693,588 173,380|0 -7 -5 3 -2 -4 -1
439|164|213,152 450,236,26,-snowman 676,513,26,-train 852,190,26,whale 444,514,24,rocket 635,296 815,606 1037,573|0 3 6 -2 4 -1
440|206|745,329 431,306,26,whale 166,268,30,-rocket 991,176,30,-teapot 985,564,29,-clock 323,498 342,120 361,634|0 -4 -3 1 -6 -2 -7
441|195|880,165 231,177,26,drummer 460,234,25,-rocket 137,419,30,whale 973,466,30,clock 747,346,28,-teapot 740,83 575,70 690,613|0 -5 4 3 1 -2 6
442|168|914,474 513,577,30,drummer 458,304,30,-whale 730,389,26,-hen 154,512,28,teapot 329,173 516,80 877,237|0 -3 1 4 -2 6
443|154|509,145 706,190,25,-hen 675,467,27,-rocket 374,525,24,snowman 924,558,27,whale 471,319 94,601 861,84|0 -1 7 4 -2 3
444|186|183,233 847,594,25,train 581,437,24,-whale 281,491,25,-hen 640,182,26,rocket 444,163 653,624 80,605|0 5 4 -2 1 7 -3
445|163|304,454 527,501,27,clock 143,138,29,-snowman 700,317,29,-hen 457,298,25,drummer 749,523 336,637 83,412|0 -6 1 -5 -3 4 -2 -7
446|205|853,394 420,344,24,drummer 147,522,24,-clock 123,165,29,-hen 915,171,29,-rocket 1043,485 292,450 227,310|0 -4 1 -3 -2 6 -5
447|204|195,109 769,348,28,-hen 381,477,30,-whale 1014,404,25,drummer 897,115,24,teapot 138,518,28,train 337,241 997,574 606,615|0 -1 4 3 8 -2 5
448|183|654,362 538,558,26,-whale 361,233,30,drummer 105,164,24,-rocket 657,132,26,-hen 873,279,30,-snowman 1011,464 706,534 893,614|0 -4 2 -3 -1 7 -5
449|180|152,123 960,150,26,clock 172,391,28,drummer 728,421,27,-train 944,378,25,snowman 409,351,28,-teapot 312,149 581,533 894,563|0 -6 1 4 -3 7 -5 2
450|185|662,352 553,562,29,-hen 122,519,28,-snowman 394,273,24,whale 822,185,24,-rocket 996,226 935,410 346,72|0 -6 -4 3 -7 -2 -1
451|189|648,410 455,333,27,clock 739,136,30,-drummer 217,112,25,-train 349,586,27,-hen 874,370,24,-rocket 979,538 481,157 797,567|0 1 -7 -3 -4 -5 -2
452|178|527,312 225,134,28,-clock 670,587,24,-whale 298,377,26,rocket 195,580,29,-drummer 446,545,28,hen 1047,208 791,363 708,252|0 -8 -1 3 -4 5 -2
453|151|103,111 538,403,26,-whale 660,163,25,teapot 732,534,26,clock 392,189,27,-hen 336,453 360,616 81,611|0 -4 2 3 -1 5
454|181|1019,547 756,308,27,-whale 466,360,25,-snowman 305,211,29,teapot 221,470,28,rocket 978,189,30,train 994,371 542,559 751,557|0 -2 4 3 -1 5
455|220|661,366 388,221,27,whale 151,582,25,-drummer 930,279,24,-hen 502,583,26,-snowman 800,517,28,-clock 621,116,28,-train 983,95 293,73 498,404|0 -6 -8 1 -2 -4 9 -5 -3
456|232|982,372 586,544,28,-teapot 467,310,29,-rocket 194,272,26,snowman 208,488,26,drummer 972,144,28,whale 952,549 564,152 743,629|0 8 -1 4 3 -7 5 -2
457|172|473,449 737,474,24,drummer 912,195,25,-snowman 970,487,27,-clock 157,430,29,-hen 477,270 73,69 554,634|0 -7 1 -3 -2 5 -4
458|175|105,154 455,541,28,snowman 634,239,28,-train 850,115,27,clock 709,525,28,-hen 427,111 251,278 890,607|0 -2 3 7 -4 1
459|189|498,239 692,373,26,whale 299,309,24,-teapot 503,549,28,-rocket 889,504,25,-hen 74,79 1011,375 701,126|0 -3 -4 1 -7 -5 -2
460|189|350,453 926,564,28,-hen 350,189,28,-drummer 673,203,29,snowman 150,478,27,-train 951,149,29,-teapot 816,370 145,264 671,416|0 -4 -1 -5 3 -2
461|183|163,254 541,484,26,-whale 677,182,29,-hen 1009,118,24,rocket 441,137,29,snowman 687,605 431,622 237,83|0 4 -2 3 5 6 -1
462|177|865,105 935,558,29,whale 671,179,30,-snowman 361,319,24,-drummer 891,330,27,-clock 730,510 298,511 182,138|0 -4 1 6 -3 7 -2
463|189|996,114 301,202,25,hen 700,254,28,-clock 242,521,30,-whale 953,560,29,train 92,628 519,187 78,261|0 4 -3 5 1 -2
464|165|227,153 623,481,27,-clock 229,519,30,whale 740,224,30,snowman 469,310,30,-rocket 884,509,28,train 1051,144 443,503 984,334|0 -4 3 5 -1 7 2
465|183|121,437 863,238,25,-hen 859,502,27,drummer 191,174,29,snowman 621,255,26,-train 492,594 949,84 707,98|0 3 6 -1 2 -4
466|168|957,578 595,422,25,-train 364,473,29,whale 733,185,30,-teapot 994,124,24,hen 305,185,24,drummer 1038,296 105,66 550,165|0 -1 2 5 8 -3 4 6
467|211|541,159 205,431,27,-hen 167,205,24,train 454,449,24,-teapot 821,248,30,-rocket 808,595 1029,206 118,585|0 -4 6 5 7 -1 2 -3
468|210|237,590 365,362,27,-clock 801,286,26,-train 726,546,26,hen 979,411,26,rocket 991,172,25,whale 155,167 391,561 96,497|0 -1 6 5 4 -2 3
469|184|256,474 362,256,26,-drummer 569,492,25,-rocket 132,163,29,whale 778,396,25,snowman 688,621 667,237 317,613|0 -1 3 6 4 -2 5
470|240|934,272 473,120,30,rocket 516,392,28,-clock 265,498,24,-teapot 180,171,27,snowman 844,490,26,-drummer 749,201,26,hen 92,338 992,575 86,572|0 -5 8 9 -3 4 1 -2 6
471|161|685,385 872,446,25,-whale 761,148,25,-rocket 340,323,24,teapot 484,557,26,-snowman 549,280 122,324 73,73|0 -1 -2 -6 3 -4
472|172|813,347 335,526,27,-clock 548,236,29,hen 254,157,26,-rocket 891,126,25,-teapot 157,338 966,543 65,627|0 -4 2 -3 -1 -6
473|196|426,307 556,469,28,-drummer 623,213,29,snowman 881,412,26,-train 988,173,24,-rocket 177,201,30,-teapot 166,482 722,65 483,100|0 2 -3 -4 7 -8 -5 -1
474|200|369,103 755,279,25,-snowman 526,394,24,-train 194,302,28,whale 790,525,27,teapot 960,130,29,rocket 459,617 1024,362 626,71|0 -2 -1 8 5 4 3
475|162|923,474 366,559,30,clock 339,292,26,-drummer 644,486,30,-rocket 163,108,25,snowman 110,530 1014,343 131,382|0 -3 1 -2 4
476|205|553,479 770,374,29,whale 259,391,24,-snowman 968,171,25,-rocket 441,171,25,-teapot 1008,580,24,-clock 167,556 574,309 770,601|0 -4 -2 -8 -5 -3 1 -7
477|196|663,194 935,372,25,-whale 532,587,24,-rocket 136,258,26,-snowman 681,400,27,-teapot 401,319,27,clock 834,117 358,71 1032,529|0 -1 -6 -3 5 -2 -4
478|204|859,497 116,555,25,snowman 579,353,24,-train 348,300,30,-whale 928,251,26,hen 128,113,24,teapot 683,477 93,347 831,85|0 -2 1 -3 5 4
479|175|753,369 1001,585,24,-hen 447,424,29,snowman 242,212,27,-teapot 835,184,27,-whale 493,612 635,518 68,161|0 -4 -3 2 -5 -1
480|228|423,375 971,172,28,-drummer 205,149,24,-clock 899,571,29,-whale 631,253,25,snowman 632,485,26,train 116,594,24,-hen 1006,349 369,606 711,107|0 -6 -8 5 -3 7 -1 -9 4 -2
481|170|1001,560 692,455,29,-hen 505,275,29,-rocket 257,116,28,whale 414,512,24,clock 102,573 682,157 222,607|0 -1 4 3 -2 6
482|219|149,155 850,398,29,-hen 463,395,25,-drummer 699,136,29,clock 135,530,30,rocket 393,188,26,train 953,184 220,345 1049,439|0 5 -2 3 -1 8 4 -7
483|186|470,149 800,387,29,whale 270,325,26,-drummer 759,124,28,-snowman 991,580,26,-hen 270,522 282,81 1025,383|0 -2 -4 1 -3 -6
484|173|910,530 644,374,26,-clock 510,547,25,snowman 971,192,27,hen 408,311,28,-rocket 300,112,27,drummer 833,345 232,288 486,151|0 -1 2 -4 5 3
485|166|499,494 321,365,27,-clock 770,339,28,rocket 550,273,27,teapot 702,563,25,-drummer 489,99 889,117 316,601|0 -4 2 -6 -5 3 -1 -7
486|194|456,350 379,113,25,-snowman 979,566,29,-whale 967,181,29,-hen 742,363,27,teapot 138,101 429,582 664,632|0 -1 -6 4 -2 -3
487|174|742,391 232,149,26,-clock 813,148,29,-teapot 940,576,26,-whale 532,311,29,snowman 1020,312 276,635 583,561|0 -2 -1 4 -7 -3
488|195|335,521 422,250,29,-rocket 861,280,26,-clock 753,495,30,teapot 114,186,27,hen 1022,551 1057,103 637,315|0 -1 4 6 -2 3
489|182|451,279 659,295,30,train 964,540,30,-whale 213,388,30,-snowman 881,213,24,-clock 573,83 233,148 91,126|0 -5 -3 -2 -4 1
490|192|912,522 419,293,26,-clock 634,323,26,-teapot 435,567,25,rocket 174,128,29,whale 811,129,30,drummer 973,230 995,391 1018,65|0 -2 3 -1 4 5
491|203|512,193 332,432,25,-clock 800,283,25,train 894,550,28,-hen 128,123,24,-whale 455,564 978,197 310,217|0 -3 2 -6 -4 -1
492|163|564,454 932,334,26,-train 354,543,25,-rocket 462,166,29,clock 798,118,29,-snowman 223,124,28,-drummer 76,590 1052,538 704,513|0 -8 -1 -4 3 -5 -2
493|206|346,367 938,435,29,-train 165,227,29,-snowman 681,553,25,-rocket 637,325,25,drummer 463,576,29,-teapot 222,544 1039,159 843,186|0 4 -3 -1 -8 -2 -5
494|179|157,438 442,400,27,-hen 836,253,29,-whale 908,549,30,teapot 635,127,30,snowman 698,390 135,229 964,88|0 -1 4 7 -2 3
495|201|401,473 758,318,25,rocket 257,224,30,-teapot 575,136,30,-clock 992,190,27,-whale 218,636 1050,509 129,458|0 -5 -6 -4 1 -3 -2
496|179|580,401 198,429,25,-whale 744,191,29,-clock 169,131,28,-train 885,579,24,-teapot 402,220,28,hen 158,589 398,574 597,614|0 -8 -4 -2 5 -3 -1
497|187|859,366 507,473,24,teapot 292,557,25,-whale 884,142,30,-rocket 656,270,30,hen 444,157,29,-clock 97,85 792,537 1029,475|0 -3 4 -5 -2 1 -7 -8
498|253|924,111 399,138,27,rocket 690,341,29,clock 682,559,24,-snowman 343,449,28,-whale 163,224,28,train 647,128 971,623 84,615|0 7 8 -4 5 1 -3 2
499|187|377,361 643,258,25,whale 895,191,24,-hen 661,540,24,-drummer 153,547,24,-train 134,366 1031,551 185,145|0 -3 1 -2 -7 5 -4
500|168|857,196 396,429,25,-hen 807,516,27,teapot 157,459,25,drummer 633,352,26,-train 120,290 558,555 207,138|0 2 6 -1 3 -5 7 -4
501|201|119,298 468,286,30,-whale 980,158,29,snowman 946,563,30,clock 697,367,26,-hen 761,95 231,140 766,521|0 -1 5 2 -4 3
502|193|116,207 321,577,29,clock 573,477,27,-whale 298,357,24,-snowman 810,342,30,-teapot 932,552,30,drummer 1014,227 864,151 743,608|0 -4 6 5 -2 1 -3
503|177|124,454 756,347,30,-teapot 935,499,28,rocket 430,295,27,-snowman 1005,286,26,hen 505,85 652,506 276,79|0 -3 5 -1 4 2
504|181|947,530 227,131,30,teapot 569,182,27,snowman 691,434,28,-hen 123,579,30,rocket 453,489,28,-train 832,630 304,349 450,310|0 6 -5 4 1 2 -3
505|190|772,228 282,412,25,-hen 651,568,25,rocket 472,270,27,-train 135,230,27,clock 388,564 912,372 111,591|0 -3 2 -1 7 4
506|180|136,458 789,146,24,clock 497,417,25,-whale 972,406,26,rocket 752,364,28,-teapot 944,615 708,608 587,562|0 1 -4 3 6 -2
507|247|608,215 588,450,29,snowman 867,337,27,-rocket 395,286,26,drummer 950,119,27,-whale 164,550,29,-train 220,150,26,-clock 136,337 899,536 375,611|0 -4 -6 3 -5 -9 1 -8 -2
508|171|335,425 619,362,28,snowman 172,183,25,-whale 830,541,29,-hen 183,581,24,-clock 148,356 461,217 588,119|0 -3 1 -7 -2 -4
509|181|704,147 468,133,26,teapot 683,585,25,snowman 486,404,25,-whale 212,352,29,train 696,359,26,-hen 1046,360 933,451 338,602|0 7 2 -3 4 1 -5
510|164|571,344 814,395,25,rocket 316,306,29,-teapot 909,142,27,-drummer 397,557,29,-snowman 250,90 819,567 681,519|0 -6 1 -3 -2 -4
511|176|975,332 729,361,28,-hen 452,504,30,-snowman 827,128,24,drummer 185,573,28,whale 811,534 279,132 149,89|0 -1 5 -2 4 3
512|205|1010,183 375,423,28,-whale 518,237,24,-hen 199,155,29,teapot 654,511,24,snowman 946,343 689,296 200,596|0 -2 4 -1 7 3
513|231|511,234 993,205,29,-clock 364,422,29,snowman 954,466,30,-whale 172,553,28,-hen 672,474,25,-rocket 68,235 108,360 219,71|0 -3 -1 -8 7 -4 2 -5
514|157|973,426 217,220,30,rocket 532,481,25,clock 846,257,30,-snowman 576,197,27,-drummer 712,82 126,417 453,326|0 2 -7 1 -4 5 -3
515|196|290,450 372,209,25,-train 653,329,28,rocket 160,169,26,-snowman 979,328,25,-clock 553,66 310,628 445,415|0 -3 -6 -4 2 -1
516|226|276,384 188,179,30,-hen 580,188,30,-clock 781,483,29,train 921,172,30,-teapot 109,430 964,607 181,604|0 -5 -6 -4 3 -2 -1
517|188|101,186 988,169,26,train 332,304,25,-whale 527,465,27,-rocket 278,545,26,snowman 770,564,28,hen 570,128 1047,383 166,352|0 -2 6 1 5 -3 4
518|217|725,366 356,476,24,drummer 990,579,24,-clock 980,238,25,-rocket 762,135,27,-whale 181,348,29,-train 165,172 321,75 114,565|0 -3 -4 1 -5 -8 -2
519|171|101,204 724,483,25,-train 526,574,28,clock 477,348,29,-whale 956,227,29,teapot 256,406 960,497 863,603|0 -3 4 6 -1 2 5
520|192|767,214 763,497,26,-rocket 295,333,29,train 132,174,28,-clock 259,582,26,-drummer 516,488,29,snowman 933,345 85,410 930,124|0 -8 -3 2 -4 5 -1
521|159|427,571 506,279,28,-clock 745,203,27,-hen 1006,430,27,drummer 979,146,30,snowman 97,567 73,203 430,86|0 -1 7 -2 4 3
522|183|948,440 948,183,25,whale 425,181,29,-clock 745,272,25,-snowman 127,221,29,train 224,520,30,rocket 257,96 812,538 525,352|0 -3 8 5 4 6 -2 1
523|201|314,262 744,382,27,drummer 943,573,24,-teapot 172,477,28,-snowman 783,154,25,hen 513,168,28,-train 954,76 95,150 976,387|0 -7 -3 1 -2 -8 -6 4 -5
524|171|927,204 518,180,29,hen 943,458,24,-clock 205,530,25,drummer 416,411,30,-snowman 132,316 1031,598 401,634|0 -2 6 -7 3 -4 1
525|145|667,148 661,391,30,clock 254,463,29,-hen 355,241,26,-whale 142,216,24,train 546,549 512,130 112,588|0 1 -2 7 4 -3
526|205|654,372 139,108,25,-clock 847,109,26,-hen 935,364,29,-drummer 350,209,28,train 947,588 137,522 274,559|0 -2 4 -1 -7 -3
527|175|564,582 288,259,30,rocket 876,412,29,-train 542,330,26,-teapot 886,118,26,drummer 386,558 487,138 1036,497|0 -3 1 -6 4 7 -2
528|200|169,534 266,238,25,-drummer 530,342,26,-snowman 745,244,26,-whale 993,206,29,clock 954,499,27,rocket 476,139 121,125 777,624|0 7 -1 6 -3 4 5 -2
529|262|679,182 479,421,29,drummer 162,120,30,-hen 194,554,28,-snowman 476,174,24,clock 1018,564 80,317 1032,133|0 -7 -2 4 1 -3 -5
530|194|907,182 121,485,30,rocket 520,450,25,-teapot 691,232,29,-whale 215,245,27,-clock 609,632 113,66 419,636|0 -3 -2 5 -7 1 -4 6
531|205|560,227 254,143,28,-teapot 1000,158,29,-train 357,378,28,-drummer 752,313,29,hen 79,174 181,358 929,575|0 -3 4 -7 -2 -1
532|172|215,190 825,113,25,rocket 710,576,27,teapot 697,305,28,-train 245,419,26,-hen 605,145 421,508 126,617|0 1 -3 2 7 -4
533|183|251,444 442,298,24,clock 851,222,29,-drummer 120,199,25,-rocket 652,539,26,-whale 599,135,25,-snowman 80,413 217,622 337,568|0 -4 -2 -5 1 -3 -7
534|200|806,305 485,395,30,clock 139,150,29,-snowman 173,436,28,-whale 951,152,30,-rocket 965,472,24,-train 295,632 726,584 371,108|0 -4 8 -2 -3 1 -7 -5
535|202|429,398 321,150,26,-hen 930,452,28,clock 130,444,28,-snowman 1000,117,25,-drummer 633,604 963,628 894,269|0 -1 -3 5 -6 2 -4
536|168|374,109 780,511,29,snowman 241,583,28,whale 481,498,27,-train 560,254,29,-drummer 997,298,26,teapot 103,142 149,315 282,286|0 -4 5 1 -3 2 -8
537|222|622,233 831,382,24,clock 170,193,26,-drummer 294,581,28,-teapot 980,203,30,-snowman 946,565,29,-hen 376,95 345,273 646,472|0 -8 1 -5 -4 6 -2 -3
538|183|550,234 373,375,28,rocket 753,493,25,-snowman 178,492,28,-drummer 197,123,25,-teapot 830,96 1034,635 784,258|0 -7 -4 -3 1 -2
539|201|163,197 614,304,26,-drummer 867,151,30,teapot 198,548,26,rocket 429,451,26,-hen 424,120,28,whale 599,126 647,492 1031,250|0 5 -1 2 7 3 -4
540|197|920,124 441,384,26,-whale 645,214,30,-hen 657,448,26,-snowman 299,149,29,drummer 886,411,29,rocket 117,440,28,train 854,618 564,637 161,614|0 5 -3 8 -1 6 4 -2
541|198|990,173 933,548,29,teapot 463,586,24,drummer 730,318,28,-whale 327,393,27,-rocket 333,112,25,hen 186,241 67,471 835,74|0 1 2 -4 7 -6 5 -3
542|157|816,217 464,506,27,-clock 436,280,29,-teapot 696,579,28,snowman 233,540,25,drummer 491,75 1014,621 294,118|0 3 -1 4 7 -2
543|179|548,452 459,152,30,-clock 723,284,29,snowman 921,545,30,-teapot 229,497,24,-whale 933,192,24,-hen 1044,380 410,637 677,98|0 -3 -5 2 -1 -4 -7
544|175|869,227 408,292,26,-snowman 113,166,25,teapot 693,335,24,-hen 312,513,28,drummer 528,569,26,whale 293,169 153,432 635,112|0 -3 5 4 -1 2 8
545|185|502,159 159,110,25,-whale 686,334,28,-clock 205,470,24,-rocket 842,159,24,snowman 398,359 741,560 1040,100|0 -2 4 -7 -1 -3
546|191|658,468 455,223,24,hen 784,183,24,-train 217,318,28,-snowman 840,579,28,-drummer 452,483,28,-whale 123,95 618,129 850,385|0 -4 8 -2 -7 -6 -3 1 -5
547|193|624,391 404,419,27,snowman 954,408,30,-clock 927,165,28,-hen 182,314,28,-drummer 196,553,30,-whale 565,612 406,108 784,521|0 -2 -3 -4 -5 1 -6
548|184|826,265 505,513,29,-teapot 496,248,25,train 292,126,29,-whale 1001,141,25,-clock 939,520,28,-hen 704,146 659,335 107,357|0 -6 -3 2 -1 -5 -4
549|169|191,500 782,257,25,-teapot 393,346,28,-hen 838,537,26,whale 158,300,25,train 1057,258 638,148 831,76|0 4 7 -1 3 -2
550|226|133,167 731,200,25,drummer 739,480,26,-clock 975,238,26,whale 418,427,26,-hen 199,513,27,snowman 967,529,26,teapot 518,78 231,322 525,229|0 9 -4 -2 1 3 6 5
551|168|534,318 661,557,29,-whale 858,438,28,-snowman 323,394,25,train 453,127,27,-teapot 341,624 685,359 66,565|0 -4 -7 3 -1 -2 -6
552|217|969,185 720,427,29,-drummer 444,131,30,clock 405,456,26,-hen 118,553,27,train 1026,341 232,93 1022,632|0 5 7 4 -3 2 -1
553|150|157,148 438,282,30,-teapot 341,494,25,-clock 655,499,29,whale 662,210,28,drummer 103,292 198,576 191,420|0 -1 4 3 -2 6 -5
554|184|172,505 441,396,26,-train 368,129,29,drummer 677,375,27,-clock 867,238,26,hen 883,534,24,rocket 738,614 550,553 429,598|0 2 -3 4 5 -6 7 -1
555|164|532,416 729,153,28,-snowman 885,356,28,-rocket 493,212,28,whale 190,160,26,-drummer 555,613 1013,524 257,624|0 -2 -1 3 -4 -5
556|180|315,292 696,432,27,-train 891,174,30,-rocket 442,127,25,-snowman 206,552,30,-teapot 477,452,25,clock 614,602 726,101 104,116|0 -8 -4 5 -1 -2 -7 -3
557|211|495,522 155,194,30,-drummer 578,310,29,train 149,587,26,-clock 933,175,29,-hen 741,545,26,-teapot 304,469 470,118 361,595|0 2 -4 -7 -1 -3 -5
558|205|813,297 323,372,30,snowman 969,529,30,-train 984,147,26,-whale 140,130,26,-hen 514,599 148,562 462,131|0 -7 -4 -6 1 -2 -3
559|219|195,100 429,285,28,-snowman 839,230,30,-teapot 652,591,26,clock 156,383,26,rocket 420,536,29,-train 1031,174 986,341 96,620|0 -2 6 3 -5 8 4 -1
560|180|345,427 1004,423,24,-train 627,346,30,snowman 219,150,28,-rocket 496,149,26,-drummer 173,507 456,634 68,590|0 -6 -1 2 -4 -3 -5
561|187|489,296 359,117,28,-clock 588,118,25,-rocket 897,581,27,-hen 926,259,28,-teapot 657,444,29,train 353,489,26,-snowman 1018,415 67,179 775,163|0 -1 -6 5 -3 7 -4 9 -2
562|157|899,273 718,442,30,whale 366,500,25,-rocket 979,555,27,-clock 659,193,29,-train 796,63 1052,177 1044,350|0 -4 -2 1 -3 -7 -6
563|167|464,498 791,359,26,clock 869,130,24,-rocket 467,132,27,-whale 265,562,25,-hen 116,78 850,568 99,508|0 -4 -6 1 -2 -3
564|194|966,573 848,132,30,train 496,346,30,-rocket 364,552,27,drummer 748,407,25,-snowman 190,165,29,teapot 513,112 623,540 149,480|0 -4 3 5 -2 1
565|188|986,538 217,534,29,teapot 512,267,28,-hen 728,410,29,-whale 136,123,28,snowman 791,114 519,629 467,450|0 -3 7 1 4 -2 5
566|184|616,343 450,195,27,-drummer 930,139,29,-snowman 370,415,29,hen 991,541,27,-train 809,489 778,252 151,525|0 -1 -7 3 -4 -2 -6
567|212|764,352 268,586,26,-train 998,551,26,-clock 375,245,26,rocket 118,127,28,-hen 888,155 571,529 501,373|0 -5 -4 3 -1 -2
568|203|1010,121 411,254,26,-snowman 213,500,28,hen 694,250,28,-whale 889,477,29,teapot 217,125,28,drummer 861,101 687,483 603,82|0 4 -7 2 5 -1 8 -3
569|191|825,186 132,269,25,-hen 722,481,24,-train 375,440,24,-teapot 613,279,28,clock 972,87 979,360 916,552|0 -5 -1 -3 4 -2 -7
570|164|499,471 475,118,25,-whale 181,370,29,train 118,586,26,-snowman 698,541,25,-rocket 956,290 846,126 141,93|0 -1 -7 2 -3 -4
571|209|273,117 776,542,27,clock 262,474,28,train 961,139,26,rocket 738,253,26,-snowman 475,177,29,-whale 992,460,26,hen 748,69 491,481 156,291|0 -5 3 6 -4 1 2
572|211|955,334 247,124,26,-teapot 526,364,25,snowman 978,554,29,-rocket 159,428,25,-hen 1013,139,25,-whale 684,558,30,-train 715,199 414,185 324,430|0 -1 -4 9 2 -6 -3 -5
573|199|112,517 361,398,27,-drummer 607,209,29,-rocket 659,545,28,hen 853,182,28,teapot 992,554,26,snowman 806,442 318,85 1050,315|0 7 -2 4 5 -6 3 -1
574|194|278,489 616,233,30,-clock 956,166,30,hen 151,132,29,drummer 995,551,28,whale 844,370,24,-train 427,63 428,470 776,101|0 3 -1 2 4 -5 -7
575|219|560,347 320,318,25,rocket 715,127,29,-whale 854,392,26,snowman 980,203,27,-hen 66,380 799,575 69,221|0 -2 1 -7 -5 -6 3 -4
576|194|439,305 742,373,26,clock 593,578,28,-snowman 975,312,27,-rocket 905,556,30,-train 198,511,30,-whale 331,100 456,455 671,218|0 -5 7 -2 -4 -3 1 -6
577|174|613,453 794,535,26,-clock 312,549,28,-hen 795,282,30,snowman 298,119,26,-teapot 1005,461,25,-whale 565,613 536,225 971,198|0 -1 -5 -8 3 -7 -4 -2
578|203|624,244 232,215,25,-clock 150,581,28,-hen 522,487,25,snowman 758,536,30,-rocket 397,168 731,63 977,592|0 -5 -1 3 -2 -4 -6
579|182|790,437 143,523,28,-train 460,479,29,rocket 842,137,28,-drummer 987,531,30,-hen 258,371 474,79 608,595|0 -4 -3 2 -1 -7
580|191|189,105 868,421,30,-whale 298,362,29,-train 927,139,28,hen 148,546,28,drummer 692,275 855,615 604,632|0 3 -1 6 -7 4 -2
581|192|106,109 545,375,27,-hen 979,412,30,snowman 687,145,25,teapot 371,579,25,rocket 282,290,30,-whale 902,235 580,612 491,74|0 -5 3 -6 2 -1 4
582|162|563,293 569,529,29,-hen 996,554,29,-whale 869,328,26,teapot 352,275,28,-snowman 752,453 260,112 839,131|0 -1 -2 3 -7 -4
583|191|328,411 620,267,27,drummer 813,133,27,-whale 792,509,25,-snowman 465,576,26,-hen 128,161,30,-clock 266,569 847,336 449,290|0 -4 -3 7 -2 1 -5 -6
584|174|770,305 505,199,28,whale 768,545,29,-hen 939,131,28,-snowman 166,374,28,-clock 257,116,24,-rocket 318,608 112,196 1028,412|0 -3 1 -5 -4 -2
585|201|863,116 570,510,30,-snowman 273,431,28,teapot 140,145,29,train 460,170,28,-clock 795,566,24,rocket 670,289 95,348 130,534|0 -4 5 -1 2 3
586|174|687,457 696,179,25,-snowman 440,231,27,rocket 928,563,26,-drummer 165,255,29,-hen 944,75 285,74 141,75|0 -1 2 -6 -4 -3
587|214|1015,507 774,358,30,teapot 498,448,27,-hen 512,197,26,drummer 202,202,28,snowman 277,508,28,-clock 65,605 671,573 840,563|0 8 7 6 -5 4 3 -2 1
588|202|769,542 164,376,30,rocket 430,278,28,-teapot 896,291,25,-hen 483,525,30,whale 525,130 144,137 1054,221|0 -2 4 1 5 7 -3
589|180|965,170 487,322,28,-train 287,199,26,clock 907,441,29,-hen 305,459,28,rocket 144,587 551,87 1056,619|0 -3 7 4 2 -1
590|170|528,395 451,576,26,-drummer 914,413,26,-teapot 483,192,28,hen 234,128,30,-whale 713,75 819,201 929,106|0 -2 -6 -5 3 -4 -1
591|183|309,187 526,339,26,drummer 728,174,30,-train 762,577,27,-rocket 294,414,27,-clock 113,180,26,-snowman 850,398 498,156 922,89|0 -4 1 -3 6 -2 -5
592|184|840,246 469,449,29,drummer 905,450,25,-rocket 712,583,25,-whale 159,497,30,-teapot 1006,147,24,-clock 497,80 1023,632 623,306|0 -5 -4 1 -3 -2
593|182|915,559 544,122,25,teapot 814,318,27,-hen 431,423,28,-whale 132,589,24,train 355,627 939,96 714,133|0 5 4 -3 1 6 -2
594|202|768,416 230,252,30,teapot 984,205,26,-hen 159,478,26,-clock 598,540,30,-rocket 979,499,27,-drummer 72,117 339,432 794,141|0 -5 -2 8 -6 1 -3 -4
595|174|935,499 904,159,26,drummer 251,145,29,whale 480,304,29,-rocket 557,544,25,clock 796,361,24,-snowman 1057,303 349,548 113,267|0 4 -3 2 1 -5
596|177|178,488 486,470,26,-snowman 912,547,30,hen 753,374,27,-clock 910,190,27,whale 313,398 703,633 1038,332|0 4 -3 2 6 -1
597|187|773,471 493,326,28,snowman 598,576,24,-rocket 897,108,25,-clock 1008,580,25,-whale 187,150,27,-train 989,368 208,434 809,304|0 -4 6 -3 -5 1 -2
598|181|782,383 325,558,27,-snowman 486,277,29,drummer 774,145,29,-teapot 998,507,30,-clock 262,195,24,-rocket 400,77 812,607 946,66|0 -3 2 -5 -1 7 -4
599|213|504,179 855,541,29,-snowman 438,513,30,-train 995,133,28,-teapot 310,210,25,rocket 911,361 113,143 647,424|0 -1 -3 -6 4 -2
600|193|600,432 782,274,24,snowman 395,416,27,-hen 388,162,29,-whale 958,519,30,-rocket 983,69 596,125 413,599|0 -2 -4 -5 1 -3
601|218|168,112 849,217,24,-clock 222,458,30,hen 565,439,24,-whale 540,182,29,snowman 904,524,27,train 692,595 1037,100 571,637|0 -3 4 -1 7 5 -6 2
602|183|288,470 424,328,24,drummer 886,241,30,-whale 880,531,29,-hen 219,198,24,-teapot 589,292 77,374 90,597|0 -7 -3 -2 5 1 -4
603|194|119,303 790,363,30,-snowman 931,593,25,whale 513,337,27,-drummer 389,524,26,train 715,540 962,74 260,365|0 6 2 -1 -3 4
604|190|243,117 908,473,26,hen 699,380,24,-train 848,120,30,-rocket 461,250,24,-clock 474,550,30,teapot 134,612 660,94 1037,93|0 -4 7 -3 8 1 -2 5
605|212|479,416 295,251,24,-hen 951,573,27,-clock 135,467,30,-train 682,219,24,rocket 478,119,26,-snowman 89,277 341,565 986,110|0 -1 -3 7 -2 -8 4 -5
606|194|836,377 604,425,29,-snowman 370,338,28,train 140,380,25,-hen 122,137,28,-teapot 1022,68 344,77 937,554|0 -7 -5 6 -4 -3 2 -1
607|159|434,592 213,363,29,snowman 583,211,30,-rocket 860,409,29,drummer 607,465,24,-whale 348,131,30,clock 1026,268 925,147 98,210|0 1 5 -2 7 3 -4
608|206|919,509 406,416,27,-hen 200,287,27,snowman 682,366,26,-train 895,167,30,drummer 104,516,24,whale 664,563 675,102 292,635|0 -3 6 5 2 -1 7 4
609|197|168,401 451,338,24,-teapot 920,525,28,rocket 1011,183,24,train 802,228,28,-drummer 294,133,28,clock 620,200 73,213 1016,347|0 -1 5 -6 -4 3 8 2
610|219|203,586 704,244,24,-rocket 968,452,30,whale 164,124,28,snowman 449,569,30,drummer 941,176,29,train 455,275,24,-clock 344,91 235,417 642,400|0 -8 3 7 -1 5 2 -6 4
611|170|594,460 376,176,27,-rocket 823,419,24,teapot 975,571,24,-train 721,152,26,-drummer 332,566,25,-clock 562,632 1001,242 169,146|0 -3 2 -4 -1 -5 -6
612|150|807,429 635,272,24,train 533,451,24,-hen 1003,523,25,-whale 852,157,27,-rocket 548,114 422,307 995,253|0 -4 -5 1 -2 -3
613|222|627,300 848,433,30,-drummer 395,222,25,teapot 125,415,30,-hen 914,161,28,-train 109,142,25,-whale 864,619 328,435 727,609|0 -4 -5 -3 2 -8 -1
614|174|622,104 651,372,25,-whale 889,278,29,snowman 185,182,29,drummer 420,154,28,-hen 376,533,26,rocket 454,363 886,506 1037,544|0 -1 2 5 3 -4
615|187|163,572 659,414,30,-hen 988,361,30,clock 363,536,27,-snowman 499,135,25,teapot 771,606 283,280 970,609|0 -3 4 -1 2 5
616|177|979,223 171,187,30,teapot 768,262,27,-clock 203,515,28,hen 360,328,25,-rocket 487,164 453,586 71,361|0 3 1 -4 5 -2
617|201|428,113 779,326,25,-hen 926,135,29,teapot 174,353,28,whale 977,570,26,train 560,299,25,-clock 577,68 998,371 726,67|0 -5 2 -1 4 3
618|206|513,171 355,318,30,-whale 126,586,26,clock 962,276,30,teapot 873,547,28,hen 587,447,29,-rocket 482,599 80,230 781,397|0 -8 3 4 -5 2 7 -1
619|175|894,419 911,164,25,-whale 367,501,29,-hen 615,239,30,-clock 682,476,24,drummer 841,608 1050,395 991,609|0 -3 -2 4 -5 -6 -1
620|170|966,513 238,499,29,-drummer 575,505,26,-snowman 405,310,29,rocket 905,171,27,whale 918,341 85,598 455,629|0 -2 7 6 -1 3 4
621|149|424,115 873,200,27,teapot 627,205,30,-train 205,523,25,hen 385,409,26,-clock 1035,141 1029,547 653,407|0 -2 1 7 -4 3
622|199|103,170 139,545,30,snowman 842,208,24,whale 756,519,29,-train 445,425,27,-drummer 997,574,29,clock 922,361 1057,397 371,631|0 -4 2 5 -3 8 1
623|175|827,115 818,373,29,-whale 542,197,27,-teapot 175,343,30,drummer 982,572,25,clock 252,105 72,143 237,596|0 -1 4 3 5 -2
624|181|314,344 205,582,25,-clock 530,438,26,rocket 967,436,26,-whale 771,566,25,-hen 663,168,28,-teapot 334,176 478,76 213,193|0 -8 -1 2 -4 -3 -5
625|167|673,120 871,356,29,clock 542,298,26,-rocket 677,487,28,-whale 135,143,24,drummer 1007,550 562,626 82,471|0 1 -3 6 4 -2
626|155|319,152 540,231,29,-clock 1007,524,25,drummer 530,499,25,whale 785,388,28,-rocket 281,623 66,273 779,199|0 -1 7 2 -4 3
627|205|756,100 767,336,30,-teapot 230,415,24,-clock 531,468,29,-drummer 164,203,28,rocket 537,154,30,-train 995,506,24,whale 327,600 110,561 779,608|0 -1 6 -3 7 8 -2 4 -5
628|177|105,360 434,372,29,-whale 527,113,26,teapot 783,577,27,clock 761,270,26,-hen 454,629 1009,611 886,87|0 -1 2 7 -4 3
629|179|706,388 327,363,27,hen 870,123,30,-drummer 112,213,27,-clock 505,531,25,-rocket 936,354,30,-train 444,104 117,418 611,240|0 -3 1 -4 -5 -2
630|190|162,303 714,282,27,-teapot 384,295,30,-drummer 950,185,30,train 397,552,27,snowman 152,107,25,clock 198,606 1022,498 822,508|0 5 -1 3 4 -2
631|230|336,506 126,270,28,-rocket 631,116,26,-whale 719,420,30,snowman 957,425,30,-train 283,118,25,-clock 936,131,28,-drummer 133,577 579,302 597,581|0 -7 -9 3 -4 -6 -2 8 -5 -1
632|181|914,222 438,423,28,-clock 165,561,27,train 686,311,29,-drummer 170,141,24,snowman 834,597 198,368 72,381|0 5 -1 2 -7 4 -3
633|179|1011,552 576,333,29,-clock 202,176,25,drummer 983,154,25,teapot 949,359,24,-snowman 587,615 401,67 129,619|0 5 2 -1 3 -4
634|186|940,422 587,157,29,whale 336,166,26,hen 416,397,26,-teapot 214,521,30,drummer 672,471,30,-snowman 180,96 521,582 990,607|0 -5 7 4 2 -3 1
635|179|459,423 288,576,27,-drummer 404,207,24,-rocket 951,150,26,-train 848,402,26,whale 982,564 603,466 125,116|0 -1 -5 4 -3 -2
636|249|775,366 633,529,25,-rocket 317,350,28,hen 551,145,24,-teapot 1004,128,27,-train 958,555,25,-snowman 134,267 357,591 75,479|0 -5 -4 2 -3 -6 -8 -1
637|192|1009,239 254,295,27,-hen 686,294,26,-whale 983,467,28,train 202,518,28,snowman 539,167 84,64 436,264|0 3 4 -1 6 5 -2
638|179|464,292 626,507,28,-rocket 154,332,25,-train 997,114,25,-drummer 782,303,25,teapot 139,632 143,86 577,149|0 -1 -3 4 -7 -2
639|186|185,151 946,103,24,whale 288,469,27,train 566,238,29,-snowman 799,364,29,-teapot 970,537,25,drummer 384,213 753,118 422,70|0 6 -3 1 5 -4 2
640|152|591,395 826,357,30,hen 596,180,28,-clock 388,386,27,-whale 1007,118,24,-drummer 725,540 322,74 1003,507|0 -3 -5 1 -4 -2
641|195|268,465 558,217,30,-teapot 961,534,28,clock 937,264,29,-drummer 224,199,27,whale 770,119 602,609 1053,104|0 4 5 7 -3 2 -1
642|176|741,513 338,350,27,-hen 538,420,24,-snowman 678,137,27,whale 173,121,29,clock 165,521,25,rocket 487,71 906,532 84,314|0 -2 5 -1 4 -6 3
643|214|245,202 961,127,28,drummer 866,375,27,-train 279,553,29,clock 646,297,30,-rocket 487,128,24,hen 83,411 917,618 482,453|0 -4 5 1 -2 7 3
644|187|156,221 442,479,27,-rocket 930,385,24,snowman 742,271,25,-whale 925,124,26,hen 645,137 645,547 299,582|0 -5 4 2 -3 6 -1 7
645|186|108,165 505,529,30,-teapot 254,575,29,whale 925,215,27,train 707,397,28,-snowman 869,556,24,hen 263,285 361,119 705,141|0 -4 3 5 -1 2
646|144|716,538 239,429,27,drummer 480,268,27,-snowman 278,201,24,clock 699,333,26,-teapot 804,128 156,580 512,444|0 1 3 -2 5 -4
647|196|556,529 913,192,30,train 190,540,27,teapot 265,314,29,-hen 507,243,28,-clock 723,352,29,snowman 230,71 79,117 385,582|0 8 2 -3 6 1 5 -4
648|171|484,109 681,317,25,whale 280,147,30,-rocket 150,588,27,clock 421,395,24,-train 744,126 637,506 86,140|0 -4 1 3 7 -2
649|213|448,341 835,478,25,hen 719,224,28,train 352,563,28,-teapot 475,124,25,-clock 934,148,26,-snowman 174,259,28,-whale 1027,602 562,570 304,142|0 -3 -8 1 -7 -5 2 -4 9 -6
650|157|135,565 487,575,26,clock 370,374,30,-snowman 636,351,30,-teapot 827,166,29,drummer 741,597 900,613 367,137|0 -2 7 4 -3 1
651|188|622,248 594,537,26,-teapot 404,414,29,-hen 907,145,30,-drummer 161,195,30,-train 420,190,26,whale 229,451 777,286 415,633|0 -3 -4 5 -2 -1
652|134|452,590 515,365,30,-whale 820,352,27,-rocket 772,578,28,train 567,131,30,drummer 1040,517 904,176 1050,270|0 -1 4 6 -2 3
653|190|141,130 550,206,26,whale 840,524,27,clock 937,287,30,hen 362,395,26,-teapot 618,425,28,-train 823,75 314,563 531,597|0 -4 1 3 2 -5 7
654|175|685,354 402,325,28,hen 499,574,24,-teapot 156,118,25,-clock 583,170,30,-rocket 999,389,28,-drummer 753,604 375,110 810,143|0 -4 -3 1 -2 -5
655|169|1004,332 276,178,28,clock 493,317,29,-snowman 797,365,28,-whale 408,582,27,hen 610,83 961,84 77,633|0 -3 4 -2 1
656|211|495,238 174,273,27,snowman 680,428,24,train 917,470,30,-rocket 708,197,28,-teapot 125,584,24,-drummer 68,74 936,241 366,81|0 -8 -6 1 -5 -3 2 -4
657|194|889,590 563,467,30,-snowman 247,123,27,teapot 775,309,24,-drummer 918,141,29,clock 72,256 133,374 125,618|0 -1 7 -6 2 4 -3
658|178|475,404 383,581,27,-train 970,172,28,-teapot 158,307,26,-clock 433,122,28,-drummer 636,272,25,whale 148,596 931,357 75,456|0 -7 -2 5 -4 -3 -1
659|185|147,580 628,221,28,-whale 949,147,26,snowman 133,110,24,train 149,331,29,-teapot 595,537 816,583 680,624|0 -4 3 2 -1 5
660|184|852,465 518,291,24,hen 136,252,24,-rocket 839,150,25,-train 375,123,25,-clock 397,532 1018,507 671,209|0 -3 7 1 -4 -2 -5 -6
661|195|818,348 121,518,28,-clock 525,236,30,hen 179,287,30,drummer 735,140,28,-rocket 976,390 81,72 768,519|0 -4 2 -6 3 -1 -5
662|178|326,249 594,392,25,-hen 336,465,24,-whale 142,575,29,clock 874,543,26,train 626,628 970,171 120,215|0 -1 6 4 -2 3
663|197|138,576 772,336,25,-snowman 385,271,28,-train 934,134,29,drummer 112,124,27,whale 144,351,29,-hen 1053,478 784,521 703,137|0 -5 4 -2 8 3 -1 7
664|222|630,523 973,541,25,-clock 554,315,24,-rocket 336,501,29,train 717,121,28,-drummer 936,293,28,-snowman 736,342 954,83 128,601|0 -2 3 -8 -1 -5 6 -4
665|148|920,539 528,320,28,-snowman 309,438,29,train 766,366,30,-rocket 736,112,26,drummer 75,316 1027,66 568,76|0 2 -1 4 -3
666|202|953,107 260,134,25,whale 924,396,26,-teapot 382,370,27,-snowman 134,549,26,drummer 1034,538 809,620 515,260|0 -2 5 -3 4 1 -7
667|175|178,116 294,391,24,-teapot 890,465,25,hen 647,133,26,clock 389,181,25,-rocket 108,583 919,90 565,636|0 -4 3 2 5 -1
668|169|313,362 547,447,29,teapot 816,285,30,-hen 175,207,30,-snowman 808,563,30,-drummer 285,615 468,278 441,111|0 -5 1 -4 -2 -3
669|166|184,478 334,336,26,-whale 566,433,30,-train 703,155,28,hen 820,474,26,teapot 219,149,26,rocket 231,631 1052,633 399,98|0 -1 5 -8 3 4 -2
670|189|989,151 769,390,28,-rocket 497,324,29,-snowman 256,349,25,clock 423,580,30,drummer 623,147,24,train 1003,559,25,teapot 686,594 801,137 973,349|0 6 -1 4 3 -2 5 -8
671|191|178,481 176,267,27,-clock 752,419,24,-rocket 944,185,26,whale 982,456,27,teapot 551,623 680,574 117,75|0 -1 7 -2 3 4
672|172|814,492 588,231,28,-rocket 797,134,29,whale 122,424,25,clock 324,285,25,-hen 291,82 640,490 991,101|0 -4 3 5 -1 2
673|181|826,409 364,395,24,-clock 617,290,29,-train 592,548,24,drummer 135,475,26,snowman 826,137,25,teapot 425,245 518,94 1007,96|0 -2 3 4 -1 6 5
674|222|184,246 822,394,30,-whale 768,160,28,snowman 436,255,27,train 985,568,24,clock 250,445,25,-drummer 576,481,28,-teapot 1039,125 125,579 547,97|0 3 -6 2 -1 4 8 -5
675|197|828,216 176,245,25,whale 273,444,27,-clock 746,453,30,-train 999,532,30,snowman 934,328 66,529 631,608|0 4 7 -2 6 1 -3
676|176|531,410 823,237,25,teapot 180,555,26,-snowman 771,499,30,-train 473,214,27,-rocket 966,119 541,626 353,524|0 -2 6 -3 1 -5 -4
677|175|116,557 680,388,24,-rocket 908,300,25,drummer 392,104,24,teapot 372,335,30,-train 714,551 689,216 935,509|0 3 -6 2 5 -1 -4
678|224|516,296 274,308,25,-clock 1003,406,26,-hen 115,113,26,-drummer 753,400,26,teapot 952,629 693,85 113,550|0 -1 -5 -2 4 -6 -3
679|199|738,281 461,219,24,snowman 989,168,26,-hen 999,533,30,-clock 110,293,24,-teapot 277,116,26,-rocket 648,621 657,456 862,377|0 -8 -3 -2 1 -5 -4 -7
680|211|720,360 947,515,29,-snowman 1006,115,24,-train 238,295,28,rocket 140,507,26,-drummer 475,464,26,clock 674,544 517,634 212,101|0 -1 -2 -8 3 -4 5 -6
681|160|288,328 606,146,26,-drummer 468,490,29,whale 146,157,27,-snowman 187,554,26,-rocket 797,615 617,590 705,388|0 -4 2 -6 -1 -3
682|220|135,474 750,567,27,rocket 957,333,25,drummer 161,143,27,clock 625,184,30,-train 531,437,27,-whale 964,111 1017,610 318,516|0 3 6 -4 2 1 -5
683|206|511,117 1013,517,25,hen 680,509,24,-drummer 438,447,30,-rocket 792,327,28,clock 128,338,29,whale 973,130 368,614 992,251|0 -3 -2 4 1 7 5
684|185|696,498 504,419,29,hen 961,515,26,-drummer 165,375,27,-rocket 757,284,27,-train 279,228 421,187 65,565|0 -4 1 -3 -7 -2
685|171|711,398 487,408,29,-clock 989,168,30,-hen 865,558,26,-whale 754,194,24,train 666,595 132,408 413,175|0 -3 4 -2 -7 -1
686|184|508,314 676,593,25,-teapot 214,298,25,-train 775,206,27,hen 429,571,30,-whale 980,147 1048,276 517,97|0 -4 -1 3 -5 -7 -2
687|202|743,429 197,122,28,-hen 985,283,24,-teapot 496,458,25,train 1000,503,26,-clock 110,627 641,623 370,102|0 -7 -1 -5 3 -6 -4 -2
688|200|194,548 679,386,29,-train 220,282,27,drummer 939,170,29,teapot 463,300,24,-clock 520,517 876,584 361,103|0 2 -4 7 3 6 -1
689|194|341,427 182,188,27,-whale 179,576,26,-clock 910,135,28,-teapot 795,382,30,rocket 745,193 1042,439 868,548|0 -2 -7 4 -3 -1
690|170|144,525 830,161,29,teapot 618,402,30,-snowman 293,339,26,drummer 863,376,24,-whale 1047,134 467,140 957,512|0 3 -2 1 -4 7
691|214|370,350 647,377,30,rocket 483,124,30,-train 124,341,28,-hen 929,309,29,teapot 928,589,26,-whale 667,162 175,595 1039,101|0 -3 -7 1 -5 4 -8 -2
692|212|189,101 292,537,30,-train 753,276,28,-drummer 602,548,29,rocket 837,532,30,-whale 975,310,28,-clock 86,626 1033,574 1010,108|0 -2 8 -5 7 -4 3 -1 6
693|233|487,291 948,563,27,-whale 999,120,25,-drummer 900,323,28,train 732,149,29,-teapot 712,533 65,477 66,186|0 -4 -7 5 -1 -2 3
694|198|814,241 993,573,30,clock 451,272,24,teapot 554,480,26,-drummer 115,244,24,whale 786,456,28,-rocket 374,631 997,377 113,432|0 -7 1 6 4 2 -3 -5
695|206|125,202 436,317,27,-rocket 947,172,25,whale 740,208,26,clock 859,430,26,-snowman 652,573 101,583 1018,551|0 -1 3 -4 2 7 5
696|179|965,119 465,427,30,-whale 887,315,30,-snowman 126,401,29,hen 845,549,24,train 607,216,27,rocket 412,70 685,482 430,206|0 -2 4 3 -1 5
697|202|585,286 895,446,30,teapot 211,485,27,-hen 973,135,30,-drummer 262,140,28,-train 491,534,27,-whale 773,155 83,333 967,617|0 1 -8 -3 -4 -2 -5
698|203|609,389 119,120,27,-hen 336,204,26,rocket 205,422,28,-clock 937,134,30,-train 474,555,26,-snowman 632,219 1023,430 700,585|0 -5 -4 2 -1 -3
699|204|202,413 894,271,30,-drummer 726,477,26,train 990,525,28,-clock 168,164,25,-rocket 394,172,27,-teapot 535,392 209,599 92,526|0 -8 -3 -1 2 6 -5 -4
700|234|179,218 145,589,26,train 656,257,27,-hen 982,515,30,whale 376,274,29,-teapot 359,515,29,rocket 855,92 528,432 183,376|0 6 -2 3 -4 5 1 -8
701|224|104,430 593,427,24,-drummer 789,173,29,whale 349,537,29,-snowman 526,183,25,train 1008,591 83,619 288,362|0 -3 4 -1 2 5 6
702|199|877,355 546,240,26,snowman 735,124,28,-drummer 231,545,24,-hen 942,559,30,-teapot 140,93 990,226 415,437|0 -6 -2 1 -5 -3 7 -4
703|176|623,433 969,452,29,-clock 874,185,24,-teapot 186,140,24,-whale 406,298,25,snowman 463,567,30,-drummer 133,603 657,582 644,243|0 -1 -2 8 4 -3 -5
704|216|728,287 418,194,29,drummer 125,129,30,-hen 266,518,28,-train 782,584,24,-rocket 868,439 1019,215 274,332|0 -6 -2 1 -3 -4
705|160|109,407 474,339,26,-hen 774,531,25,train 667,219,24,-whale 876,207,26,snowman 500,110 1008,87 72,67|0 5 -3 4 2 -1
706|190|197,133 270,357,26,-hen 822,140,29,rocket 962,513,24,train 654,482,26,-whale 595,237,25,-snowman 784,620 968,279 205,589|0 -5 2 -7 3 6 -4 8 -1
707|195|138,205 795,378,25,-hen 734,172,25,snowman 479,248,30,-drummer 154,522,24,train 578,463,29,-rocket 1006,496,27,whale 394,576 738,636 983,92|0 -3 2 -1 6 8 -5 4
708|190|789,494 853,293,25,-rocket 322,353,26,train 240,573,24,-snowman 117,142,24,-hen 978,450 115,386 950,632|0 -1 -4 2 -3 -7
709|172|641,158 466,318,24,-hen 888,495,28,snowman 215,380,30,-rocket 660,407,26,-teapot 367,571,25,drummer 721,628 99,222 354,184|0 2 -4 5 -3 7 -1
710|216|226,487 417,226,30,-drummer 746,516,29,whale 759,219,26,-snowman 923,369,26,rocket 584,346 99,66 950,103|0 6 7 -3 4 2 -5 -1
711|185|336,374 831,379,28,drummer 735,169,28,-whale 142,473,30,-rocket 1008,582,27,-hen 301,586 152,218 894,92|0 -4 1 -2 -3 -5
712|170|111,387 834,321,29,-train 805,566,28,drummer 596,367,30,-teapot 644,142,27,clock 140,196 1011,276 869,141|0 -3 4 7 -1 2
713|203|486,174 936,512,28,-snowman 624,414,27,rocket 955,177,27,-drummer 130,220,26,-teapot 242,72 519,605 335,157|0 -6 2 -1 -3 -5 -4
714|189|926,174 646,241,29,-teapot 527,574,30,snowman 187,585,26,rocket 133,118,28,train 263,344,24,-hen 470,303 718,575 113,429|0 -1 2 3 -5 4
715|172|417,338 871,560,28,-hen 773,321,30,clock 144,353,28,-train 644,121,30,-snowman 401,120,26,-teapot 1019,175 210,143 606,634|0 -3 -1 2 -4 -5
716|145|526,598 457,324,26,-clock 654,446,27,-rocket 267,172,29,drummer 863,246,30,hen 1013,369 597,127 453,114|0 -1 3 -7 -6 4 -2
717|192|657,125 368,283,29,-rocket 874,315,29,train 230,520,27,snowman 625,352,28,-whale 185,139,28,drummer 938,613 445,64 690,522|0 -4 2 3 5 -1
718|195|358,410 146,192,25,-snowman 143,519,30,-rocket 691,440,29,clock 558,150,30,-whale 896,579,29,-teapot 400,590 549,608 737,115|0 -1 -2 -7 -5 3 -4
719|171|817,189 572,474,28,-rocket 563,175,30,-drummer 276,130,24,teapot 308,338,25,-clock 850,580,28,whale 293,567,27,snowman 81,605 73,405 95,189|0 5 -1 6 -4 3 -2
720|217|612,164 893,494,28,-teapot 875,227,29,-train 228,175,24,-clock 415,381,24,hen 1030,86 317,557 475,576|0 -2 -5 -3 4 -6 7 -1
721|171|736,429 210,312,26,-clock 910,571,28,-whale 752,135,29,-teapot 488,260,29,drummer 207,533,26,-train 410,471 258,121 349,628|0 -3 4 -1 -5 8 -2
722|195|100,527 237,211,27,train 803,378,26,-clock 1003,561,24,whale 311,423,24,-drummer 945,250 937,88 792,554|0 -4 1 -2 5 3
723|186|941,531 105,566,24,whale 861,163,25,snowman 332,514,29,-teapot 663,345,24,-clock 840,393 731,580 585,589|0 -4 7 -3 1 2
724|182|507,303 740,440,29,rocket 970,451,27,-snowman 252,346,29,-train 878,188,30,-clock 406,591,26,-drummer 310,80 201,168 358,196|0 -3 -5 1 -2 -4 -8
725|174|505,298 765,277,27,-snowman 295,469,27,teapot 126,205,25,-drummer 636,567,26,-train 338,178 102,610 440,108|0 -7 5 -3 -6 2 -4 -1
726|183|979,256 438,179,28,-teapot 167,126,28,snowman 796,491,28,clock 759,270,25,-rocket 450,550,28,hen 992,485 618,158 296,374|0 -4 3 5 -8 2 -1 7
727|218|635,345 286,389,27,rocket 488,134,29,-snowman 146,141,25,-train 471,532,28,-teapot 729,518 72,461 1055,593|0 -7 -2 1 -3 -6 -4
728|235|764,394 730,185,26,-snowman 517,251,27,-rocket 194,582,27,teapot 597,548,27,clock 287,279,27,-hen 87,120 973,108 106,344|0 -1 -2 4 3 -5 6 7
729|206|862,583 660,455,29,-hen 234,277,24,-snowman 463,566,26,whale 123,522,26,teapot 78,152 1042,163 296,593|0 -1 3 -7 4 -2 5 6
730|181|185,434 790,236,30,-drummer 448,255,27,-clock 1001,403,24,rocket 121,184,29,hen 294,95 969,120 853,629|0 4 5 -1 6 3 -2
731|207|483,553 783,196,28,-whale 676,448,27,-hen 286,142,30,train 331,394,27,clock 552,253,28,-teapot 843,501 987,627 939,82|0 -5 4 3 8 -1 6 -2
732|196|404,309 729,380,30,clock 561,594,25,-rocket 281,124,28,-snowman 130,414,26,-drummer 999,187,29,-hen 541,118,28,-whale 428,491 298,583 827,598|0 -3 -4 8 -2 1 -5 -6
733|174|971,577 368,285,27,-hen 441,564,28,snowman 761,458,28,-clock 184,121,25,rocket 630,122,29,drummer 598,348 753,252 1023,101|0 2 -1 4 5 -3
734|161|405,525 740,277,29,-whale 943,553,27,hen 643,489,26,-rocket 953,143,30,teapot 90,624 213,525 599,121|0 7 -1 4 2 -3
735|184|406,440 899,415,28,-clock 442,122,28,-whale 208,534,29,-teapot 593,298,30,snowman 185,258,25,-hen 805,603 1052,154 536,596|0 -3 -1 4 -2 -5
736|172|666,269 119,350,27,-teapot 774,452,24,-snowman 524,480,30,train 884,158,28,-whale 694,600 689,90 1024,379|0 -4 -1 3 -5 -2
737|172|756,344 475,374,30,whale 999,209,29,-snowman 636,126,29,-drummer 1006,437,27,-clock 286,535,29,-hen 654,539 179,341 418,88|0 -4 -2 -3 1 -5 -6
738|166|275,551 853,432,28,rocket 506,304,27,-hen 272,341,26,-train 502,534,24,-whale 162,115,26,snowman 440,135 660,585 1049,580|0 -3 5 6 -2 1 7 -4
739|169|729,298 218,122,28,-rocket 840,563,30,-teapot 276,376,25,whale 942,335,24,-drummer 226,535 624,94 69,466|0 -6 -1 3 -5 -2 -4
740|203|437,183 824,219,27,-hen 147,559,30,-whale 118,145,25,-teapot 534,477,25,-drummer 301,351,29,rocket 584,295 674,598 984,153|0 -6 -1 -3 -2 -4 5
741|180|654,498 126,450,28,whale 353,237,25,-snowman 1001,248,26,rocket 735,289,29,-drummer 467,539 178,139 645,108|0 -5 1 6 -2 7 3 -4
742|193|581,119 303,456,29,-clock 132,596,24,train 874,325,28,drummer 562,356,30,-hen 250,223,29,rocket 987,610 419,174 880,513|0 -4 3 2 -1 5
743|167|262,163 776,404,26,-teapot 967,544,30,hen 825,147,27,clock 443,348,27,-whale 272,603 416,176 496,524|0 -6 3 2 -1 7 -4
744|218|208,241 443,511,25,-snowman 707,452,26,-drummer 525,209,30,train 920,243,29,teapot 156,500,27,whale 940,482,26,hen 747,189 310,608 385,329|0 9 -1 -2 3 4 6 8 5
745|187|515,233 901,170,27,-hen 380,568,24,-whale 306,219,28,teapot 723,376,25,-train 206,560 76,124 970,370|0 -4 -1 -6 3 -2
746|199|938,112 344,134,30,hen 281,352,25,-snowman 900,552,30,drummer 560,386,30,-whale 175,556,30,clock 809,271 391,617 89,303|0 -6 3 -4 5 -2 1
747|174|1019,438 723,177,30,-teapot 466,458,28,hen 422,190,29,-rocket 174,139,27,snowman 571,69 274,321 917,224|0 2 -3 4 5 -1 7
748|164|320,106 744,316,30,teapot 553,523,26,-clock 491,286,27,-snowman 1000,550,29,train 754,520 105,200 400,630|0 -3 1 4 5 -2 7
749|206|449,299 866,425,28,-snowman 667,119,29,train 272,520,30,rocket 603,437,28,-drummer 985,138,28,teapot 761,632 1031,563 425,125|0 -4 2 5 -1 7 6 3
750|204|200,218 592,261,29,-clock 789,139,25,rocket 901,461,28,-hen 217,568,29,teapot 382,360,24,-train 1035,237 1040,601 222,390|0 -1 2 -3 7 4 -5
751|145|779,550 378,319,29,-snowman 555,483,27,-drummer 153,386,29,train 566,166,25,whale 172,199 692,355 329,581|0 -2 7 3 -1 4
752|150|519,286 746,408,29,drummer 339,206,26,-whale 940,256,26,-snowman 734,163,29,-clock 947,635 703,624 68,602|0 -2 -6 1 -3 -4
753|142|235,341 560,532,26,-hen 529,236,27,rocket 180,126,30,-train 296,533,24,-clock 71,438 579,69 88,307|0 -4 -1 2 -6 -3 -7
754|194|839,368 470,397,27,whale 859,567,24,-rocket 188,335,24,-snowman 189,569,28,-teapot 942,147,26,-drummer 98,92 660,592 402,142|0 -2 -5 1 -3 -4
755|196|1004,232 644,470,28,-whale 185,163,26,clock 379,338,28,-train 983,533,27,hen 173,555,29,snowman 839,423 782,636 496,620|0 4 -1 8 5 2 -3
756|192|255,165 752,290,29,whale 987,573,29,drummer 477,515,29,-snowman 243,382,29,-train 123,238 251,576 481,315|0 -3 1 2 6 -4 5
757|185|296,569 254,159,29,clock 467,451,29,-rocket 813,439,30,-train 877,131,30,-whale 959,547 1049,65 135,291|0 1 -4 6 5 -3 -2
758|219|928,526 235,497,30,rocket 504,473,26,-clock 986,329,29,teapot 666,296,27,-whale 828,204 110,282 1051,72|0 1 6 5 3 -4 -2
759|217|530,361 749,490,30,rocket 743,157,30,-drummer 154,520,30,-teapot 991,234,29,-train 983,530,28,-clock 379,517 70,172 265,300|0 -2 -3 -6 1 -5 -4
760|186|697,407 361,491,29,train 153,190,27,-drummer 391,246,30,whale 844,579,26,-teapot 777,184,27,-clock 85,537 641,621 128,375|0 -5 3 -2 -6 1 -7 -4
761|182|833,350 433,472,29,teapot 185,543,28,-rocket 910,558,29,-hen 519,225,28,-snowman 895,128,30,-clock 617,631 187,67 1056,338|0 -5 -4 1 -2 6 -3
762|184|114,571 317,218,30,teapot 928,504,29,snowman 569,278,28,-drummer 921,266,28,-train 237,398 141,162 1009,77|0 1 -3 7 -4 2
763|174|683,291 518,418,25,-rocket 762,493,30,-whale 229,181,29,train 132,592,25,teapot 957,489 314,443 452,623|0 5 -2 7 4 3 -1
764|191|851,580 427,172,29,teapot 568,513,30,-train 165,245,30,rocket 652,270,30,clock 328,401,25,-drummer 100,413 85,580 317,614|0 -2 8 3 1 -5 4
765|188|995,596 119,527,27,teapot 228,172,27,clock 501,188,28,-drummer 317,379,28,-hen 658,87 602,400 1045,341|0 -4 1 2 -3 5
766|191|850,404 375,417,28,train 619,360,27,-drummer 831,130,30,-teapot 145,455,26,-whale 489,197 1016,382 991,612|0 -2 1 -4 -7 -3
767|187|534,457 143,128,30,-teapot 805,573,30,-clock 329,385,24,drummer 230,579,29,-train 69,426 634,206 471,270|0 -6 -1 3 -4 -2
768|201|114,475 935,332,30,hen 425,447,25,-drummer 924,573,30,rocket 605,333,26,-snowman 142,230,29,teapot 533,598 1048,128 880,122|0 5 1 3 -4 6 -2
769|237|882,478 344,400,26,teapot 742,137,26,-snowman 701,346,26,train 987,182,29,-rocket 1027,596 82,285 68,499|0 -4 3 -2 1 -6 -7 -5
770|178|631,363 334,344,25,clock 785,179,24,-whale 251,117,26,-hen 922,388,28,-rocket 227,608 971,594 137,405|0 -3 1 -5 -4 -2
771|177|458,407 834,542,30,-clock 717,276,27,whale 172,579,24,-snowman 937,166,28,-rocket 495,200,25,-train 375,607 760,91 540,617|0 -3 6 8 -1 -4 2 -5
772|191|930,196 809,401,29,hen 550,555,28,rocket 390,154,25,train 303,464,29,-snowman 595,216,24,-teapot 787,101 151,575 981,562|0 1 -5 2 7 -4 3 -6
773|246|646,419 615,105,24,-teapot 295,525,29,-hen 401,125,25,clock 951,163,26,-drummer 152,347,26,-train 943,484,24,whale 192,70 334,349 1050,627|0 -1 3 -7 -5 8 -2 -9 6 -4
774|175|629,430 540,193,29,-clock 289,364,27,train 909,418,26,-teapot 126,517,26,-whale 97,263 576,630 948,597|0 -3 -1 2 -5 -4 -6
775|164|955,392 559,140,30,clock 462,432,30,-rocket 659,557,29,train 742,329,27,-hen 123,421,25,snowman 288,590 154,595 932,588|0 3 -2 5 1 -4
776|188|800,494 597,143,27,-teapot 830,148,28,-rocket 515,372,27,drummer 133,398,25,-train 1019,619 979,427 113,208|0 -2 -1 3 -4 -5
777|182|738,417 862,157,26,-hen 417,451,25,drummer 988,584,25,-clock 200,563,24,-teapot 123,140 77,453 78,329|0 -1 -4 2 -3
778|164|989,427 684,383,24,-whale 551,209,26,rocket 298,295,27,-clock 522,541,25,teapot 103,187,24,hen 996,254 777,183 325,622|0 4 -3 5 2 -1
779|181|681,325 831,512,26,-rocket 246,573,26,-train 841,116,28,-drummer 481,204,27,clock 213,153,27,-whale 167,423 1034,382 63,553|0 -3 4 -5 -6 -2 -1
780|167|117,186 793,482,30,snowman 673,183,29,whale 237,346,26,-clock 472,393,30,-hen 297,582,24,drummer 340,170 626,595 472,97|0 -8 2 1 -4 5 -3
781|197|1017,107 249,490,29,whale 875,548,29,rocket 461,303,24,-drummer 940,317,28,-hen 700,240,26,-clock 621,559,29,teapot 537,157 384,86 197,118|0 -4 2 6 -3 1 7 -5
782|178|939,209 244,149,29,whale 168,412,29,-train 585,303,27,-rocket 756,124,26,teapot 495,70 63,591 771,299|0 6 -2 1 -3 4
783|208|566,289 737,482,24,whale 199,178,27,-hen 971,337,30,-snowman 122,448,29,-clock 710,124,27,-drummer 538,72 768,296 939,601|0 -2 -4 -8 1 -3 -5
784|203|564,363 144,393,29,-train 749,225,28,drummer 328,578,30,-clock 350,199,26,-whale 978,513,26,-teapot 1009,171 594,76 514,597|0 -4 -1 -3 8 -5 -6 2 -7
785|213|946,489 358,414,25,-drummer 614,189,25,rocket 899,129,25,teapot 591,443,27,-train 321,150,28,snowman 794,307 95,541 951,316|0 7 5 -1 -4 2 3 -8
786|170|688,428 884,360,30,-hen 474,296,26,clock 184,119,28,-rocket 885,580,24,-drummer 500,71 901,88 501,558|0 -4 -1 -3 2 -7
787|159|841,316 935,542,28,-train 963,120,24,-snowman 454,148,27,-whale 679,542,30,teapot 442,533,24,-drummer 115,308 123,597 1017,354|0 -2 -3 -5 4 -1
788|151|930,484 724,456,27,-rocket 401,341,28,-teapot 260,159,25,snowman 431,590,24,whale 1043,256 450,174 831,297|0 4 -2 3 6 -1
789|188|692,541 851,199,26,-drummer 520,419,25,hen 577,148,30,rocket 910,432,30,-clock 300,525 1050,95 957,629|0 -4 2 3 -1 6 7
790|200|440,395 164,323,29,-snowman 493,117,24,-hen 994,365,24,-teapot 670,435,30,train 237,561,27,-clock 865,174,29,-drummer 849,487 612,256 355,205|0 -1 -5 4 -7 -3 -6 8 -2
791|212|376,423 707,436,24,clock 552,253,29,whale 332,127,25,-rocket 175,505,27,-hen 1001,166,27,-snowman 942,420,26,-teapot 197,288 74,140 719,617|0 -4 -9 1 -6 -5 2 -3
792|193|883,104 624,513,24,rocket 432,258,25,-clock 822,368,29,-drummer 190,119,26,train 956,568,25,teapot 396,472 477,637 571,347|0 5 -3 1 4 -2
793|171|855,191 334,239,29,train 559,403,28,-clock 870,559,24,teapot 149,430,28,whale 777,373,24,-rocket 108,614 644,630 239,618|0 3 4 1 -2 -5
794|181|124,130 307,532,30,snowman 554,262,27,-whale 786,303,27,-train 656,546,26,teapot 915,133,25,drummer 458,108 135,585 230,284|0 6 -2 5 -3 4 1 -8
795|216|120,427 296,319,27,-drummer 711,206,26,train 738,488,28,-clock 486,164,28,hen 463,530,25,-whale 906,569 86,618 999,140|0 -1 4 2 -3 6 7 -5
796|212|993,238 311,106,24,hen 613,494,30,-rocket 313,383,28,-teapot 621,253,30,whale 191,579,29,snowman 467,162 905,531 776,407|0 7 5 -3 1 4 -2 -8
797|183|688,320 793,567,29,-snowman 171,486,28,-train 228,145,29,-rocket 513,477,30,hen 882,119,27,-whale 501,292 705,92 601,192|0 -5 -3 -2 4 -1
798|191|429,312 861,236,27,-train 110,469,24,-clock 680,474,29,snowman 906,541,27,-drummer 606,247 445,152 620,76|0 -2 -4 -1 3 -6
799|185|384,290 577,463,29,drummer 133,188,28,-clock 330,561,24,-hen 933,563,26,-teapot 197,407 663,99 990,225|0 -3 1 -4 -6 -2
800|171|200,190 952,582,27,snowman 405,490,30,drummer 883,364,25,-rocket 674,524,30,-whale 1008,158 94,336 816,141|0 7 5 -3 1 -4 2
801|194|809,291 363,437,28,snowman 1005,444,26,-drummer 123,340,30,-hen 971,124,26,-teapot 791,531 286,608 279,248|0 -2 -4 1 -3 -6
802|216|670,469 337,369,24,snowman 157,202,27,-clock 690,225,29,hen 439,568,29,-whale 896,453,30,-teapot 941,158,27,-drummer 175,603 866,632 491,320|0 3 -6 -2 1 -4 -5
803|199|1006,161 299,514,30,clock 653,499,29,-whale 734,251,26,-teapot 156,221,24,snowman 926,570,30,train 88,431 413,355 773,81|0 5 -2 1 4 8 -3
804|198|395,394 714,371,28,clock 163,161,26,-train 993,347,30,-teapot 228,538,29,-snowman 539,113,25,-whale 929,583,26,-drummer 374,177 109,365 985,103|0 -6 -3 1 -5 -2 8 -4
805|204|626,514 123,276,25,-whale 324,390,25,train 920,331,25,-teapot 420,126,29,-rocket 800,615 131,504 968,161|0 -3 -4 2 -1 -6 -5
806|213|501,213 990,595,24,-rocket 167,399,26,-train 443,431,28,-whale 768,321,29,clock 985,196,30,-drummer 660,614 765,536 138,126|0 4 -7 -1 -5 -8 -2 -3
807|179|453,211 267,543,27,-rocket 993,312,27,-snowman 646,478,27,hen 906,563,30,-drummer 75,123 216,94 564,84|0 -6 -1 3 -4 -2 -7
808|190|146,582 713,485,28,-clock 992,430,24,drummer 676,212,25,snowman 937,139,28,train 367,488,24,-rocket 504,372 857,321 562,583|0 3 -7 4 2 -1 8 -5
809|168|350,536 620,464,30,-drummer 308,148,26,hen 933,546,26,train 759,164,30,-rocket 996,154,26,snowman 103,191 553,142 820,355|0 2 7 -4 5 3 -1
810|174|318,300 618,222,26,teapot 863,231,28,-drummer 216,549,29,-whale 412,119,28,-hen 924,590 1052,498 65,163|0 -3 -2 1 -4 -7
811|182|334,418 914,434,28,-teapot 782,235,25,-train 510,252,29,snowman 130,540,29,-whale 115,95 463,595 494,70|0 -6 -1 -2 3 -5 -4
812|211|307,337 311,558,30,-rocket 455,163,29,-whale 900,520,27,drummer 1014,175,24,-hen 124,170,30,-train 508,389 1029,637 942,322|0 -5 -1 3 -7 -4 -2
813|184|823,209 248,274,28,clock 357,505,30,rocket 752,578,26,hen 860,396,24,-whale 608,287,24,-teapot 684,73 1052,551 68,292|0 -4 7 3 -5 2 1
814|181|732,102 214,581,24,train 230,150,28,whale 870,420,29,-drummer 550,222,27,-rocket 1044,502 946,594 190,398|0 5 -3 1 2 -4
815|215|429,243 938,247,24,-clock 483,556,29,-whale 257,457,28,snowman 660,399,30,-rocket 103,577 81,98 443,66|0 -4 -1 -7 -6 -5 3 -2
816|190|324,328 613,136,24,-teapot 115,352,28,-drummer 630,360,29,hen 951,561,27,-clock 70,113 827,302 1038,120|0 -5 -2 -4 3 -1
817|199|1018,136 871,557,25,snowman 166,355,26,-drummer 138,139,25,rocket 433,285,27,-train 110,568,26,hen 554,533 482,80 351,63|0 1 -6 5 -2 3 -4
818|146|791,248 313,377,27,-drummer 118,257,28,whale 521,562,30,teapot 476,223,24,-rocket 298,116,24,clock 187,586 65,74 750,552|0 3 -1 2 5 -4
819|148|1009,135 551,259,27,-teapot 799,224,30,-train 371,129,27,hen 678,483,26,whale 428,466 156,196 484,582|0 -2 4 -1 3
820|197|521,333 913,348,29,clock 155,557,29,-whale 191,158,26,-snowman 925,594,24,-train 706,151,26,-teapot 412,464 430,129 1006,182|0 -3 -2 -4 1 -8 -5
821|187|1019,175 868,383,28,-teapot 533,130,30,whale 787,167,28,-clock 155,453,30,rocket 1030,633 611,518 495,343|0 5 -1 4 2 -3
822|175|159,316 533,312,24,-train 332,582,29,hen 910,245,30,drummer 642,496,24,-whale 882,562,25,snowman 656,118,28,clock 287,186 150,158 707,306|0 -1 6 3 5 -4 2
823|174|939,454 489,281,26,-train 159,360,24,snowman 744,149,24,-teapot 986,119,28,drummer 931,291 115,617 592,73|0 2 -1 7 -3 4 -5
824|172|344,315 979,245,29,-train 521,158,30,-whale 543,587,25,-hen 713,331,29,snowman 188,555,30,-clock 170,316 70,173 285,91|0 -6 -5 -3 4 -1 -2
825|176|474,348 819,351,26,train 233,136,24,-snowman 324,498,25,-teapot 747,144,24,-hen 988,534,28,-drummer 188,301 530,93 960,109|0 -5 1 -4 -7 -2 6 -3
826|195|444,404 638,449,24,whale 652,183,29,-teapot 881,314,29,-drummer 405,137,28,-rocket 205,546,29,-train 859,501 985,532 1024,172|0 -5 -6 -3 1 -2 -4
827|211|305,228 519,515,27,-drummer 642,229,30,rocket 839,420,27,-hen 225,464,28,-snowman 1043,436 96,602 961,620|0 -1 2 -3 5 7 6 -4
828|193|132,177 297,288,24,-clock 635,366,28,-teapot 911,134,29,rocket 907,552,27,drummer 326,550,28,train 841,371 664,64 510,545|0 -1 3 4 -2 5
829|174|549,582 503,352,28,-snowman 823,431,29,-clock 995,589,24,train 789,199,29,rocket 252,278,30,hen 79,76 311,84 430,189|0 -1 5 8 4 -2 3
830|203|523,383 237,289,25,train 815,172,26,-hen 973,335,25,-rocket 135,525,29,-clock 490,156,28,-teapot 286,101 433,630 141,105|0 -5 -6 -8 1 -4 -3 -2
831|193|435,351 374,124,29,-hen 763,481,24,rocket 199,441,26,-train 953,304,27,-whale 378,587 1037,580 916,544|0 -3 -5 -7 -4 2 -1
832|196|270,299 859,509,26,-clock 859,202,24,rocket 126,126,30,-drummer 118,419,25,-whale 1023,377 1034,142 607,471|0 -7 -1 2 -6 -3 -4
833|212|656,316 257,326,25,rocket 164,546,25,-drummer 552,543,29,-snowman 857,431,27,-hen 409,136,26,-teapot 867,183,28,-train 770,610 82,85 88,253|0 -4 -6 -5 1 -8 9 -2 -3
834|188|760,486 131,233,24,train 358,402,29,-snowman 789,268,29,-whale 161,560,27,clock 974,140,25,rocket 445,572 302,142 626,161|0 -2 4 1 -7 5 -3
835|183|172,383 413,312,30,-whale 324,548,29,rocket 926,276,26,snowman 714,189,26,-train 863,77 224,182 671,363|0 -1 6 -4 5 3 2
836|215|165,291 772,494,26,-whale 394,557,29,teapot 542,292,25,-snowman 885,186,25,drummer 691,66 221,625 1053,627|0 4 -1 7 2 -3
837|171|117,186 408,227,28,-whale 545,438,28,snowman 854,153,26,clock 786,419,29,-teapot 375,588 521,95 885,581|0 -6 3 -4 7 2 -1
838|181|854,454 126,106,24,rocket 243,532,26,whale 430,257,26,-snowman 577,451,28,-teapot 82,609 736,612 618,95|0 2 1 7 -3 -4
839|206|162,540 799,306,25,-whale 215,222,28,-drummer 963,139,30,teapot 955,533,28,hen 71,111 425,176 645,588|0 -2 5 6 -1 3 4 7
840|197|503,363 706,287,29,-hen 1010,542,26,-drummer 452,134,30,-train 731,522,26,rocket 80,311 111,636 1036,267|0 -6 -2 4 -1 -3
841|162|250,409 711,549,30,-whale 537,397,27,snowman 223,200,30,-teapot 740,309,24,-clock 64,362 884,100 178,559|0 -1 -4 2 -3 -7
842|158|910,519 501,178,30,rocket 483,491,24,-drummer 130,582,27,whale 675,360,29,-clock 238,108 336,631 119,151|0 -2 6 3 1 -4
843|157|574,307 730,128,29,-clock 818,362,26,-snowman 668,533,25,teapot 880,574,25,-whale 153,583 524,120 480,577|0 -1 -6 -7 3 -4 -2
844|192|349,336 652,303,30,teapot 153,170,28,-hen 875,175,27,-snowman 615,582,28,-clock 87,594 97,447 1033,446|0 -6 -4 -3 1 -2
845|175|562,392 790,396,28,drummer 656,134,28,-clock 235,395,25,-teapot 439,218,29,-train 603,559 967,453 270,618|0 -4 -3 -5 -6 1 -2
846|203|197,319 484,483,30,-rocket 759,359,24,-teapot 417,135,29,clock 823,127,29,hen 251,557,25,snowman 786,579,30,whale 610,613 924,434 214,78|0 -1 3 4 -2 6 -7 5
847|203|135,441 314,138,29,clock 415,372,30,-drummer 911,594,24,hen 829,359,30,-teapot 576,556,25,snowman 309,610 976,112 735,617|0 1 -4 7 3 -8 5 -2
848|212|936,204 677,266,24,-rocket 823,488,27,teapot 582,503,26,whale 228,332,27,-hen 120,521,24,train 620,76 90,134 415,184|0 2 -1 3 5 -4 7 -8
849|208|536,503 459,280,25,-whale 944,529,30,hen 206,180,25,snowman 215,412,27,train 738,281,24,-clock 757,448 952,120 362,506|0 -8 4 3 7 2 6 -5 -1
850|177|224,120 770,335,26,-hen 955,555,26,snowman 257,399,29,teapot 545,261,30,-rocket 1032,272 830,87 917,210|0 -4 6 -1 2 3
851|179|988,345 390,164,24,snowman 618,228,25,-rocket 486,422,24,-hen 725,468,25,whale 991,620 337,537 841,156|0 -2 4 -3 6 1 7
852|178|138,445 905,471,25,drummer 436,235,30,hen 503,448,24,-clock 767,258,26,-whale 678,112 460,630 966,89|0 2 -4 7 1 -3 6
853|202|864,339 454,252,25,clock 932,561,29,-hen 113,132,26,-teapot 216,526,26,-rocket 231,356 952,212 391,536|0 -6 -3 -4 1 -2
854|188|901,108 506,227,27,-clock 193,327,29,-whale 732,285,25,-drummer 155,564,24,snowman 270,110 747,597 110,150|0 -3 6 4 -2 7 5 -1
855|208|889,565 995,175,29,whale 771,310,29,-teapot 277,506,24,train 434,336,29,-rocket 314,135,28,snowman 615,462,24,-hen 985,446 607,188 471,617|0 -6 9 3 -4 5 -2 1 -7
856|191|488,436 940,480,30,-rocket 804,240,25,hen 534,196,24,-teapot 294,531,30,-train 168,274,24,-whale 860,76 642,596 1053,84|0 -5 -4 7 -1 2 -6 -3
857|160|119,106 534,419,27,whale 417,203,24,-train 922,131,28,rocket 700,220,26,-hen 266,305 838,601 730,520|0 3 -4 1 -2
858|189|153,194 704,409,24,-clock 994,510,24,drummer 416,432,30,-hen 777,177,24,rocket 127,417,27,snowman 337,167 206,627 662,601|0 -3 -1 4 2 8 5
859|166|970,148 189,205,30,rocket 592,551,25,clock 683,294,29,-hen 318,462,29,-train 505,400 132,467 1001,628|0 2 -4 6 1 -3
860|196|126,463 799,186,30,hen 591,394,25,-drummer 1000,538,30,teapot 368,443,27,-clock 415,129,26,snowman 237,629 95,121 695,618|0 5 -2 1 3 8 -4
861|176|894,245 480,534,30,-whale 685,413,26,-rocket 182,194,30,hen 384,325,27,-clock 227,537,30,train 414,104 599,109 661,619|0 -2 8 -1 5 3 -4
862|181|475,340 965,539,28,-drummer 817,286,26,snowman 276,236,30,-hen 341,543,28,-rocket 431,130 1036,195 586,150|0 -3 -4 -1 -6 2 -7
863|186|132,253 871,227,24,drummer 746,450,25,-train 337,329,25,-hen 948,566,29,teapot 374,158 155,421 265,501|0 5 -3 1 4 -2 7 -6
864|196|292,271 863,405,27,-hen 1000,176,27,-drummer 237,468,26,-teapot 784,183,25,clock 66,315 147,63 1032,491|0 -3 4 -1 -2 -6
865|178|394,169 767,147,30,rocket 981,525,29,clock 271,437,24,hen 513,369,30,-drummer 727,512,27,-snowman 572,130 916,290 511,577|0 -4 1 7 2 -5 8 3
866|167|903,540 352,175,28,clock 651,516,26,-snowman 383,408,27,-drummer 615,279,26,-train 472,573 620,82 214,548|0 -2 5 7 -3 1 6 -4
867|242|934,134 701,363,27,-whale 432,535,24,-snowman 406,262,29,-train 132,225,30,rocket 922,345,27,clock 166,557 296,630 956,571|0 -1 5 8 7 -2 -3 4
868|241|1001,460 433,171,28,-whale 615,337,28,-snowman 142,432,27,hen 432,580,29,drummer 183,127,29,clock 868,116,24,rocket 644,635 368,375 829,360|0 -7 4 -2 -1 3 5 6 -9
869|185|812,310 939,492,30,-teapot 582,408,27,whale 292,535,30,-snowman 1004,267,26,-train 119,124 472,89 1043,96|0 -4 -7 -3 2 -1
870|186|218,130 547,510,27,drummer 725,357,25,-snowman 191,368,28,rocket 420,182,30,-teapot 840,111,25,train 954,616 388,369 619,118|0 -4 5 6 -2 1 3
871|209|214,227 539,391,30,-train 867,372,24,-clock 320,495,25,teapot 972,124,30,snowman 1009,470 968,631 759,573|0 4 -2 5 3 -1
872|153|577,265 704,476,24,hen 417,391,24,-train 217,498,27,-whale 139,271,29,rocket 85,607 473,569 321,78|0 1 6 -3 5 4 -2
873|212|608,411 370,350,30,hen 895,429,29,-teapot 892,135,30,-clock 114,553,25,-train 129,241 848,621 74,126|0 -3 1 -5 -4 -2
874|191|439,236 779,396,27,snowman 119,455,29,-clock 973,506,27,-hen 902,147,25,-whale 680,148,29,rocket 590,554 413,63 252,286|0 -2 1 -3 -4 5 -7
875|188|474,338 799,397,30,-clock 265,359,29,train 625,576,24,-rocket 761,126,30,-teapot 432,132,28,-drummer 897,615 81,454 211,188|0 -1 -4 -5 2 -7 -3
876|216|340,250 490,386,27,teapot 760,577,27,-whale 825,288,25,snowman 145,142,26,-drummer 141,498,24,-hen 568,539 1024,144 789,122|0 -5 1 -2 3 -7 -8 -4
877|191|402,306 854,393,27,drummer 576,580,30,-snowman 710,122,24,-whale 186,219,26,-rocket 205,442,27,-clock 203,637 1054,383 698,310|0 -2 -7 1 -3 -4 -5
878|187|649,430 365,456,30,rocket 875,110,25,-clock 427,228,30,-teapot 131,530,25,-hen 1050,176 665,632 450,624|0 -3 -4 1 -6 -2
879|196|202,137 669,182,30,-drummer 219,377,25,train 755,476,27,teapot 440,248,27,-rocket 988,250 79,498 887,91|0 7 -1 3 2 -4
880|173|213,373 698,434,24,-clock 502,342,26,-rocket 995,391,24,snowman 532,588,25,train 321,172,28,teapot 1031,631 915,73 328,487|0 5 3 -1 4 -2
881|209|1011,143 647,500,24,-hen 193,467,28,train 859,400,30,-snowman 416,513,27,clock 322,286,24,-rocket 835,593 200,122 819,117|0 -3 6 -1 4 -5 2 7
882|159|222,356 417,438,28,-clock 979,158,25,drummer 667,300,30,-rocket 647,547,28,hen 236,519 1030,374 69,433|0 2 -3 4 -1
883|226|630,314 930,373,30,-snowman 362,370,26,hen 746,588,26,-drummer 963,135,29,-clock 176,156,29,-whale 218,588,25,-rocket 484,545 524,117 65,528|0 -1 -4 -5 2 -6 -3
884|174|733,340 953,375,30,-rocket 253,528,26,-whale 533,385,28,drummer 1007,147,24,-hen 588,148,26,-train 807,570 520,608 303,83|0 -1 -4 -5 3 -2 -7
885|170|892,132 777,406,24,-snowman 357,250,28,clock 175,368,25,whale 596,315,24,-teapot 950,502 580,137 763,212|0 -1 5 3 2 -4 7
886|177|202,540 844,372,28,train 695,199,24,-clock 162,242,25,whale 398,499,27,-teapot 727,564,26,hen 849,98 971,209 978,81|0 3 6 -2 1 5 -4
887|224|657,430 958,188,26,-rocket 958,479,25,-train 475,311,26,drummer 243,536,27,-teapot 807,410 178,138 831,584|0 -2 -1 -6 3 -4 -7
888|179|395,371 311,573,25,-drummer 923,292,29,train 417,140,24,-teapot 958,553,28,-clock 730,135 927,108 595,175|0 -4 2 -6 5 -3 -1
889|215|643,191 863,355,27,drummer 350,544,27,-teapot 712,561,26,-rocket 294,209,27,-whale 1012,122,25,-hen 975,596 592,393 465,220|0 -3 -6 1 -5 -4 -2
890|222|159,275 429,202,24,-rocket 999,329,27,teapot 623,509,29,whale 406,579,28,clock 722,244,30,-train 378,391 174,69 1030,75|0 7 8 2 -5 3 4 -1
891|158|889,277 668,264,28,-drummer 347,264,26,-train 459,563,26,rocket 167,392,25,clock 392,88 542,138 472,385|0 -1 3 4 -2 5
892|184|694,392 414,207,24,-rocket 989,384,27,-snowman 391,479,27,hen 160,449,28,-whale 912,568 586,128 634,597|0 -2 -1 3 -4 -7
893|183|465,336 869,597,24,-snowman 656,398,25,rocket 920,154,27,-teapot 213,550,26,-hen 1002,314 350,180 381,493|0 -6 -4 -7 2 -1 5 -3
894|217|790,575 825,364,30,-snowman 544,351,24,-train 317,140,26,teapot 130,294,28,rocket 353,379 1057,300 141,83|0 4 -2 3 6 -1
895|190|410,321 220,151,25,-drummer 778,358,24,whale 960,537,26,-rocket 607,132,27,-hen 507,572,27,-clock 925,155 1017,350 786,159|0 -1 -5 2 -3 -4
896|194|634,266 658,539,26,-hen 925,433,29,-teapot 315,542,25,-whale 186,152,30,-drummer 386,319,24,clock 459,625 701,116 883,138|0 -1 -2 -7 -4 -3 5
897|179|158,199 586,550,26,whale 559,309,25,-clock 874,438,28,-snowman 884,152,24,hen 983,623 1046,499 217,340|0 4 -3 5 1 -2
898|170|1016,151 289,392,30,-snowman 800,322,29,-rocket 287,154,27,whale 632,485,30,drummer 422,590 163,604 812,540|0 -2 4 -5 6 -1 3
899|185|103,109 228,561,27,train 938,348,26,snowman 607,209,24,-rocket 219,327,28,-teapot 769,580 816,126 296,126|0 6 2 -3 1 -4
900|196|292,404 988,446,27,-hen 417,250,26,train 968,149,24,-teapot 108,111,25,-drummer 273,103 167,551 922,626|0 -6 -1 -3 2 -5 -4
901|182|802,461 901,259,29,-rocket 575,208,24,-hen 449,381,27,clock 136,317,26,snowman 332,224 1056,119 709,94|0 -2 3 4 7 6 -1
902|190|943,116 141,528,27,whale 335,442,24,-drummer 275,183,28,train 727,323,24,-snowman 930,539,30,hen 613,182 415,299 890,318|0 5 -2 1 3 -4
903|186|324,116 401,589,26,whale 858,507,27,-drummer 997,227,27,rocket 547,403,24,-teapot 77,358 714,226 1040,631|0 3 7 -2 1 -4
904|146|459,587 588,173,30,-snowman 670,427,26,-drummer 831,104,24,clock 954,420,30,teapot 327,86 123,189 370,208|0 7 -1 3 4 -2
905|183|190,446 519,464,28,-train 994,208,29,whale 256,256,27,-drummer 789,577,29,clock 768,274,27,-teapot 846,71 226,74 537,97|0 -3 7 -5 2 4 -1
906|164|280,351 630,393,24,teapot 117,491,26,-rocket 400,571,30,-hen 917,371,25,-clock 235,166 809,508 1038,94|0 -2 -3 1 -4 -5
907|228|139,560 988,559,26,train 574,536,30,-snowman 822,362,26,-drummer 345,325,29,-clock 999,136,24,rocket 358,609 989,344 120,167|0 -4 8 5 -3 1 -2 6
908|184|787,552 924,217,25,whale 600,420,25,-train 387,279,25,-hen 155,328,24,teapot 284,148 92,583 1038,342|0 4 5 -3 1 -2
909|172|920,153 121,274,27,teapot 424,410,26,-rocket 943,554,28,train 713,560,27,-whale 543,596 310,167 932,310|0 -7 3 -4 5 -2 1 -6
910|175|233,382 906,348,30,-train 416,553,25,-rocket 519,280,29,whale 733,527,30,drummer 322,156,24,-hen 976,603 76,387 267,631|0 -2 4 -6 -1 3 -5 -7
911|162|894,159 340,150,29,hen 776,390,28,-teapot 687,166,29,-clock 968,526,29,train 207,512 636,560 269,618|0 -2 4 1 -3
912|194|407,187 123,546,30,-whale 648,338,28,-rocket 357,393,27,snowman 147,169,27,-teapot 753,499 947,161 841,100|0 -7 -4 -1 3 -2
913|143|1014,514 663,539,27,train 921,337,25,-hen 557,326,27,-snowman 433,137,26,whale 920,116 779,230 863,501|0 1 -3 4 5 -2
914|186|113,552 576,388,24,-teapot 907,174,29,drummer 336,503,30,-clock 922,562,24,whale 502,590 345,67 628,614|0 2 4 -1 5 -3
915|175|662,308 936,543,25,-teapot 289,241,26,drummer 923,201,28,-clock 543,115,25,-train 67,413 110,245 456,473|0 -4 2 -6 -1 -3
916|186|658,405 335,150,26,-snowman 260,405,24,train 851,114,24,-teapot 891,500,27,-whale 97,150 120,500 404,588|0 -1 2 -6 -4 -3
917|189|358,216 882,352,25,-teapot 878,571,27,train 519,480,26,-whale 968,125,30,snowman 774,119 610,63 210,589|0 4 -1 2 7 -3
918|190|942,537 465,359,25,-clock 149,122,28,snowman 736,112,26,rocket 702,571,27,hen 161,461,29,train 750,348,28,-whale 289,306 422,566 411,133|0 4 -1 5 2 3 -6
919|178|797,116 435,454,30,-drummer 887,503,30,hen 257,229,29,whale 681,298,24,-train 172,557,26,snowman 648,98 117,339 658,525|0 2 -1 5 -7 3 -4
920|171|644,450 122,512,29,-train 970,399,24,-teapot 416,451,27,drummer 657,214,24,-snowman 215,69 656,631 318,160|0 -2 -4 3 -1 -6
921|237|109,556 839,127,30,hen 313,234,26,snowman 387,480,27,-whale 823,438,26,-rocket 591,198,28,teapot 991,591,26,train 1050,97 141,144 956,263|0 -3 2 5 -4 1 9 6
922|152|274,381 681,300,30,drummer 186,556,24,-rocket 450,285,25,-whale 918,294,25,-train 1031,88 92,336 614,114|0 -6 -2 -4 1 -3
923|205|562,343 758,340,26,whale 177,382,26,-snowman 161,135,29,drummer 459,144,28,-train 835,126,30,teapot 369,384 66,531 983,534|0 -2 7 3 5 1 -4
924|196|185,413 599,535,30,hen 562,262,25,-train 345,203,26,-whale 966,157,29,snowman 418,592 271,571 79,129|0 7 4 1 -2 -3
925|201|935,594 583,199,27,clock 733,438,28,-teapot 484,501,29,-train 983,341,24,snowman 209,535,29,hen 354,364 406,65 848,128|0 5 -3 1 4 -2
926|184|750,364 951,498,28,-snowman 372,374,27,rocket 623,548,29,-train 154,307,25,-whale 934,129,29,-drummer 1056,280 446,603 420,124|0 -8 -4 2 -3 -1 -5
927|163|272,377 482,259,28,teapot 706,288,28,-rocket 699,563,24,-hen 168,596,24,-clock 196,137,30,-snowman 863,456 426,552 602,68|0 -4 7 -3 -2 1 -5
928|183|997,595 467,534,26,drummer 231,151,29,teapot 785,436,30,-clock 783,146,29,whale 459,276,28,-train 252,378 1009,395 832,613|0 -3 1 -6 2 -5 4
929|189|252,218 877,310,29,drummer 236,433,27,hen 619,497,25,-clock 463,348,26,-whale 272,633 1016,572 428,593|0 -4 1 6 7 -3 2
930|171|646,364 349,289,28,teapot 897,415,29,-whale 693,557,25,-snowman 403,508,28,-clock 144,398,27,-train 474,135 213,124 170,571|0 -3 -2 -6 1 -5 -4
931|154|269,559 403,317,24,-train 615,302,27,-rocket 868,252,28,hen 182,313,29,whale 710,626 75,66 604,79|0 4 -1 7 3 -2
932|192|387,381 158,215,25,-train 653,438,28,drummer 983,201,25,-hen 911,548,29,-teapot 186,477,29,-clock 442,229 359,593 478,548|0 -1 -5 2 -4 -3 -6
933|223|985,592 294,546,27,drummer 143,118,24,whale 746,375,28,-clock 761,129,30,hen 1008,317,27,rocket 499,274,25,-snowman 119,462 687,577 582,463|0 -9 1 2 -6 4 -3 5
934|195|402,296 742,350,24,whale 117,427,28,-hen 324,574,30,-rocket 938,225,24,-teapot 896,496,25,-train 412,93 182,99 258,245|0 -6 -2 -3 1 -5 -4
935|159|358,108 1010,558,26,snowman 604,393,30,-train 1010,299,26,clock 802,525,25,-drummer 560,143 415,535 578,588|0 -5 3 1 -4 7 -2
936|162|438,581 248,174,24,-hen 630,258,25,train 120,350,26,whale 363,343,25,-drummer 950,206 106,72 576,435|0 -4 3 -1 6 2 -7
937|143|453,178 905,498,24,rocket 630,331,30,-teapot 467,507,29,-drummer 198,531,24,train 374,337 929,162 703,582|0 -2 1 7 -3 4
938|208|106,285 843,469,30,teapot 331,393,26,-hen 841,218,24,-train 137,559,27,snowman 552,358 1011,104 190,131|0 6 -3 1 4 -2
939|186|720,186 441,403,28,-train 732,484,30,-snowman 924,130,26,-rocket 148,143,25,-hen 392,175,30,drummer 332,550 1003,339 217,367|0 -3 -4 5 -1 -2
940|175|194,523 943,113,26,drummer 536,481,30,clock 716,230,26,-train 313,320,25,-hen 745,504 155,113 926,629|0 -4 6 1 -3 2
941|258|204,144 604,471,28,-drummer 675,227,29,-teapot 846,428,27,-snowman 324,409,26,rocket 991,180,27,clock 139,579,25,train 127,392 923,586 1036,537|0 5 -3 8 6 4 -1 -2
942|180|357,559 348,338,28,-train 980,390,30,clock 802,131,28,-whale 1016,134,24,rocket 94,232 585,85 516,428|0 -1 5 6 -3 4 2
943|193|666,264 380,328,29,rocket 968,231,30,-snowman 677,572,29,-whale 912,451,24,-clock 151,381,24,-teapot 676,101 272,505 281,140|0 -4 -2 -6 1 -5 7 -3
944|163|271,437 704,490,26,-clock 174,121,27,-whale 720,231,29,-train 461,249,27,hen 245,614 125,321 91,551|0 -1 -3 4 -2 6 -5
945|227|850,525 320,377,24,-rocket 162,126,29,drummer 841,260,25,-train 208,578,26,snowman 548,551,29,clock 612,317,28,-whale 376,632 519,161 1001,155|0 -6 5 7 4 -1 2 8 -3 9
946|185|754,377 465,189,27,teapot 123,292,26,-drummer 926,209,25,-clock 902,554,24,-rocket 189,624 147,68 712,113|0 -3 -7 1 -6 -2 -4
947|192|319,465 605,404,26,teapot 378,198,27,hen 116,115,24,-snowman 804,563,24,-drummer 581,109,26,-train 952,310 127,339 175,624|0 -8 -4 1 -5 2 -3
948|182|324,274 611,383,24,teapot 119,128,28,-rocket 851,480,24,-clock 419,541,30,-hen 1056,111 248,637 135,478|0 -7 -4 1 -3 -2
949|178|1007,191 556,241,28,-drummer 384,385,26,-whale 148,460,27,snowman 594,566,28,hen 1008,492 762,450 367,89|0 4 -2 3 7 -1
950|211|170,592 442,142,26,teapot 525,512,29,-train 830,125,24,clock 252,410,26,-whale 741,567 123,177 859,605|0 -4 6 1 -2 3 5
951|175|101,482 510,279,25,-clock 526,496,28,hen 768,222,28,teapot 245,325,29,-train 497,105 273,606 80,138|0 7 -5 3 2 -1 -4
952|195|841,581 417,248,25,-drummer 639,497,29,-teapot 829,125,30,snowman 904,382,30,-rocket 166,188,29,clock 120,532,29,whale 430,536 607,81 1039,247|0 -2 6 5 -1 3 9 -4
953|167|870,214 392,441,25,-teapot 601,515,25,train 179,167,29,rocket 636,231,29,-drummer 181,569,27,hen 764,83 392,114 124,406|0 2 -1 5 8 3 7 -4
954|199|112,127 976,495,26,teapot 284,564,28,snowman 322,235,25,-hen 829,240,24,-rocket 1050,193 180,335 922,81|0 7 -4 1 2 -3
955|188|986,282 406,432,26,-clock 664,430,28,-drummer 316,151,30,teapot 934,535,29,hen 148,492,27,train 547,300 113,128 574,583|0 4 8 -1 5 3 -2
956|240|776,226 416,124,30,-hen 880,417,27,-drummer 278,370,25,-train 547,541,25,rocket 992,219,30,-whale 146,574,25,-teapot 679,104 742,592 377,560|0 -5 -7 -1 4 -3 -6 -8 -2
957|207|136,245 957,264,26,hen 492,224,25,-teapot 265,589,26,rocket 620,574,24,train 298,362,25,-clock 794,88 679,348 666,148|0 6 1 -2 4 3 -5
958|175|199,143 220,342,24,-train 491,468,26,-whale 429,211,28,-clock 840,570,28,teapot 296,562,25,rocket 850,145 90,525 685,181|0 -3 8 4 -2 5 7 -1
959|239|282,570 472,287,29,-teapot 233,344,30,-train 887,284,25,-rocket 717,515,28,-hen 998,504,27,whale 92,84 540,590 1015,177|0 -2 6 8 -3 5 -4 7 -1
960|227|726,448 438,184,29,-rocket 498,489,24,clock 961,539,27,-whale 230,323,24,-train 993,86 82,580 649,284|0 -1 -4 2 -6 -3 -7
961|229|995,213 339,249,26,-snowman 675,130,26,hen 485,558,24,train 245,536,26,-clock 88,598 810,318 243,105|0 -6 3 -4 5 7 2 -1
962|188|1007,506 214,572,30,rocket 487,390,25,-teapot 301,277,27,drummer 736,406,27,-whale 563,143,25,snowman 89,328 913,389 873,634|0 1 3 -2 5 -4
963|166|1004,546 238,434,29,clock 629,423,29,-drummer 450,260,29,-snowman 186,202,27,train 743,208,26,rocket 431,578 812,522 484,65|0 7 -2 1 4 -3 5
964|166|546,105 782,346,26,-drummer 288,561,28,whale 568,435,25,-rocket 911,152,29,clock 753,604 115,382 446,295|0 4 -1 5 2 -3
965|184|494,597 673,406,30,-drummer 927,290,25,clock 254,355,25,-train 172,117,25,rocket 103,632 338,518 649,92|0 -6 5 -3 4 2 -1
966|213|273,356 638,438,26,whale 475,258,26,drummer 903,170,29,-teapot 870,561,28,-train 191,141,26,-snowman 63,411 85,624 684,232|0 -6 -7 1 -4 -3 -8 2 -5
967|238|645,434 245,219,26,-train 875,339,27,drummer 455,147,29,-whale 133,570,24,-rocket 917,574,30,-hen 1047,123 551,591 434,535|0 -1 -4 -5 2 -6 -3
968|181|143,565 542,173,30,whale 764,363,26,-hen 494,413,29,-train 960,261,24,teapot 901,550,25,clock 765,170 330,184 401,608|0 1 -2 4 5 -3
969|174|878,125 147,312,27,hen 727,269,26,-clock 457,333,26,-train 892,439,27,drummer 145,631 513,154 651,74|0 4 1 -3 6 -2
970|155|918,234 166,493,26,drummer 386,496,25,-rocket 478,118,29,snowman 606,419,25,-train 544,583 236,335 210,74|0 -4 5 -2 1 -6 3
971|158|676,412 473,367,28,snowman 804,117,27,-clock 324,164,28,-whale 831,541,27,-rocket 68,135 468,554 552,179|0 -4 -2 -3 1 -6
972|178|882,527 778,345,25,-hen 261,543,24,drummer 589,428,24,-snowman 309,136,28,train 924,169,27,teapot 419,483 82,171 1027,353|0 -3 6 2 4 5 -1
973|187|599,534 665,321,27,-snowman 423,349,24,drummer 893,488,29,-rocket 217,297,27,-train 355,565,27,-teapot 121,137 1006,70 754,631|0 -1 -4 2 -5 -3
974|189|251,566 856,401,25,-hen 778,178,30,teapot 358,323,28,-drummer 177,184,28,snowman 986,576,24,train 178,422 1030,302 620,350|0 -3 4 2 -1 5
975|145|314,403 616,199,28,-clock 595,505,30,-rocket 127,113,27,-drummer 370,190,25,hen 769,397 252,559 113,529|0 -6 -2 -1 4 -3
976|188|892,366 352,242,29,drummer 828,144,30,-train 276,498,30,clock 132,287,25,-whale 1047,419 583,112 109,633|0 -2 -6 1 -4 -7 3 -5
977|166|817,471 537,309,28,clock 989,313,27,-drummer 301,282,29,-hen 279,563,24,-whale 747,228,26,-snowman 132,485 899,600 66,301|0 -7 -2 -5 1 -3 -4
978|201|1015,453 382,395,25,-rocket 757,350,25,-train 274,115,24,clock 135,533,27,whale 815,112,27,teapot 516,104 99,84 842,577|0 8 -1 4 3 -6 5 -2
979|204|219,418 650,537,25,-train 997,480,30,-drummer 231,120,25,-hen 522,347,28,snowman 70,622 279,565 97,276|0 4 -1 -2 -3 7 -5 -6
980|178|148,576 576,243,30,-train 250,152,30,hen 889,182,24,snowman 932,407,28,teapot 374,366,28,-whale 421,553 866,567 131,354|0 -8 2 -1 3 4 -5
981|201|998,143 157,479,26,clock 228,211,30,drummer 803,378,30,-whale 553,243,28,-train 366,538,25,snowman 917,525 726,603 362,332|0 -3 7 -4 5 1 2
982|205|407,311 867,572,30,-hen 674,348,29,rocket 764,122,27,-clock 563,540,25,-snowman 173,552,26,-train 398,160 1029,446 933,219|0 2 -1 -3 -6 -5 -4
983|186|999,328 658,362,28,-train 632,124,30,teapot 438,483,27,-hen 199,563,28,drummer 867,560,29,snowman 793,228 170,296 847,339|0 5 -3 4 2 -1 -8
984|242|449,235 198,492,24,-drummer 999,372,24,-train 982,141,28,-teapot 246,176,29,-rocket 534,458,27,hen 912,602 722,420 157,331|0 -2 -3 -4 8 -1 -6 -7 5
985|217|355,450 132,403,29,-drummer 772,153,30,-snowman 585,321,29,whale 319,169,28,-clock 827,448,27,-teapot 910,624 1011,193 474,92|0 -1 -6 -5 3 -2 8 -4
986|201|439,318 847,145,26,-rocket 142,392,28,-train 996,390,24,-clock 499,557,26,-snowman 641,334,28,teapot 296,112,27,-hen 894,588 659,151 274,550|0 -4 5 -3 -1 8 -6 -2
987|204|404,255 672,370,30,drummer 956,221,27,-snowman 148,122,28,-clock 368,562,30,-rocket 133,400,27,-whale 1047,637 879,396 334,106|0 -5 -4 1 -7 -2 -3
988|213|515,312 209,508,27,-whale 640,524,30,drummer 153,269,29,-train 726,180,24,-rocket 412,619 977,608 377,164|0 -7 -3 -1 2 -5 -6 -4
989|178|826,354 549,303,28,hen 196,182,28,-clock 935,522,24,-teapot 1003,186,25,-train 76,590 345,92 847,94|0 -4 1 -2 -3
990|208|530,489 225,128,28,-snowman 702,354,28,drummer 958,346,30,-whale 252,371,28,-train 66,571 1041,605 241,593|0 -7 -6 -3 2 -1 -4
991|189|479,104 723,138,26,teapot 976,395,25,rocket 770,485,29,-train 544,301,29,-clock 195,319,28,hen 977,159,26,snowman 393,461 584,630 269,554|0 -4 1 6 2 -3 8 5
992|175|949,391 440,517,28,-drummer 667,182,24,clock 278,318,30,-train 657,567,27,hen 138,534,28,teapot 396,120 207,153 637,342|0 4 -1 5 -3 6 2 -8
993|187|739,342 928,545,29,-hen 373,547,30,-drummer 543,169,28,whale 204,130,25,-snowman 324,316,27,clock 795,123,29,-train 661,624 81,322 1029,148|0 -6 3 -4 5 -2 7 -1
994|205|319,118 537,116,28,clock 535,485,28,-drummer 278,455,25,-hen 772,203,27,whale 746,581 92,524 316,287|0 1 -2 4 5 6 -3 -7
995|158|835,131 660,235,26,-hen 379,390,29,-clock 283,130,30,drummer 660,517,29,teapot 369,634 1056,593 1036,218|0 -1 4 5 -2 3
996|169|101,348 317,217,28,-hen 980,439,25,drummer 956,161,29,teapot 588,191,24,-train 428,69 175,535 91,131|0 -1 5 -4 3 2
997|176|890,558 666,424,27,-snowman 919,267,27,rocket 319,239,27,-clock 449,541,27,hen 433,112 225,556 104,172|0 -1 4 -3 7 5 2
998|197|960,106 953,352,28,clock 673,517,30,-rocket 400,557,30,teapot 506,357,26,-snowman 63,66 927,617 394,210|0 1 -2 6 3 7 -4
999|175|738,371 485,566,26,-hen 252,386,27,-drummer 558,111,25,-train 907,538,29,-whale 799,163,29,snowman 175,216 468,387 1025,155|0 -4 -8 5 -3 -2 -1
