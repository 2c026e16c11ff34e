valley,ground,houses,peak,budget,surveyor's price,water left
1,becbd652,9de3dd6d,170,219,175,925001
2,4676dd8b,2c59d274,360,287,229,1082554
3,b3e80fb8,96742264,240,162,129,855144
4,a9ad78d0,81675b2c,270,154,123,935321
5,010fda0d,3a4ca2cc,380,285,228,625435
6,a5c2df52,22db675b,350,195,156,846534
7,889386cf,856944e0,370,197,157,1061617
8,3a81fcaa,155c4ea0,90,160,128,305496
9,9e0cee89,ee3d9ce9,280,127,101,931930
10,d687a258,b297be26,220,363,290,332624
11,28d5731a,0aa125c2,500,310,248,1079864
12,b230f98a,32c81621,230,197,157,581531
13,ccf35363,0da7f7a2,570,202,161,1840345
14,67b10c86,7eb264af,460,402,321,1780899
15,499c21a0,f4d02c8e,140,165,132,331652
16,fffa459b,ac676181,400,190,152,923214
17,2f46d0cf,2a984a79,340,184,147,884732
18,1febd7d3,e2f9df58,180,143,114,751297
19,86cbc5a7,f75e8596,180,170,136,620897
20,5742641f,61d131ea,380,303,242,2814064
21,ac64554a,20553078,130,158,126,618355
22,bfdedefe,159ba18b,280,202,161,872075
23,973b7eca,11f1ecf1,340,250,200,5673198
24,1ce700e5,ab6fd689,540,300,240,1274432
25,b9251f79,13346d2b,340,252,201,1503222
26,004a202b,962d8666,360,233,186,769849
27,b037c1e5,24a53c62,320,204,163,1612246
28,cbbf12ac,dd13040b,290,245,196,829835
29,166658f0,afaf9c21,600,227,181,1794814
30,38bab615,6088edd2,320,219,175,961565
31,d80694d1,132102c9,360,263,210,1268140
32,676471ee,c0351db9,240,214,171,654695
33,a3b32d36,88a0513c,250,172,137,750279
34,a289a5eb,3ddec279,530,175,140,2330618
35,999e06e3,edd42a11,270,182,145,1051114
36,bd3aa56e,caa00468,270,220,176,921891
37,c39c69b0,5f16fbd1,210,187,149,717921
38,211491b1,892fe364,300,178,142,1078645
39,a66bc636,a77d4007,400,303,242,1797803
40,7de81e8b,dc3cc69a,210,135,108,740142
41,1bad931f,3276fd16,180,240,192,617059
42,34151ac4,736e94b5,220,147,117,707404
43,b3f047d0,9b5a639a,370,165,132,1683556
44,21de421c,bac22c11,180,183,146,637785
45,e4514555,601438a6,230,154,123,693567
46,ef16acf8,72d9243a,360,193,154,1363813
47,c26b5fda,21b2d3c0,360,290,232,917311
48,6b9ee5d5,8eee1ce6,380,267,213,1082135
49,6e942d15,ea14f1ca,550,173,138,5577203
50,67c84b5d,0369d0c0,370,252,201,1227220
51,703858b8,639e854b,140,235,188,425903
52,bb34ff63,c5b3dba4,360,187,149,1049990
53,64ab8895,98a29e26,240,130,104,863100
54,de9caceb,14b0ae8b,380,278,222,822968
55,5c08c0ec,9f99d93e,460,199,159,1620405
56,f5dafc1d,0023d33f,330,270,216,522603
57,559a4c15,78104555,230,212,169,624013
58,28e36909,841c6140,160,160,128,1193948
59,739b8854,a54a4aad,250,247,197,1748491
60,760e6a40,dc25c714,210,319,255,695342
61,43a7c771,2e1ddea4,270,207,165,1565632
62,d89f37ad,777b4928,250,253,202,503312
63,eebf9c35,efb48e44,320,203,162,1265258
64,356922fc,52a4dd71,150,215,172,733870
65,54743621,8f0f23b2,250,314,251,2562895
66,6b1509ad,f0aa658a,350,267,213,774923
67,55c35a0a,0764e5b6,410,273,218,1277533
68,c434688e,0e9c7f86,220,175,140,756089
69,d3f29976,9df169ab,220,257,205,1589446
70,50e80ba4,0d023f9a,190,185,148,652220
71,e9af170e,28314f0a,370,199,159,1085169
72,70248966,141c46f6,180,270,216,592775
73,24f4379b,8a6a3893,180,197,157,370335
74,7867ac71,b6583db0,390,214,171,1456536
75,6f8720d4,ec7f9fb1,350,168,134,1212901
76,8eb8c341,b4d3f4a3,300,190,152,971714
77,ce90c7d2,552da891,370,245,196,2019452
78,15f1f217,d851c8a0,400,195,156,1095695
79,d88a5205,620691d3,170,163,130,683770
80,f133571e,af93b801,430,168,134,1374975
81,320aa23a,f02c4ff6,280,280,224,605398
82,d41ef45c,276d3e23,100,179,143,471761
83,0ae8aa3a,c7e0bc42,130,264,211,783038
84,c0c5ff36,a0976fb9,170,203,162,511489
85,4647eaa5,b986e75c,180,243,194,675872
86,4985aaa1,10ff5e04,410,238,190,1527116
87,7f6161af,77a5d378,350,252,201,842210
88,947bd730,98196576,290,257,205,1141204
89,cfea470f,4a876f42,360,234,187,1082336
90,5ca6947e,7e698f30,200,100,80,887336
91,033e950b,095bf3bd,330,490,392,290403
92,adc4a507,180b3df4,270,184,147,976865
93,3a3497eb,20775648,230,180,144,518340
94,8b8020f7,3b54f45e,390,224,179,1420893
95,89171ef9,e01dbcd7,520,162,129,1818266
96,25b2b767,a7a70053,380,195,156,1058793
97,94fd74e6,e4a00f74,360,225,180,1765851
98,975a119a,f3383cc7,180,127,101,488574
99,2fcc49b6,74698898,270,153,122,1029676
100,ccdcd696,82a43c75,220,198,158,743889
101,18729720,5d0a0fae,160,99,79,428777
102,daf18f69,56467260,180,194,155,453429
103,0076e0fd,ca6b9938,340,163,130,1260382
104,76b69ca1,a30d3484,220,109,87,937396
105,9d317a88,5ff5c093,170,118,94,1027118
106,e36248b1,36560737,110,127,101,452702
107,0c072057,657784d1,380,275,220,1181433
108,3408efa1,cb28fbd8,550,227,181,1905517
109,28dd897e,54f6ce97,330,213,170,1120491
110,7241345f,64458999,110,173,138,467340
111,c1ffbea0,65cf2971,400,173,138,1409724
112,15abe57a,b80f0f6b,260,142,113,1108206
113,262a28f9,7ef4c16c,230,217,173,1221282
114,82ab524e,599793b9,150,158,126,705274
115,0659629c,773bc392,280,258,206,683217
116,f5a8cf17,a5ebe9c3,350,213,170,800535
117,fd83759b,38e55caa,850,135,108,2273166
118,f6620482,ebd156bc,230,182,145,668850
119,6622bc3b,48b7b392,260,263,210,465655
120,09206af0,566cc79b,340,137,109,1952569
121,e20fb3d4,17448c0a,460,283,226,869541
122,5e1750ab,f90e71cc,290,249,199,892811
123,c7911eac,373e1063,360,264,211,1127402
124,609fb3ba,7a5f580b,360,245,196,1091894
125,4c31f4a2,74828849,420,322,257,826276
126,3f12ad60,3127b49a,450,179,143,1190337
127,cf8861e6,55708591,450,214,171,1027038
128,13e8d3ea,a5749333,280,159,127,701134
129,9f90bed4,0f9cb9cc,130,170,136,322106
130,a30ba94c,6fc45446,430,187,149,1272575
131,9a6221c1,318e0595,380,249,199,2021911
132,a828b32f,78a98090,370,197,157,1364714
133,82e9bf94,70c1a84b,140,160,128,622479
134,34fb65a1,764d421f,420,235,188,1056829
135,c7a6b301,41f7f3e7,310,230,184,982775
136,80afd445,03e5f1b0,270,183,146,846898
137,740a158d,8fb1ae9d,390,209,167,1720549
138,c88addb5,a7345448,180,150,120,550066
139,832425d4,d5aa326c,400,224,179,1390821
140,109a7b88,497b7837,350,217,173,1011268
141,8d227f36,2398ba01,330,179,143,862981
142,71b986e7,4891bd47,120,122,97,511060
143,c2898139,82ea7518,260,203,162,799842
144,32d4c917,2fac22bf,340,245,196,704415
145,332e2455,d1581699,230,340,272,468218
146,774debb7,e86d52b2,990,182,145,2483043
147,0eae2840,b9befb91,200,242,193,523642
148,f7c63e9a,c9d133f0,130,132,105,482742
149,06d0ee88,2d5eeded,230,167,133,661502
150,c45d2b03,f856c506,340,323,258,840437
151,c21c380b,788b9e42,490,315,252,5804009
152,281963cd,e50796da,300,215,172,2484816
153,991cac63,fdf78f6d,100,172,137,603012
154,937a561d,b7299876,290,239,191,891684
155,288c8829,0a14af91,110,160,128,717834
156,2f40cd24,27ef83ad,230,142,113,771300
157,504dea29,52a1bc71,340,304,243,859178
158,a70888e7,404addf0,270,139,111,1078885
159,b7def0c0,7d3067ee,150,243,194,794133
160,f4dc6059,5de30164,420,234,187,1168216
161,4147c177,8c167d84,390,230,184,786753
162,6ce8a613,44f93e4a,160,103,82,890874
163,8c4325f6,e3015c3e,190,162,129,507671
164,b6612cea,f4b99d6b,160,175,140,594439
165,632195b7,989c8f72,450,247,197,831992
166,bdbece35,f8e2d5d3,130,175,140,1502048
167,106e7e1c,22a70ffd,420,214,171,915851
168,555435a7,ad2eb9b7,340,195,156,1669467
169,6d96d581,d2881fb5,380,229,183,1247156
170,7e3ec52a,1c11c816,300,250,200,479697
171,e0786821,56472909,290,197,157,918044
172,2ace4ef1,4de432d6,220,162,129,892232
173,2af37270,20b05421,220,267,213,635802
174,bd2d4150,15dd267b,200,193,154,744588
175,9115636c,51c4c093,130,269,215,644545
176,7135b541,2d6e7e0d,180,144,115,599326
177,a5008b97,350138da,310,174,139,1031811
178,7dd8966e,b7b0dd7c,200,225,180,815757
179,890e1d08,4f2bf618,250,147,117,1160070
180,802f671e,6cd89586,110,144,115,591290
181,78eeb8d1,500759eb,420,230,184,1135239
182,761eeb95,4ad0ab19,170,208,166,563789
183,7ac8f3bb,d6f1e8ee,340,222,177,844184
184,4614f5c3,50e2db91,290,233,186,978913
185,10066212,08a95173,450,159,127,1563032
186,93bf6cf1,f7f8a9ea,550,225,180,1885136
187,424a94af,3db1b975,520,152,121,897438
188,86df975d,a4438eab,280,280,224,1024210
189,51ef0c82,9d28bbd2,380,204,163,1123190
190,cfad1707,9eaa542c,360,343,274,3259033
191,cb994006,35af73ac,270,204,163,870407
192,8ef4dba3,7cb099dc,100,167,133,642060
193,f1465411,96949127,390,197,157,1157852
194,68d5e8aa,cef455f0,140,189,151,471110
195,a4cbfb3a,ae23f803,330,182,145,1132846
196,d759074f,3af9add7,380,254,203,992127
197,841bfbd8,413b3823,270,234,187,775710
198,137d02a2,4d1097ec,360,520,416,1281720
199,a1797054,1eef4d6a,330,217,173,1394671
200,f57be308,e5a39852,360,188,150,1184289
201,9b92bace,51b94d01,340,223,178,1431865
202,6d8a5d8c,3de085b1,100,208,166,274815
203,fe584ee1,7dd22920,90,95,76,285807
204,75e9dd06,1def3069,510,217,173,1256463
205,067ddc30,ec6f8c08,290,150,120,1010750
206,36ce4a94,24b8dd32,270,168,134,957725
207,916e17b3,24b3e9ae,300,172,137,1304188
208,8c1ea110,12ca83b4,330,258,206,1303265
209,818d25e9,45125697,260,345,276,1132832
210,28e0d5bd,87a6442f,350,304,243,837585
211,2d3e25dd,310d6e84,210,152,121,570165
212,ab955dcc,21ebaba6,170,180,144,646229
213,11ef8314,e672a416,360,302,241,811122
214,c4b201ff,dc3155d8,500,190,152,1409610
215,e1af6bae,47e17ce2,420,257,205,1123579
216,4fd4ac43,95e7ca8e,140,224,179,567179
217,e27aad5c,17421ec2,130,182,145,654955
218,e2ec0155,7ab51e1c,590,262,209,2094377
219,b8d5113e,0b4d5183,570,240,192,1881111
220,c9ffe27c,422092f7,270,172,137,984955
221,1ddb0b20,fecdb4da,450,185,148,1463505
222,1caebc9f,2e273b28,250,292,233,1289313
223,43ad05de,075111e3,370,187,149,1426992
224,4c095d01,8a8ae0f1,340,193,154,860704
225,726abc01,84905ffe,590,184,147,1761413
226,8269fd69,92b46660,360,228,182,1352724
227,05b0cd11,919bfb6e,290,162,129,982789
228,aa42bbd3,eccd08c2,350,245,196,1372775
229,850e7b3c,ca28f532,340,157,125,733880
230,3c6354b6,8a8aae49,220,118,94,1073772
231,cb950952,23948b72,210,145,116,1312973
232,355cbc79,d93927c9,470,237,189,1517314
233,9066b41c,65b5a942,490,185,148,1526547
234,cedbd4c7,9c9fa06a,300,184,147,1219975
235,44ab2130,07703998,200,200,160,896294
236,5b304151,16c7e906,350,239,191,876392
237,4330a314,5107caf9,370,183,146,656095
238,18b5961e,3de90703,110,124,99,594942
239,2663a0b7,7695847d,300,178,142,966153
240,52d75f31,5521ae95,380,293,234,1396148
241,5ce8df35,a042ffa4,300,238,190,790515
242,56bfb960,ee5be76f,390,325,260,1826365
243,f34caf65,61be8e2b,250,172,137,1216738
244,ca635fa8,554a430b,510,407,325,990964
245,da1cecf0,751867a6,410,268,214,1086245
246,04c8c09d,00f9401f,350,269,215,1023453
247,b0473427,0564c2c1,330,215,172,578285
248,293cda61,1bc3fb8e,120,142,113,531750
249,fbadf508,2d86fe3a,420,209,167,1416757
250,7f1524e8,d745f078,340,237,189,999456
251,26256c35,13253aa8,220,132,105,731436
252,302e4e55,d209efd7,430,218,174,1177530
253,55ec3366,7fa8b80a,200,168,134,852686
254,b2f270a4,6ccfaaf8,440,265,212,846723
255,32196fd9,136b5d8d,360,163,130,1229700
256,c975923d,cda90158,270,185,148,1277810
257,3215244f,bb86dc5e,330,212,169,1054009
258,d83d8d82,96585d76,380,199,159,1124017
259,78fb8e23,6535ee83,470,240,192,787698
260,19e702dd,e8d2f6e2,510,257,205,1129145
261,6e406fca,4f343e9d,130,139,111,502978
262,4dc90b42,5409a935,390,198,158,1093631
263,d082903f,d59100b2,270,357,285,1576962
264,1b9b552e,3ef1849d,350,298,238,1156803
265,c5394bef,c4c52de6,140,125,100,488833
266,0cc4c11e,4a3a67b7,280,269,215,650599
267,398e6e33,f4ab89c0,450,222,177,1489150
268,c7e9da6c,ad949a88,480,260,208,943722
269,74047cba,bd84f31d,380,300,240,1058268
270,9fb3236e,370ddcf0,280,242,193,653907
271,7f3c159f,299e61d0,290,185,148,1176097
272,f6249563,3d546a60,380,292,233,1266255
273,70c437e8,65c24bdc,290,178,142,847621
274,36d5804e,9c134e0e,450,303,242,1760020
275,2d04905c,eebe4f88,340,234,187,1034934
276,0dcfb919,c4f46b19,420,224,179,1032286
277,5982695d,75e4a6a3,420,214,171,939492
278,02346a58,2979ad09,300,198,158,777542
279,5ea613ef,a3a0b81a,190,242,193,399034
280,a9eb8dc7,4d243b5c,150,219,175,481565
281,435357f8,a4ffb49a,270,219,175,1254908
282,26f128ea,03567902,350,335,268,686189
283,16ced2c2,b8d79d7f,180,159,127,479884
284,c759d362,d3eede6e,390,205,164,992921
285,800db042,a7abab3e,360,244,195,898164
286,9e80fb41,6ac9e777,300,170,136,1096738
287,97305da6,fa0c4f2c,400,255,204,1145846
288,5e9a9e6f,1c7564c2,220,164,131,834555
289,3abd35d2,2327738d,270,279,223,503531
290,bec33d51,50be7bb0,440,278,222,756368
291,ed875bb9,8681219a,170,128,102,465538
292,c7261a99,8e0e0fbc,210,170,136,693131
293,e7584113,729daf7f,490,169,135,1400662
294,1c2f8552,009b7b28,230,177,141,828415
295,d31c2189,377328d1,210,149,119,707547
296,d0fa01bf,9ded13cc,350,185,148,1259824
297,6c0281a3,c7c43f5b,450,172,137,1134027
298,9c5fe733,60cbc6dd,470,198,158,1406774
299,2096166e,877acf42,330,255,204,933287
300,48fbcb47,176de906,320,232,185,1255818
301,e3220bcd,043a0582,100,119,95,663897
302,e65f3cbf,60a4ba54,400,373,298,1968512
303,ea561759,5e3c8e07,360,215,172,987901
304,c17c730f,7d2b71e7,380,269,215,638893
305,f01750a2,8186ef3b,350,289,231,643515
306,2bb3c9df,44fc89f3,320,213,170,884155
307,ed06b3a6,4269bb87,360,210,168,1084386
308,3590cac5,cba8cdfd,180,178,142,637249
309,6bbf7e17,ed7e93a9,170,239,191,634064
310,a7313297,4e9a3fa3,320,223,178,1024529
311,2a158ca6,d33234a7,190,174,139,656823
312,785360e9,78d43480,330,269,215,772500
313,22cd48a8,3a77303c,370,217,173,1796193
314,6902e226,20d92a81,330,207,165,1013619
315,4d917723,4c453ecb,200,173,138,586520
316,ddda15ae,7f1aef62,410,179,143,908574
317,410a0152,bfb0e5a7,380,253,202,1877409
318,5af310ad,651b75b1,270,162,129,822401
319,8d3906c2,89bea068,550,243,194,1150955
320,ae8ac836,913dc64d,210,239,191,897348
321,2eb981bf,e636f7e6,290,232,185,3052787
322,33dd5a83,7988ce07,400,274,219,2123998
323,c2691089,5aa913cd,490,184,147,1188735
324,54205fd5,a65a0326,370,193,154,923718
325,7c54d650,820720a9,380,254,203,1086914
326,bd92eaf3,aa099edd,290,169,135,1086574
327,7d440628,5750aee7,460,368,294,6377979
328,4ec95579,6cc077e2,320,198,158,880406
329,01a017d8,7a4224f9,240,234,187,616317
330,262eb453,a003c443,440,169,135,1028459
331,bfb78a2a,dd1bd953,240,185,148,591049
332,0817abee,2e995a15,130,135,108,681707
333,55d0c8bf,7c925d73,190,147,117,942532
334,bfd2dee6,8038e4e2,170,157,125,525786
335,16fb68ab,beb1e11a,250,193,154,811439
336,ba785118,215936c9,370,258,206,655117
337,41247df6,b6e0e2ab,200,199,159,733216
338,cc6d269b,7a51f039,340,240,192,676275
339,f38639bc,63570f0c,240,180,144,642207
340,eac8eb29,fbd59ca4,190,159,127,1026084
341,a03d7c63,231674a0,350,182,145,1093535
342,e6607fba,d50952ca,210,158,126,945811
343,c51fa954,2d0dd6f6,390,279,223,918206
344,dcadd00f,38f43f15,240,175,140,885361
345,18f07709,05e83aaf,270,125,100,1150247
346,1700949e,8cbce094,140,227,181,315346
347,fd8b45be,d2393b2f,220,160,128,905189
348,ae9b6507,07d4d29e,100,125,100,535245
349,f6b66735,cb1a11e4,480,213,170,1479809
350,ca784d93,ea5d9a9f,380,200,160,1504644
351,94a64660,d0ec9461,460,444,355,525280
352,ec0cb842,8fe68710,360,198,158,1488205
353,85c176bd,9235db08,260,187,149,975592
354,89c24ce0,bdce0a79,290,234,187,751349
355,c1bc4925,557b8946,220,207,165,470311
356,4b2a78e9,df9876b7,370,250,200,1558208
357,2a8c24db,0ccf5254,270,134,107,1271192
358,32524c28,119b790a,410,237,189,1311082
359,78053f73,2296a86b,440,165,132,1085703
360,af1c06aa,7eb525ce,200,160,128,913756
361,b23aec01,52b0b154,130,227,181,884552
362,d00f5a23,0c0b9b84,110,177,141,540673
363,9cd5871c,66e148d7,270,208,166,749181
364,e6f0409a,42f93c1d,400,393,314,786006
365,a24798f4,154b08ed,350,195,156,830711
366,9a5b8c4b,1cf8c25a,270,275,220,1268355
367,638393dc,ec911f95,210,257,205,742098
368,01b81223,4cdb98cc,350,210,168,1245667
369,49120c5e,be79dce8,330,189,151,1200908
370,5d930e0b,3e254fda,220,229,183,672443
371,6df85cb2,8dfdf839,400,210,168,1095308
372,0069f690,14935b48,400,163,130,1280563
373,d637e112,2ec7dd7f,90,302,241,470370
374,a953a574,71d6d424,180,144,115,948822
375,6b5a7940,49e6a4db,170,158,126,849044
376,e2171ecd,b1fee2bd,450,215,172,746418
377,3b7765b3,3a553414,370,232,185,837860
378,91eb7208,9e75f875,180,147,117,766721
379,bf713a88,c6884cac,460,398,318,1253065
380,c949d80e,638d9659,480,168,134,1249933
381,75f046a5,8283f132,190,164,131,685945
382,a8062a56,7f609976,320,143,114,987846
383,c7dd464f,cca97d67,240,203,162,606044
384,8bd619e2,e7f03b23,270,222,177,1013030
385,3aeaaf09,719b676b,240,237,189,795837
386,97b87af3,c81d63e8,180,187,149,529358
387,2bfd153a,9bf01f73,90,138,110,318463
388,82f2b022,09a6d30f,170,202,161,490397
389,94878c6a,b08387a8,310,219,175,975208
390,38ec8ae6,749fa90b,190,168,134,942216
391,09004b94,8b3224d1,370,260,208,727101
392,9e0efe99,af9e4562,340,152,121,1194462
393,5f29b85e,71842edc,140,179,143,587649
394,4db5d775,b4b1a338,160,149,119,817947
395,16e83f77,7f8b5d55,120,147,117,928306
396,f826f742,2d80fc76,270,213,170,720721
397,39352faf,c7be4d65,270,168,134,938658
398,73d03c9e,b6e5e9d0,370,228,182,1677721
399,f787aaca,d0e755a7,130,175,140,317807
400,7f53c4c5,6d974890,370,185,148,1820694
401,0b53da2d,f9a54afe,200,158,126,804212
402,c460397c,788caad2,320,184,147,859667
403,f3e2beb3,3160dcb8,290,247,197,609894
404,9f2f79e6,5bce3926,280,158,126,749847
405,67964659,94548fcc,480,188,150,1380758
406,417d320f,68d59fab,310,179,143,544510
407,fa799378,ac28f222,300,164,131,917197
408,4ac4bd0b,b5f83bfa,260,190,152,1066668
409,3db63977,c2bed4d0,200,215,172,851924
410,46c4bd89,3ab435c5,180,155,124,776321
411,cb333bdd,e278350a,290,164,131,1019841
412,5f6cf682,0ba80ee5,130,144,115,515707
413,6240b6d7,78d7838a,150,358,286,739152
414,4652774d,0c8598f3,520,227,181,1266704
415,1e41cffe,87106aa0,280,315,252,836330
416,0be40044,ad4e4cfd,470,207,165,1173239
417,8fba4958,b16f8296,160,120,96,271191
418,b28a484b,b22ffe46,290,234,187,1042442
419,cfab1fc0,e4426887,320,148,118,829231
420,e62700a7,ff1ea8fc,280,175,140,1280528
421,e10f1b0a,7bc859d4,570,163,130,2294647
422,6d56c0f5,aae52fb4,270,168,134,908000
423,25ff5af7,07b0a065,390,203,162,867658
424,ff005bc9,3e21db43,260,167,133,826726
425,46c4db58,fbfd42d4,230,160,128,805965
426,78ee18b8,a6fb4a36,180,162,129,611855
427,9cba273b,8086813b,200,188,150,514072
428,74c6be5a,4da312df,100,119,95,513211
429,956d92b4,90b8e031,300,148,118,858619
430,77e427d2,69d8383d,100,147,117,643860
431,390c6285,f2f4e4e1,360,218,174,1133325
432,78879cfd,6a3e0a68,290,175,140,919707
433,e4342df8,55058417,360,197,157,841035
434,ba97a159,b498a487,300,242,193,1037790
435,1b25e92a,471e4109,200,340,272,759887
436,0fca3bca,456dd514,250,123,98,1385175
437,d677bf1a,a4927855,330,177,141,873106
438,f6cd40c3,cf9996b3,180,178,142,476409
439,32192afc,e75d2c62,200,163,130,729602
440,b1c4475b,63181cda,320,213,170,777698
441,1fb19ff8,0bebe551,260,163,130,720079
442,0d83dc84,2300e9e8,380,220,176,1012399
443,d3147a78,63e8200f,180,167,133,731970
444,d5387fd7,979dcfb0,230,198,158,916008
445,6b640302,f2905b67,290,163,130,871103
446,898ae813,690cbf70,300,184,147,1134646
447,abeb2ce5,b1bdf3a6,150,170,136,467835
448,bdfb65c9,5db8621e,350,168,134,1173842
449,1a99bad5,72f06afb,160,242,193,405824
450,5beec1a6,206cac1a,360,212,169,1078775
451,717bfac7,0548c4b6,270,187,149,824340
452,064e5571,ab62ba95,110,169,135,512121
453,38a09b4c,e13b3962,390,223,178,1991420
454,70526b99,be9a26d8,280,230,184,935616
455,9fddb032,8b176e97,360,189,151,1266138
456,8bf1c867,f7c3da81,360,208,166,1223365
457,970c1eac,47240378,300,140,112,803722
458,43ab938a,8b8a3307,130,152,121,509107
459,39cbf14b,983320a8,210,170,136,803047
460,2ea014d3,c106509b,180,190,152,416058
461,7f8a8e4d,0c0d362e,280,170,136,1509107
462,b354750c,c783817e,370,218,174,1253160
463,7fad8d73,be3c3659,380,214,171,971576
464,e8a40443,4fed0af4,300,199,159,1245358
465,815e8230,f037ff55,360,218,174,1383271
466,dacf9fcd,1d75982a,350,237,189,1117393
467,e19756f2,4d014a1c,470,237,189,1041650
468,338ea641,2697aa90,180,344,275,388895
469,d1821562,4b3813d8,250,290,232,1037249
470,b53e782a,febbc8be,300,249,199,454328
471,af759de4,bb6b3c4b,290,134,107,886364
472,93317ed8,affe7a59,300,168,134,562147
473,441fcdc6,3f05225d,470,213,170,1201998
474,105deadb,78ae81cb,290,188,150,962459
475,a3b63122,b6a31262,230,222,177,965755
476,2ace2309,6c1a51e1,250,165,132,953732
477,a88e8f1a,15571f49,140,139,111,620713
478,af4c2524,2ea4a748,200,140,112,916286
479,e466e383,57db98ed,120,172,137,502060
480,9a1face3,7145e896,600,238,190,1215818
481,dfc42819,5525fbd5,370,249,199,2094113
482,0649d524,365952af,160,183,146,505986
483,6407b5f5,c22a4d0a,210,178,142,441808
484,2e7b8385,129de24e,190,172,137,857144
485,6a418f41,f85b0452,460,204,163,1340035
486,31c5c568,d43265ce,380,170,136,1317313
487,1076792d,07ffcef7,370,242,193,1778069
488,5c7588b5,d1493973,230,139,111,1207087
489,6ca18e5a,e59e982e,410,173,138,988837
490,6384ecb1,77afe919,150,163,130,595038
491,a03c276c,bf3325e3,280,188,150,1121010
492,79063235,4347b7ce,440,339,271,1034397
493,9fc62181,c8c24ebb,490,400,320,1516015
494,3c6d8db9,de35a8e5,240,158,126,834205
495,43b05b4d,dbdd62a9,260,124,99,748823
496,e9a6172d,dfc2ffc4,190,155,124,827959
497,7101de2f,37dcc9aa,260,369,295,1063443
498,22e3d098,15fc7f44,310,265,212,753181
499,ed1b22e7,2dee9018,330,177,141,895114
500,8854b3b3,7862d737,360,267,213,1575215
501,b7be8bf6,5366ec23,230,180,144,929958
502,a35c0555,bb4c5f8c,350,217,173,1277489
503,50ffcbb9,9bdc6d7c,190,162,129,629551
504,a50cec0f,6f17f98e,290,199,159,468334
505,6dcf409b,d596d68d,290,180,144,852562
506,a7c9a473,41c8f24d,310,267,213,654164
507,182b03a7,3a3f3365,340,159,127,1162441
508,b72ee3bf,a8d62b13,330,159,127,1284307
509,c5f73d0f,307a2f62,260,212,169,1067979
510,99276fdb,c740c6db,440,268,214,1035403
511,6990c20f,7047e944,400,242,193,1838521
512,319ea362,51a0bfec,330,228,182,529785
513,97d4de48,bc0ec502,190,163,130,902803
514,0d7168e0,0484ca49,380,303,242,1022366
515,35e40cb4,4413f7f8,400,258,206,1348422
516,bfc59f31,1b242ca5,190,129,103,724713
517,e433eae0,9e5a48d8,210,163,130,1104227
518,d34b696d,1264b941,290,339,271,989641
519,7c600f4d,f78bef5f,360,248,198,1047886
520,9e1abcc9,711f3135,180,265,212,909141
521,dcf41039,d65d4263,210,177,141,867419
522,36d33014,29a85237,180,197,157,577899
523,deec2829,770a00f6,250,178,142,675570
524,bb4a5124,48f0a9d7,360,204,163,1044229
525,fe208031,00a0d6f6,220,167,133,583993
526,a1beccc2,88933ea0,240,200,160,1053755
527,552f3069,fb6474f1,180,160,128,1049560
528,fca2de86,1577d579,380,169,135,1221155
529,f6d653fb,c473ba28,330,204,163,1058797
530,520fc525,4f15b706,370,392,313,669456
531,5a02aaed,8267a3d3,450,213,170,1203252
532,92a4547a,4fbff93d,360,183,146,1355542
533,8e1ce63c,fe0b5d9e,180,343,274,717360
534,82e51568,a2d8f681,250,208,166,752477
535,47b52b11,186514e0,420,233,186,1638808
536,d28f4423,7e58ab68,360,185,148,1079921
537,09b772b1,6219be49,290,153,122,927786
538,a6e9dace,00196c55,180,175,140,530654
539,5b248456,d2f7a9aa,310,159,127,1288541
540,7404f706,9e34b82f,290,199,159,1017643
541,eb4606ce,f4eb9ab3,180,192,153,790038
542,acf3a182,dcf303a3,310,323,258,902219
543,94a5e502,2231e1e9,400,312,249,797988
544,29ec77be,bee18118,400,222,177,1071735
545,48c701f8,e719a508,380,195,156,933573
546,6e625c84,64b34539,770,200,160,2722648
547,1ac6f624,38b68de5,420,185,148,1194670
548,7b5b3589,8d96bb5f,480,314,251,806737
549,d498a083,31b74eaf,110,123,98,447872
550,43fe78a1,c26bec1f,210,224,179,595293
551,228c496f,7a9e9798,130,162,129,514974
552,8b0b0f52,e6839f02,360,250,200,894310
553,d8bb0bf6,4ca7e324,270,238,190,727746
554,e03075d1,84c4c87c,790,205,164,1672332
555,8e1d4997,9e977937,180,268,214,630592
556,03bee5e8,b94e2e20,320,178,142,1581547
557,65818d52,fed5b07f,360,330,264,865623
558,0ebfebe8,936eb7da,150,174,139,906885
559,fa714583,4f2bd77e,220,200,160,863905
560,bf339920,6b257a5a,210,230,184,643481
561,acdf0447,e7de6163,180,199,159,607757
562,47101992,c1feb2aa,280,353,282,899932
563,4cd600dd,0c173af2,220,135,108,962795
564,77a455f4,0110d3e3,150,140,112,438909
565,391c0c0e,e6d77376,290,203,162,1050034
566,c46174d9,03575cc0,340,228,182,960843
567,78bcf2e4,097fc52d,290,172,137,834590
568,08edc836,28d10f9e,260,209,167,929820
569,54bad2a4,665eb861,210,97,77,892014
570,971d1ae2,d7a29326,220,217,173,922635
571,2e1b6640,6d1272d4,420,330,264,1342922
572,a8c208ee,b4046bc4,180,189,151,550555
573,19086c8b,065c7d44,120,184,147,386857
574,08815443,7f61c0bb,320,192,153,1091232
575,6f41e316,c8d6db21,200,285,228,649276
576,e49b31fe,a21f50ee,170,203,162,371661
577,19776d68,4d22f26e,490,178,142,1636598
578,e6e7bec6,7e111204,190,154,123,739486
579,c7ee4800,ce47caab,160,109,87,661456
580,58ca6640,cafa11c5,390,197,157,1572529
581,b99f081a,0ccb5c91,290,219,175,746806
582,a6d33002,5b29897a,380,260,208,1280886
583,cdea8d74,ac8e1208,360,245,196,2583278
584,cb12b9c9,7ca03372,170,200,160,616602
585,2b8ce092,767417cb,430,332,265,1183814
586,aaddd142,62d185f0,260,249,199,1208187
587,2b886f3c,d6dbbad9,360,244,195,1074849
588,e5be9f50,e3b5230d,330,224,179,1099785
589,9cef355c,68919011,260,178,142,955324
590,efaf6847,733f16cb,490,280,224,1042960
591,c99f1e10,dabf4b9e,390,162,129,1010273
592,fdf769da,e9cdce99,570,227,181,1713708
593,ca5cfb13,53f6943c,360,275,220,1132233
594,0ea297b3,c1f7faa2,270,209,167,636340
595,622af61b,7b405b4e,300,250,200,1168609
596,5daea1eb,7fef1bce,130,153,122,527817
597,09dd00c1,f259dffc,410,183,146,1346840
598,d85aad74,8fb44213,640,172,137,2381586
599,6066c2fc,9b8a05e3,370,210,168,1411390
600,cb929a24,39b584d4,420,192,153,1310771
601,e2fff503,a83fb7e1,310,233,186,823046
602,4ae64e15,3e10a70e,130,154,123,456997
603,0e2e4191,f5a4689e,380,142,113,1474676
604,622f1cbb,81c95c9e,140,218,174,384110
605,9c032bdf,7d3da194,180,223,178,534572
606,176d78f5,138175c7,200,240,192,545290
607,87081508,6f3e2a7c,220,123,98,768155
608,393ee81d,29b87f29,380,464,371,1379663
609,126ec2bc,99b45b9e,370,265,212,1622333
610,4e84b0d4,586e8475,360,267,213,650218
611,96052e12,33a0770a,160,118,94,642395
612,0fab99b8,7fcadc62,290,224,179,1119938
613,a9478813,3f11b0a2,350,210,168,928193
614,0b10c042,1d150239,410,368,294,1235394
615,08206243,6ce91c0f,130,150,120,829723
616,48f8f701,f5062545,350,213,170,1317469
617,fc979df7,deb484d1,420,322,257,1408641
618,86734aee,f4c1807e,260,145,116,927411
619,e7fb0e5c,dda8d651,180,112,89,805686
620,6b389922,196ed27d,120,133,106,583440
621,6b52c811,040b32cd,290,317,253,850005
622,011093a4,f5bd3674,330,223,178,587498
623,96e7df7d,ec78a187,170,187,149,618238
624,23eb7ff6,45cf4aa3,280,180,144,871428
625,9f63bd3b,6c5734fd,150,167,133,507160
626,f3501e87,0e9720b1,210,142,113,928751
627,1db81c24,9b0356b1,610,202,161,1648652
628,ec106668,1b698280,350,322,257,1013524
629,921022d6,ef2cecca,390,228,182,1211662
630,06629e84,429944fb,350,228,182,930106
631,76e4b968,2f23dcc4,150,98,78,504223
632,fb43b9c2,fd038670,310,154,123,1034122
633,3de61716,cb4e84f2,460,270,216,934887
634,26388e21,a5202b2e,490,237,189,1426306
635,4a32220b,9b9acbb7,440,190,152,1097758
636,0ef788d1,048581e4,270,228,182,1459442
637,21ac5543,42a672a3,440,363,290,746741
638,e986223b,f85c98e9,440,322,257,1540137
639,8a3ad2ac,04f59484,160,154,123,1130805
640,20ef864d,2b416804,170,154,123,666648
641,2f141da5,cb998430,180,125,100,803254
642,3d4b8156,082b510f,150,140,112,1029345
643,47d17c40,c6783ab3,320,293,234,1294234
644,543a5bd6,00206565,450,185,148,2006859
645,f759a517,ba804d96,460,249,199,867222
646,3f3d0809,ec9427fe,300,195,156,1534024
647,df0aa204,053b16d6,370,203,162,787847
648,6ff57f35,702e5aec,340,218,174,1387222
649,1ae823e9,8ce1ea52,200,270,216,312778
650,212d142a,07c483dc,180,165,132,1138199
651,350fd6de,7abb8de8,370,230,184,1323568
652,04539db2,e4614c84,290,219,175,957800
653,d858cc56,e933851c,160,160,128,846984
654,9e6119ef,6981bd36,360,300,240,1551230
655,19877c42,5fae829a,210,124,99,891580
656,99d0c318,7e79eb4f,340,203,162,981823
657,9673e932,eaca32c3,470,160,128,1415940
658,31b40784,551eee2f,540,228,182,1876119
659,481b293f,a8960f61,360,367,293,985734
660,e42c4b87,141376e3,170,237,189,393014
661,787129e5,1c09bf94,440,213,170,1062892
662,8242a161,8dcbc50d,100,174,139,2221099
663,ba49bf6f,d6f78f27,190,125,100,938262
664,7140a011,4e5a13e8,260,218,174,800727
665,3be5fb5d,833daffa,240,120,96,654535
666,73076867,7c682340,480,245,196,1821779
667,9e5ec92f,aae0cb9a,170,273,218,579975
668,74149eea,82df09a2,180,174,139,2281597
669,1461b324,c2eb9d41,310,147,117,644335
670,16795275,370537f8,300,172,137,1119458
671,b9c283cb,6b9dd61e,120,167,133,416601
672,0a1b3c1b,9c4737d2,350,244,195,1076237
673,cf7e04bd,540c31c5,330,212,169,585113
674,069e0a5b,a7ae4558,190,270,216,555116
675,b20a1513,7a5c1023,180,199,159,622010
676,78b807ae,18597d1d,140,168,134,532414
677,1b960b56,01048aeb,420,209,167,1188865
678,d51e99f9,96f1b6be,350,248,198,1153010
679,b8b7160b,eb25d8c5,370,260,208,1053740
680,43f5b586,8d937fdc,540,194,155,1722063
681,26f3fb10,eff69aaf,410,295,236,1126215
682,b36c6c6c,49ec02d4,410,179,143,1196363
683,1ab0b240,3db5cce2,110,202,161,644152
684,634a10c0,c631fa69,540,185,148,1769527
685,d27d114a,815e1d29,190,160,128,885089
686,5fe5d188,76a110e2,200,138,110,938655
687,4b61eb04,43331436,150,434,347,1779755
688,95c2bd14,0ed0461e,160,99,79,1210722
689,665aedea,0973d77d,200,153,122,751434
690,0615de8e,d2d3f020,230,220,176,516051
691,756e3751,8b862ed5,190,109,87,766353
692,a468673c,4346b8ea,200,193,154,635913
693,aaf3cefb,ae9e35a5,270,214,171,837174
694,e6239026,4eabb3bd,300,178,142,880742
695,4f0a6bfe,c2ab02e6,570,355,284,1908377
696,9d8e3870,7f1dc914,230,315,252,1542588
697,f0ba3b7e,39b54b7e,190,252,201,778272
698,e83497d2,e2253827,180,187,149,767251
699,9e090017,277eb315,420,195,156,1491481
700,1c7527a3,ee1859da,270,250,200,1487510
701,b5ad7c33,5a2669ee,320,213,170,3288059
702,3a84a25c,a6f34660,200,254,203,305981
703,4e677d0d,86bba1a5,300,192,153,628110
704,1c7af117,7553d85e,240,285,228,923913
705,0a04b63f,2194e1d8,420,368,294,1726087
706,b1612647,dbbd83a6,440,298,238,1314075
707,71458e30,00b7ad63,340,329,263,837860
708,afa86188,25d92b1b,360,222,177,895026
709,ab305946,512cd334,300,280,224,734217
710,800eb7d2,7b43cdf5,390,293,234,1247635
711,b5d9fd97,f809c25c,350,170,136,712449
712,1451ea61,0d4889d5,160,239,191,559341
713,0db2f7a3,f12fbfec,360,158,126,1016638
714,d582fdcd,4b11148b,310,195,156,897537
715,57d7ec63,965fe292,310,188,150,1079426
716,80e8bae9,5122f2e1,130,163,130,509987
717,42cdfebf,1c6950a8,200,157,125,646162
718,6706f076,779a62b9,130,212,169,1056130
719,5d5c838b,a7eb6fef,210,202,161,572961
720,ff9176cb,29b31ee6,370,343,274,642292
721,6c5365e0,34b886e7,410,303,242,855784
722,b38bbc23,e3523011,280,233,186,780231
723,6e88e533,237f049c,420,248,198,1585636
724,87bff616,6abf4b1c,150,143,114,704489
725,65cafdbc,e482630d,360,227,181,835168
726,e6c12465,b1a2235d,170,175,140,475889
727,7dd5a946,3cf5f3a4,380,420,336,1266434
728,0f3b4948,3836042f,230,213,170,793582
729,98081104,23e3b7b6,380,290,232,1447790
730,bdc7b05c,2ddd2b23,370,342,273,629878
731,bda4f279,fc3c160d,330,314,251,1011783
732,52b6ffa2,103ae5ec,360,154,123,1302647
733,7b26126e,9dfeacd1,270,139,111,1080013
734,72e72947,a139fd3f,330,337,269,2185638
735,cd00b266,7780d5b3,170,192,153,392312
736,964e5924,5990a32d,330,217,173,934069
737,f7207b48,a6b99439,460,202,161,692891
738,1ed8ebda,6a319502,220,184,147,527854
739,7c2eea1e,74ec2cd9,100,147,117,529606
740,9dfff252,b15b1576,220,183,146,707122
741,2aa5c0b6,900f16ec,180,247,197,484651
742,a5a167dd,695bb5b3,470,213,170,1522978
743,8e929e26,2c47202a,140,168,134,629222
744,1631ee95,0422459f,370,269,215,945839
745,cf1f6fee,87f67b65,230,133,106,739488
746,ccc84000,5d37a74a,620,235,188,2017033
747,8fffbc84,67a7e53a,330,208,166,1060107
748,30cf8098,430f6b70,130,277,221,450177
749,6e711da8,bce697b3,260,198,158,1363917
750,7f8ed8ea,282c0b01,560,324,259,1243851
751,64901bb3,bee9d615,450,274,219,1339005
752,871dc6c7,2d56a1ff,440,228,182,563711
753,e05a6bd6,56410a81,280,188,150,685504
754,290dfe90,b826c591,260,237,189,596377
755,bfee4248,a4a254bb,290,138,110,1342945
756,0b8f66f1,3d88f570,130,279,223,452318
757,3e8d42fe,99bebcad,250,255,204,776106
758,cae5968a,b76144da,190,139,111,973513
759,5af57455,91ad8bb4,450,173,138,909113
760,5de08825,0ad71064,240,203,162,867395
761,71cf0ff1,5c0e7aee,130,242,193,312623
762,07f29e5b,3ff5dc96,130,190,152,898020
763,8a941a2d,f5ba5d7a,190,260,208,580673
764,84bc6f18,4a4772a9,450,307,245,739606
765,6d4cbdcb,e31ce382,140,137,109,606708
766,81364a7b,c2a249d6,120,132,105,597628
767,d5f9b905,bf26c83f,410,272,217,1034294
768,09ee2602,e9d8f3af,560,155,124,1627399
769,182a440f,650faea7,290,192,153,1016940
770,8b4a324e,59554508,270,177,141,741730
771,cdebce3f,385ee838,170,158,126,785403
772,89bfd7c3,2de7f161,360,307,245,785766
773,f3321a22,409fe4d6,450,284,227,1170738
774,6c31e02b,73551f1f,250,238,190,1304381
775,736561f6,64cb1fc2,450,182,145,1232027
776,f52b697c,f90aea3e,450,197,157,1322168
777,ae6f9145,22894385,260,189,151,812211
778,48dbb8d9,2fcea854,190,199,159,797571
779,f58c0bf9,07f7ec26,360,153,122,968015
780,f10bf743,e13a27b5,220,253,202,813869
781,23e04f58,0f8285ec,360,205,164,1398809
782,79e69a5f,ec340927,380,182,145,1108489
783,5f21d3b2,33743a31,400,197,157,1028509
784,6a60ed28,79fdb33d,260,148,118,730966
785,a6ce0800,262e6ecb,170,160,128,660386
786,ccab765d,76bb8466,90,148,118,1482448
787,cffafc43,ffc7cd9a,280,187,149,992934
788,5ea7b4ff,757cf400,210,158,126,612938
789,8ad68dbc,796e1f07,150,293,234,964743
790,3428dfbd,ff68c1b6,240,190,152,626853
791,0f6a8935,e0f20c71,400,274,219,1344720
792,ced3c71c,f633b2ed,320,198,158,1050539
793,d8efddce,248c2c9c,270,144,115,715057
794,29e213fd,5a525cdf,360,188,150,1299953
795,4f36f358,2f08b8a5,90,103,82,946002
796,8db1c233,8ce73344,150,149,119,541770
797,3c215d69,63512c5d,270,190,152,557058
798,865e18e6,090b397e,430,188,150,968337
799,5a6297ce,7818c593,230,194,155,726867
800,543ed89e,2fa551d6,200,175,140,823669
801,61202453,ce54da5d,160,243,194,872410
802,f9f90d6b,7559e7bc,340,234,187,722762
803,93031b4c,31bd9805,450,275,220,1163538
804,ed17cdfe,a09d2b31,410,238,190,938477
805,6dff4012,c94312e0,240,144,115,705665
806,f21eb6b8,994b9170,120,229,183,572071
807,f9746232,03026545,240,285,228,571290
808,d690cea7,be4a7380,190,173,138,687622
809,19010e6e,c64c7870,240,170,136,700503
810,19815848,edbd68fd,230,192,153,843357
811,a6c523c0,f44a5d09,130,138,110,567506
812,688ac9e9,07ce99f1,360,233,186,1115156
813,ce81faae,b786d25a,270,183,146,1052510
814,35065cb3,f0a42c52,90,124,99,327843
815,d61a104c,6c731f6a,380,244,195,2287779
816,e58b3352,23b37c16,270,192,153,983945
817,8cc81164,06452062,480,265,212,2034746
818,0a217efe,7156a7dc,180,190,152,590229
819,33b686e8,90c34812,270,220,176,793652
820,f7870b23,222d9bf5,430,264,211,1890696
821,fad84a8b,bccea636,230,150,120,858089
822,64b69bff,9b929696,260,155,124,1030047
823,56ae6886,31e730e9,360,237,189,1126027
824,8ca416d8,a41d6305,350,180,144,1191973
825,0d1d802c,c491d5bc,450,287,229,1326738
826,23fe604e,4befc8b0,150,184,147,705234
827,8ca8c648,6b29955e,260,163,130,571317
828,31cdd3b5,c28f29f4,290,199,159,978014
829,a3cc9b40,ea346191,370,203,162,1219196
830,f20634ef,2b628523,340,272,217,913416
831,042d9d9c,8d85a4f1,180,140,112,664793
832,98ea7ca9,05f51f58,260,260,208,570763
833,3472cfd0,5c42d8e3,320,277,221,1299180
834,ac5d6f23,204e2fb0,430,165,132,805218
835,457263e8,ada0e77a,530,264,211,1569055
836,f9cda33e,d9f3b454,250,298,238,906882
837,c380343f,f32648ce,270,312,249,1173063
838,5ea4788f,0387dcbe,270,225,180,1235015
839,1f6e6977,89454a70,420,338,270,1647131
840,582a3b25,dfe284a1,240,332,265,895488
841,7a9fc5d4,ed1f8d57,350,275,220,1332905
842,2a7b2756,bf07a1b4,350,445,356,446137
843,0d51e32c,1a458409,330,212,169,943675
844,c198e2db,7ae152f0,230,177,141,1088816
845,0b43892a,13361946,160,158,126,678640
846,3517b698,f6ef8213,270,174,139,721349
847,32a65739,404a0ec2,320,292,233,941471
848,1085dbe1,5d997a4d,300,199,159,922992
849,b7b0e9b2,6bcc870a,400,229,183,1670203
850,29aeadcc,0f65b320,430,228,182,789698
851,613a3339,51fc9ee4,330,210,168,1263328
852,299f72b9,205646e2,360,269,215,526776
853,134ac1eb,47106b2c,170,184,147,907552
854,a824a470,8ac1ceca,190,145,116,694954
855,192e05ef,6dbd6949,270,184,147,844514
856,bc88059b,d0c9b57b,200,254,203,838535
857,3dc98b54,5521789c,380,224,179,1401381
858,d9c69705,5f1ba86a,400,233,186,1369044
859,be0d27ed,fa69cd39,350,263,210,1373892
860,6c809012,c7de93d9,350,249,199,1192866
861,e21f2ec0,622ca2ca,450,175,140,2704455
862,3701e52a,bbb33905,360,208,166,1271131
863,c257f21e,c7e835d8,260,179,143,1337809
864,04bbba3a,5db1776f,160,187,149,1259835
865,6718e7db,039c2fc5,460,210,168,1529230
866,98901410,aa1fb900,410,277,221,1434489
867,49781650,450e05cf,230,219,175,969556
868,ae3eaebf,bbc7147b,270,182,145,1191910
869,870bc5e0,d36a84df,230,139,111,1120067
870,ce8c2b89,4743db38,210,124,99,852626
871,f48800b1,6dd8eaf6,180,143,114,860156
872,d261d4aa,f2836c08,170,209,167,319332
873,898f8b64,3b91d76f,320,218,174,892375
874,50491a59,45326d5e,280,200,160,1354355
875,e4cb556a,bf38267c,360,253,202,1907123
876,ff30577e,1b304975,220,162,129,914162
877,d8e44e69,8764ceb7,300,155,124,909810
878,419c34bb,8aab8c26,180,209,167,724204
879,f79ac179,252faaad,160,164,131,536769
880,15adeee6,3f09e406,120,120,96,810095
881,126675f6,6dbea5eb,180,162,129,1242233
882,0aa6e111,7a7c235c,390,267,213,2761964
883,14c70594,6270e7fa,260,159,127,1065580
884,784a2337,98035673,280,174,139,1105125
885,ee76b6e5,d41d9a63,260,239,191,998648
886,490a7e18,3f2fb234,340,185,148,995339
887,b82aa6d7,7074a194,310,330,264,1050037
888,129a3708,3090a2e8,360,262,209,1170403
889,98a9efec,900990c5,180,187,149,1135142
890,5ed35d79,922fbb22,330,207,165,946619
891,e3e40b7e,3362ec25,290,180,144,1088946
892,83bf8fbc,444c2d8e,540,240,192,1750474
893,888576d5,2e3baab0,480,158,126,1734765
894,d56cfbaf,cbf0a057,110,115,92,423323
895,ec9d88f9,d109997a,410,272,217,1088175
896,fdbcdab3,c0979e45,690,274,219,1822423
897,3f19a4cb,d8ade4bc,270,524,419,727814
898,5ca52370,8f61a52d,280,227,181,899370
899,84a02438,4c617273,350,277,221,695129
900,55e9f049,bd4b38da,270,214,171,1374241
901,4edb4cef,6cefb7cf,360,190,152,799992
902,f509ee40,69d9d127,190,175,140,842073
903,63b0ffe3,42aec636,320,152,121,1056529
904,4cd1ee17,9a79cc5c,330,173,138,856902
905,2ff636c9,c8ce325a,230,142,113,863020
906,35fde40e,0d6aa6f8,240,224,179,658102
907,030be121,a78fd5ce,380,214,171,1570967
908,96a88893,0a9188a4,270,274,219,592778
909,87302897,f66f0db8,240,202,161,781047
910,17426f58,3c26f0f8,320,160,128,989201
911,8e5ecde0,a010db7a,360,203,162,1029709
912,852f454b,f738de31,470,187,149,1454572
913,c1a03544,97b36fe8,160,359,287,478024
914,33ee0888,9c78d34e,230,162,129,667459
915,b3aed25b,47df5a6c,200,150,120,710610
916,aa8e2567,1ab59b76,280,154,123,1042608
917,e8b8e305,6e93f8c8,300,185,148,1264474
918,3c9bb846,56b051e6,380,210,168,922686
919,f2ffa757,cfc13d35,550,230,184,1565260
920,9dda58e3,47d81404,310,168,134,1390208
921,06da5a7a,049a8654,400,165,132,1076561
922,3d086568,254efc4b,410,313,250,3346505
923,acd527d7,8845684b,300,178,142,1236162
924,217f1108,7d43f282,270,195,156,890910
925,ed2097f5,5be17f02,100,119,95,345375
926,8b3212e4,6d600b3c,300,228,182,1070526
927,ba61a79e,171089a1,220,322,257,1825558
928,fd258a93,5225fd1f,350,152,121,976018
929,e18bb459,f322edeb,310,157,125,1118633
930,aa189e08,e9cd1a61,370,337,269,759605
931,bcbc0de1,32c352fc,380,218,174,1143629
932,d00b48a2,ef210563,270,177,141,745766
933,bd160e1a,d658510b,570,200,160,1722769
934,03428097,59b4448a,340,174,139,948976
935,8aa801d0,1dace3af,340,194,155,833850
936,ef2be968,95ddf850,270,135,108,829991
937,c2a5c07f,112a8a1d,380,130,104,1127375
938,34533245,a614ce91,160,137,109,567975
939,8bd8e27f,41d29b6b,450,274,219,1347868
940,dd28b670,ec7a8186,170,175,140,639772
941,fe2a4c02,48321b03,120,278,222,687484
942,49577ca3,a2799a0f,440,314,251,854476
943,64ae7735,20bbb457,240,192,153,612414
944,8bac3642,1c3c7015,250,144,115,646276
945,4a876374,955f2c83,230,189,151,496558
946,85ceedb8,7ab4a648,300,473,378,7352801
947,938e3062,507a84d3,350,137,109,941902
948,bbda01ca,c56435b7,160,139,111,540563
949,976c01d3,4ccb8ac1,430,265,212,1070132
950,85c1e162,5a98a427,220,174,139,904604
951,86ab41d0,f16a927b,180,179,143,672800
952,71ba6984,33e44158,450,232,185,1238331
953,f9aad1e1,0c28f2d6,250,203,162,648190
954,69e83939,5a25cb6b,650,204,163,2041486
955,b06b8d6c,5b99fa05,220,85,68,875644
956,c4d84c3c,fcbebe89,270,168,134,812963
957,f402fdf9,e00f3382,220,480,384,487753
958,7496391f,4e463a68,250,254,203,788995
959,bd274d6d,c67f50b3,490,263,210,1339302
960,0a4e9772,aa5111ea,260,197,157,862832
961,ddcdb430,43f1da70,440,199,159,1109059
962,b21d7702,08d63321,450,358,286,784832
963,88634eb8,78b16588,240,238,190,1132956
964,3fdab1a1,4ed71ec4,270,174,139,896668
965,232d4d83,e111a5d7,420,160,128,1047772
966,41d31158,bdb0c990,330,134,107,1116341
967,52296f98,fc0fab4d,230,184,147,774007
968,b00fab96,72b127f5,590,168,134,1463939
969,d202b015,ceb661de,330,182,145,966667
970,63ba5ade,4b9154ce,270,265,212,1473045
971,2cc129d7,d728afa0,160,163,130,530815
972,e7dcc410,3dda3e91,200,229,183,587716
973,01376458,89c70dcd,350,308,246,883479
974,1181c191,c376c9d9,360,189,151,1258254
975,fc66f09c,4c3f779e,270,175,140,1541898
976,31a5e221,63e57456,250,294,235,1345365
977,181c8a51,77310b99,230,205,164,814625
978,b8bf4b07,e9550327,110,150,120,582259
979,95122de6,f0c50368,250,167,133,1035647
980,f570c0a3,5f1bd27c,290,172,137,1426263
981,d483a162,91f8ae31,90,147,117,433663
982,be1eeb98,afe2c9aa,410,244,195,1065001
983,ed655801,d1d74131,550,177,141,1785488
984,a3c62e22,42384e8c,400,227,181,1142286
985,d9469b43,20d93181,400,269,215,1495936
986,400a67a4,9e9f69f3,430,174,139,1185142
987,19cde27d,71ac52d3,280,248,198,708595
988,2ff64f08,23a0f262,550,329,263,2312022
989,bd2fe173,7012a7b4,510,317,253,1686532
990,0f98e2f9,24ad380f,130,222,177,399743
991,dd7b7232,1a3c7170,340,309,247,1040066
992,b4a8feb4,667eddeb,180,155,124,674774
993,6aae8dd2,28fabf83,360,164,131,926221
994,54f83c69,df5ddf98,300,189,151,841536
995,fff76860,74f61dab,370,249,199,1080615
996,541d60d7,bd6092ff,370,293,234,1563315
997,12076906,3294e783,630,163,130,1825404
998,1a3b3aba,dd8bed48,160,105,84,720807
999,315c3039,bf1769c2,360,273,218,987220
