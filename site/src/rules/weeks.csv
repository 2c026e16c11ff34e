valley,price,x,y,x,y,Dam A's height,x,y,x,y,Dam B's height,tunnel's x,y,x,y
1,178,66,27,72,27,58,58,64,63,64,41,69,26,60,65
2,301,35,18,52,18,60,26,70,34,62,37,44,17,31,66
3,133,24,67,29,72,60,42,53,45,50,11,26,70,44,52
4,116,45,30,50,30,56,19,41,22,38,11,48,29,21,40
5,255,88,83,95,76,82,117,56,121,56,28,92,80,119,55
6,157,52,8,55,5,26,48,59,48,63,45,54,7,49,61
7,322,66,11,75,2,101,93,20,102,29,18,69,7,96,24
8,122,91,81,95,85,50,71,71,79,71,13,94,83,73,72
9,330,14,70,14,76,58,119,26,123,22,33,13,73,120,24
10,282,84,3,84,12,83,76,53,91,38,8,85,8,81,47
11
12,179,66,35,70,39,78,40,66,40,71,20,68,36,41,69
13,162,27,45,32,40,59,19,67,19,76,23,29,42,20,71
14,319,90,8,101,19,53,56,58,68,46,19,99,16,63,52
15,169,110,18,115,18,66,84,45,84,54,10,112,17,83,50
16,217,13,21,25,9,35,20,40,20,44,54,20,15,21,42
17,278,126,21,135,21,112,106,55,109,52,32,130,20,107,53
18,238,124,74,130,80,74,75,62,78,65,23,127,78,76,64
19,157,11,84,20,93,56,26,85,32,79,12,14,88,27,83
20,408,127,53,127,66,79,38,36,43,41,57,126,59,41,38
21,155,126,78,126,84,57,123,49,133,59,23,125,81,127,54
22,157,97,28,101,32,63,83,56,83,66,10,100,30,84,64
23,215,114,68,122,68,76,93,26,100,33,27,118,69,98,30
24,377,27,90,32,85,85,67,28,73,22,68,30,88,70,26
25,178,65,14,71,20,58,56,52,70,52,15,68,16,65,51
26,216,99,76,99,87,60,91,19,91,22,32,98,84,92,20
27,206,40,68,45,63,49,82,69,90,61,38,42,67,85,65
28,165,95,72,100,72,65,110,28,110,33,12,98,73,109,30
29,199,41,8,41,13,41,105,39,107,41,51,42,11,106,41
30,257,89,79,97,79,120,79,56,79,63,24,93,80,80,59
31,219,16,32,24,32,81,41,64,52,75,17,19,31,42,66
32,137,31,24,35,28,66,38,62,42,58,12,34,26,39,60
33,198,82,19,89,26,65,90,43,93,46,56,86,22,91,45
34,167,41,34,46,39,57,29,70,32,67,51,44,36,31,69
35,305,67,83,78,83,101,32,50,38,56,27,72,84,36,53
36,203,50,67,56,67,67,21,68,21,79,49,54,68,22,72
37,154,30,19,35,19,87,34,43,39,48,11,32,18,37,45
38,213,59,8,59,19,55,81,46,89,54,13,60,12,83,49
39,326,88,72,103,72,65,81,11,81,15,31,94,73,80,13
40,135,125,71,130,71,77,115,58,118,61,23,128,72,117,59
41,152,47,33,51,33,89,41,67,44,70,10,49,32,43,68
42,192,30,7,35,12,65,21,26,21,36,37,33,9,22,32
43,150,116,49,116,58,35,115,16,118,19,25,117,53,115,17
44,164,46,72,54,64,71,24,46,24,51,43,50,69,25,48
45,256,111,29,122,29,76,130,47,130,52,23,117,28,129,50
46,133,91,16,95,20,59,113,31,119,37,15,94,18,115,34
47,393,24,83,34,73,89,57,55,57,63,19,28,80,56,60
48,254,131,30,140,21,48,104,44,109,39,69,136,24,106,43
49,181,51,48,51,54,56,76,68,76,76,65,50,51,75,72
50,226,56,18,62,24,62,82,67,82,72,15,60,21,83,70
51,231,14,50,23,50,74,84,34,84,40,36,20,49,83,36
52,227,99,74,104,69,78,129,19,133,23,25,102,72,130,21
53,151,70,88,74,84,35,39,39,43,43,14,71,86,41,42
54,266,30,69,37,76,90,61,60,66,55,27,33,73,62,58
55,202,46,33,52,33,65,77,57,84,64,26,49,32,81,62
56,196,71,70,76,75,94,59,58,59,68,23,73,73,60,62
57,189,63,9,63,16,66,62,49,62,55,16,64,12,61,51
58,189,58,18,58,25,39,29,20,29,34,48,59,22,30,25
59,176,48,33,57,33,65,39,61,49,71,10,53,32,42,63
60,161,119,24,123,20,80,88,35,92,35,15,120,22,91,34
61,180,104,62,109,67,87,107,30,107,39,13,106,65,106,35
62,459,101,70,117,86,62,92,30,92,39,17,108,78,93,37
63,181,90,14,90,18,66,94,65,94,72,30,89,16,93,68
64,105,23,25,29,25,55,36,33,43,40,10,26,24,39,35
65,167,107,20,114,20,96,114,46,125,35,11,110,19,121,38
66,372,137,5,137,18,66,67,28,71,24,12,136,11,69,25
67,164,55,67,59,71,78,73,32,73,37,18,56,69,72,35
68,175,48,18,54,24,52,64,52,75,52,13,51,20,72,51
69,260,36,16,45,16,102,14,28,19,23,38,40,15,17,26
70,148,4,84,8,80,59,29,46,29,50,18,7,82,30,48
71,147,45,75,45,79,44,72,36,76,32,21,44,77,73,34
72,164,17,20,24,27,82,15,40,18,37,16,21,23,18,38
73,145,80,22,85,17,67,90,30,95,35,38,82,19,93,34
74,161,112,29,120,29,58,82,42,88,36,16,117,28,86,39
75,179,67,28,78,39,59,30,41,40,31,18,69,29,38,34
76,209,112,66,116,70,93,119,43,128,52,31,113,68,122,47
77,181,101,31,106,26,68,128,52,128,55,76,103,28,127,53
78,159,106,68,106,75,44,84,40,84,49,19,105,72,85,46
79,131,62,20,62,26,49,33,22,33,27,52,63,23,34,24
80,139,8,65,19,65,48,40,45,40,51,30,13,66,41,49
81,170,11,73,17,73,73,4,45,13,36,12,14,74,7,43
82,139,80,30,80,35,58,42,28,49,35,7,81,32,45,30
83,169,52,17,57,12,66,67,47,67,50,20,54,14,68,48
84,189,63,53,71,53,65,64,24,73,15,14,67,54,66,23
85,207,40,67,53,54,73,28,26,28,29,10,49,59,29,27
86,191,76,20,86,20,77,51,35,54,38,45,80,19,53,36
87,252,101,20,108,13,85,113,58,121,58,32,103,17,119,57
88,153,52,25,57,25,65,30,54,30,59,12,54,24,31,57
89,234,118,44,124,38,87,103,81,111,73,14,120,41,108,75
90,102,124,21,129,21,64,115,33,120,28,24,127,20,119,30
91,223,50,36,56,30,80,36,62,36,73,11,53,32,37,66
92,235,97,78,102,73,67,126,28,131,33,38,100,76,128,31
93,355,31,31,45,31,64,88,52,93,57,54,40,30,90,55
94,281,94,66,109,66,49,123,42,130,49,39,101,67,127,47
95,151,41,33,46,38,55,54,74,54,78,23,44,35,53,76
96,217,40,72,48,80,64,15,59,22,66,34,44,77,19,62
97,163,82,58,82,66,74,57,50,63,56,15,81,61,60,54
98,121,45,73,53,65,36,61,43,61,50,42,50,69,62,47
99,266,128,58,138,48,57,120,75,124,71,40,131,54,122,72
100,971,60,44,75,59,119,17,29,20,26,49,70,53,19,28
101,135,44,20,44,25,45,31,61,35,57,33,43,22,32,59
102,145,21,74,25,70,68,22,37,29,44,12,23,73,28,42
103,208,69,72,76,72,56,109,71,117,63,30,72,73,113,68
104,123,30,72,34,76,71,48,64,51,61,22,31,74,51,62
105,109,64,23,68,19,74,63,35,63,38,24,65,21,64,36
106,121,52,76,52,81,77,36,66,42,72,28,53,78,39,70
107,202,90,30,95,25,75,60,63,60,68,17,92,27,61,66
108,243,120,21,128,21,97,108,45,114,39,26,124,20,110,42
109,185,11,27,15,27,64,25,73,32,66,39,13,26,27,70
110,92,25,74,34,83,43,25,61,25,63,12,29,79,26,62
111,167,75,29,79,25,64,91,71,91,75,25,77,26,90,73
112,194,64,22,71,15,77,64,44,72,44,17,66,19,68,43
113,144,29,32,35,32,90,32,50,35,47,33,32,31,34,49
114,205,113,75,120,75,61,131,20,139,28,9,117,76,132,22
115,228,122,30,128,24,74,118,72,121,69,17,125,26,119,70
116,268,3,68,8,63,46,15,29,24,20,56,7,65,19,26
117
118,179,60,64,64,60,56,16,56,21,61,31,63,62,19,58
119,190,78,18,84,18,86,63,31,63,38,47,81,17,62,34
120,250,64,7,64,13,50,11,74,18,67,34,63,9,15,71
121
122,179,76,75,82,81,65,83,59,94,59,26,79,79,86,60
123,187,58,18,62,14,65,61,63,67,57,41,59,16,64,59
124,195,123,12,131,20,54,132,57,132,64,9,127,15,131,59
125,309,26,20,29,23,52,86,60,86,74,41,28,21,85,66
126,228,55,36,59,36,39,24,68,24,77,65,57,35,25,75
127,165,65,71,69,75,48,42,27,42,36,18,66,73,43,30
128,271,47,78,47,89,79,48,63,57,54,41,46,84,51,61
129,160,30,79,35,79,60,25,39,30,34,19,33,80,28,37
130,141,48,35,52,39,57,39,70,42,67,35,50,36,41,69
131,242,57,14,57,22,86,49,55,52,52,19,56,17,50,53
132,310,65,29,74,20,106,64,39,64,47,12,70,23,63,44
133,113,36,79,47,79,39,19,58,25,64,10,38,80,23,61
134,220,81,31,87,31,110,56,41,65,32,13,84,30,63,35
135,399,82,61,87,66,26,73,26,87,40,77,84,64,82,36
136,150,95,26,100,21,67,109,38,116,45,16,97,23,111,41
137,170,94,22,100,28,57,127,40,127,47,15,96,25,126,43
138,169,44,18,51,25,57,45,59,45,63,27,48,21,46,61
139,167,103,71,106,74,60,116,30,116,34,60,104,73,115,32
140,219,125,26,130,31,62,65,28,65,38,10,128,28,66,31
141,190,68,26,73,21,64,74,70,78,70,37,70,23,76,71
142,108,6,35,10,31,55,27,46,31,50,8,7,33,29,47
143,140,5,23,8,26,54,24,61,24,63,20,7,24,25,62
144,261,69,16,77,16,81,30,22,39,31,32,72,15,32,23
145,181,135,21,139,17,71,108,60,121,47,11,136,19,117,50
146
147,220,61,14,61,20,75,105,49,105,54,14,60,16,104,52
148,145,34,66,39,66,79,24,38,24,44,34,36,67,25,42
149,114,42,35,45,38,55,20,58,25,58,16,44,36,23,57
150,289,133,6,142,15,60,136,60,138,58,15,136,10,136,59
151,342,56,38,61,33,28,119,24,119,37,66,57,36,118,29
152,226,58,17,62,13,47,80,31,92,43,33,60,14,85,35
153,292,59,81,68,81,89,41,33,41,41,8,62,82,42,36
154,216,56,89,70,89,38,53,44,56,41,23,62,88,55,43
155,137,88,56,91,53,39,119,61,129,51,20,89,54,121,58
156,193,125,16,131,10,54,126,51,132,45,43,127,13,129,47
157,258,70,74,75,79,101,107,58,107,69,11,72,77,106,65
158,180,35,40,38,43,93,27,60,32,55,62,37,41,30,58
159,254,121,78,121,84,68,102,50,115,63,34,120,81,111,60
160,190,49,11,49,18,46,26,57,32,51,35,48,14,29,55
161,436,24,18,35,7,84,16,57,16,62,15,27,14,17,60
162,271,123,79,134,79,63,112,40,117,45,32,131,80,113,42
163,172,30,13,36,19,70,43,44,46,47,15,33,15,45,45
164,101,123,19,127,19,75,130,30,130,38,12,125,18,129,32
165,129,102,18,114,18,32,88,35,94,29,18,109,17,91,31
166,133,97,66,97,72,46,90,32,103,45,10,98,69,99,42
167,251,54,18,54,26,46,114,58,119,53,53,53,22,116,55
168,171,81,25,88,18,41,117,33,122,38,43,86,21,119,36
169,175,137,68,137,75,48,117,35,120,32,52,136,71,118,33
170,295,36,21,42,15,107,5,40,13,32,10,39,17,12,34
171,152,29,68,34,73,57,43,56,51,48,25,32,72,46,52
172,130,114,69,114,75,57,82,58,85,61,12,115,72,84,59
173,237,15,19,22,12,72,50,60,53,60,9,19,16,52,61
174,176,69,41,75,47,66,46,74,53,67,18,73,44,51,70
175,124,55,24,55,29,38,92,32,97,37,7,54,27,94,35
176,130,44,75,48,71,81,41,51,41,54,22,47,73,42,52
177,319,96,75,104,67,102,94,34,97,34,15,99,73,95,35
178,178,62,9,62,20,57,29,28,34,23,15,63,13,32,26
179,164,53,68,57,72,41,93,36,96,39,41,55,71,94,38
180,152,35,19,35,24,73,18,37,29,48,15,36,22,27,45
181,163,54,68,56,66,45,81,23,93,35,14,56,67,89,32
182,190,122,62,130,62,112,134,33,139,28,10,125,63,136,30
183,205,54,67,54,72,61,83,34,83,41,46,53,70,82,37
184,208,75,20,75,30,57,44,50,49,45,28,76,26,47,48
185,155,90,71,94,75,62,62,63,67,68,34,92,74,64,66
186
187,141,122,72,129,79,38,127,46,130,46,29,124,75,128,45
188,183,92,73,104,73,56,62,39,71,48,11,100,74,70,46
189,225,48,80,48,86,59,51,9,51,15,35,47,83,50,12
190,390,33,45,50,62,36,66,44,79,57,41,41,54,70,49
191,168,49,67,54,72,60,80,36,80,42,23,51,70,79,38
192,151,42,26,42,32,63,39,58,51,70,8,43,29,43,61
193,155,102,75,105,78,24,74,33,78,37,51,103,77,76,36
194,163,58,79,62,75,65,41,60,48,53,34,61,77,44,58
195,191,97,29,102,24,66,57,39,63,45,34,99,26,60,41
196,165,24,49,30,49,87,44,70,47,73,18,27,48,46,71
197,203,110,17,127,17,25,68,45,80,33,10,118,16,77,37
198
199,209,120,86,124,82,61,113,18,113,23,31,121,84,112,20
200,133,84,35,88,35,38,48,57,60,45,16,86,34,58,48
201,236,43,23,49,23,72,3,64,8,69,37,46,22,7,67
202,129,14,15,19,15,69,8,44,17,35,6,17,14,15,38
203,106,122,47,126,43,68,127,51,127,57,36,124,44,126,54
204,252,114,51,123,60,58,85,28,85,33,25,117,55,86,31
205,119,40,22,40,28,63,52,36,57,41,18,39,24,54,39
206,203,108,25,114,19,57,74,57,85,57,24,109,23,82,56
207,191,85,24,88,21,70,110,37,120,47,27,86,22,116,44
208,197,37,8,37,14,60,33,73,33,77,14,38,11,34,75
209
210,217,88,82,92,78,80,83,48,97,48,22,90,81,92,47
211,185,74,59,83,59,53,67,16,74,23,23,80,60,72,20
212,157,42,27,48,27,62,28,64,31,67,7,45,26,30,65
213,466,73,1,86,14,81,97,51,100,51,38,81,8,99,50
214,211,126,18,132,18,93,111,58,111,62,47,129,17,112,59
215,208,95,29,102,29,68,115,60,122,67,36,98,28,118,64
216,167,75,19,82,12,48,40,22,46,16,11,77,16,43,18
217,119,53,42,53,49,55,57,58,70,71,8,52,46,60,62
218,222,87,73,96,73,60,107,37,114,30,22,91,74,112,33
219,533,22,73,33,62,87,112,38,119,38,49,27,69,116,39
220,271,53,81,61,81,115,87,70,91,66,29,58,82,89,69
221,172,119,27,119,35,60,118,68,120,66,48,120,31,118,67
222,406,31,74,31,85,70,119,76,126,69,21,32,80,123,71
223,172,117,76,123,70,28,120,31,130,21,17,120,74,123,27
224,208,51,74,60,74,72,35,58,35,67,45,55,75,36,62
225,255,67,72,71,68,57,94,47,104,37,43,69,71,100,40
226,213,111,40,119,32,59,84,43,88,39,16,115,35,87,41
227,137,124,53,128,57,66,114,28,117,31,33,125,55,115,30
228,317,60,59,60,67,42,36,21,47,10,43,59,63,40,16
229,143,89,24,92,27,38,119,28,124,33,41,91,25,121,31
230,125,88,37,96,29,49,84,54,84,56,18,92,32,85,55
231,225,86,75,97,64,72,76,45,86,45,27,95,67,84,46
232,323,113,26,122,17,98,120,29,133,42,48,115,23,124,34
233,234,36,79,36,85,57,47,20,47,34,20,35,82,46,27
234,207,9,67,13,71,114,37,58,37,61,45,11,70,38,59
235,155,116,69,121,69,52,119,35,130,24,8,119,70,127,26
236,197,26,33,32,27,86,44,45,44,53,16,29,29,45,49
237,199,91,9,91,14,45,39,50,46,50,35,90,11,42,49
238,145,124,77,124,80,15,70,51,80,61,6,123,79,74,54
239,183,38,23,45,23,82,42,41,42,52,13,42,22,41,45
240,281,88,36,98,26,61,127,70,131,74,20,93,30,128,72
241,254,19,78,19,89,73,26,45,26,49,41,20,83,27,47
242,264,31,40,41,50,104,12,18,12,23,55,34,44,13,21
243,118,112,55,119,55,72,120,69,126,75,11,116,54,122,72
244
245,212,73,35,79,29,92,90,60,93,63,14,75,32,91,62
246,237,84,15,90,21,65,45,60,50,55,20,88,18,48,58
247,244,4,11,15,11,77,9,42,9,51,11,10,12,10,44
248,113,111,20,111,25,70,123,37,126,40,17,110,23,124,39
249,219,32,23,36,27,68,20,63,26,57,59,34,24,22,60
250,173,89,72,93,76,21,19,48,26,55,10,90,74,25,53
251,93,74,78,74,82,64,68,64,71,67,15,75,80,69,66
252,263,84,57,89,52,45,11,71,21,61,55,86,54,14,69
253,113,86,75,91,75,73,96,51,96,58,24,88,76,95,55
254,227,113,71,118,66,61,83,21,97,35,15,116,69,90,27
255,166,115,23,119,27,66,119,58,119,62,52,116,25,118,60
256,223,46,69,51,64,90,28,27,28,31,50,50,66,29,29
257,144,113,55,116,58,65,117,23,117,29,44,114,57,116,26
258,484,95,19,112,19,40,21,52,32,41,69,104,18,29,45
259,249,81,56,81,70,58,103,46,108,41,45,80,62,104,44
260,204,98,22,105,29,59,117,52,117,63,14,102,25,116,55
261,209,2,83,9,76,42,6,49,6,60,41,7,79,7,56
262,186,125,29,131,29,76,85,29,94,29,31,129,28,88,30
263,628,14,83,29,68,70,85,22,98,35,36,21,77,94,30
264,274,81,74,89,66,88,56,42,56,60,18,85,71,57,51
265,127,111,19,117,19,51,119,38,122,41,58,114,18,120,40
266,207,115,48,126,37,68,115,64,126,75,29,116,46,118,66
267,215,46,22,58,34,61,64,54,69,59,19,54,29,66,57
268,331,20,14,20,20,81,54,46,54,60,44,19,17,55,55
269,238,67,23,84,23,67,82,74,82,76,15,76,22,81,75
270,206,66,49,70,53,88,91,48,102,37,22,67,51,95,45
271,258,57,46,62,41,105,114,51,116,53,19,59,43,115,53
272,260,118,19,125,26,96,131,42,137,48,11,123,23,133,45
273,208,65,51,71,57,91,109,41,111,43,21,68,55,109,42
274,412,46,93,54,85,82,18,36,36,18,10,50,88,27,28
275,229,54,22,61,22,63,4,48,12,48,38,57,21,8,49
276,330,74,60,74,73,80,48,32,54,38,28,73,66,51,34
277,189,51,69,51,81,60,43,53,48,58,10,52,77,46,55
278,148,123,22,127,26,60,125,52,125,59,24,125,23,124,55
279,154,103,7,113,17,33,105,51,107,49,13,109,12,105,50
280,116,45,75,49,71,58,34,49,34,66,9,47,74,35,58
281,158,8,82,15,75,63,16,54,22,60,24,12,79,21,58
282,335,81,74,90,74,119,42,46,42,48,21,85,75,43,47
283,151,98,24,103,19,81,116,36,120,32,36,100,21,118,33
284,222,100,42,107,49,68,105,73,105,80,29,104,45,106,77
285,231,55,91,64,82,50,38,37,43,42,11,58,87,42,40
286,147,128,75,132,71,59,89,66,89,70,25,130,74,90,68
287,242,50,9,55,14,34,54,55,66,67,27,52,12,62,64
288,284,94,13,101,20,71,130,56,130,68,38,98,16,129,61
289,197,71,64,79,64,92,110,66,114,62,26,76,65,111,64
290,193,65,23,77,23,26,28,57,34,51,18,69,22,32,54
291,102,10,48,15,48,57,11,27,11,30,17,12,49,12,29
292,138,120,75,124,71,86,126,55,130,59,30,122,74,127,57
293,198,76,29,83,22,46,35,31,40,31,22,79,25,38,32
294,191,123,8,123,16,81,112,38,115,41,14,122,12,113,40
295,143,67,69,72,69,68,50,49,59,58,12,70,70,55,55
296,148,42,20,49,13,42,23,53,27,49,40,44,17,26,51
297
298,125,81,74,81,78,48,62,43,67,48,17,82,76,65,45
299,215,129,63,132,66,74,107,15,107,25,41,130,65,106,18
300,246,26,70,34,70,86,14,27,14,32,64,30,71,15,30
301,90,76,24,82,24,54,62,27,66,23,15,79,23,64,24
302,373,34,68,41,61,98,106,65,106,76,20,38,65,105,69
303
304,245,64,21,73,12,38,50,71,54,67,26,68,16,53,69
305,234,121,92,133,80,45,117,35,123,29,32,130,82,119,32
306,238,27,79,33,73,71,30,17,34,17,43,31,76,32,16
307,203,36,75,42,69,37,76,54,76,65,33,40,72,75,60
308,132,129,79,135,79,72,137,47,137,50,11,132,80,136,48
309,124,89,69,94,69,52,59,54,72,67,9,92,70,69,63
310,255,125,67,132,67,68,94,59,103,50,40,128,68,98,56
311,128,86,69,90,73,70,111,62,114,59,18,87,71,112,60
312,355,24,22,31,29,111,64,52,64,62,24,27,24,65,56
313,324,108,76,120,76,68,130,41,135,36,42,115,77,133,37
314,205,134,61,140,67,62,137,25,137,30,34,136,64,136,27
315,176,21,76,21,83,57,57,76,66,67,11,20,80,60,72
316,159,121,18,121,27,36,114,61,118,65,32,120,23,115,63
317,195,117,19,128,30,80,95,35,100,30,15,126,27,99,32
318,177,82,65,88,59,71,102,37,105,34,17,85,63,104,36
319,240,31,80,35,84,60,93,56,93,67,35,32,82,92,63
320,177,74,75,86,63,69,83,33,94,33,12,84,66,88,34
321,181,69,68,73,72,105,96,59,100,63,20,70,70,98,62
322,187,69,60,69,68,80,75,51,86,40,22,68,63,77,50
323,165,96,4,101,9,35,122,42,122,47,59,98,7,121,44
324,157,69,23,73,27,49,38,50,38,55,45,72,25,39,52
325,172,41,20,50,20,77,64,26,71,26,22,44,19,68,27
326,271,55,10,55,16,114,38,35,47,44,14,54,12,42,38
327,391,56,55,71,55,96,98,44,103,44,38,64,56,101,43
328,153,119,21,124,21,48,100,59,107,52,12,121,20,102,56
329,165,60,30,65,25,63,24,42,29,37,10,62,27,27,40
330,238,25,33,30,28,65,97,50,97,57,20,27,30,96,53
331,161,50,73,54,69,57,84,59,84,67,37,53,71,83,65
332,158,76,15,86,25,57,63,26,63,30,20,82,20,62,28
333,196,86,72,92,78,49,87,27,95,35,20,89,76,91,32
334,165,54,20,66,32,63,27,34,27,36,20,58,23,28,35
335,237,5,27,13,27,35,29,63,44,63,34,9,28,35,62
336,424,127,18,134,25,94,20,38,28,38,12,131,21,25,37
337,197,75,72,82,79,50,80,41,89,32,9,79,75,84,36
338,226,103,83,116,83,39,119,35,125,29,27,111,82,122,33
339,280,31,68,38,61,94,1,72,8,79,19,35,65,7,77
340,180,31,84,35,80,30,18,11,18,16,21,32,82,19,13
341,152,80,65,84,69,39,81,22,89,30,42,81,67,85,27
342,161,35,51,40,46,68,15,61,15,65,41,37,48,16,63
343
344,129,98,25,103,25,64,131,39,131,42,15,100,24,130,40
345,122,116,24,123,24,65,122,35,122,39,15,119,23,121,37
346,147,86,18,91,18,65,69,51,84,36,7,88,17,76,43
347,144,112,24,116,28,63,90,52,97,45,23,115,26,94,49
348,108,24,23,28,19,58,38,41,41,41,29,26,20,40,40
349,307,52,50,61,41,81,15,26,15,32,25,57,46,16,29
350,206,90,80,94,76,47,137,30,137,38,25,93,78,136,33
351
352,451,27,38,32,43,109,120,27,132,15,67,30,40,126,20
353,147,18,20,24,26,60,6,46,11,41,19,21,22,9,44
354,746,35,81,40,76,109,2,82,11,73,109,38,79,7,78
355,173,22,82,26,78,73,24,46,26,48,54,24,81,26,47
356,211,74,72,74,78,60,80,9,84,5,11,75,75,83,7
357,170,29,72,34,67,58,76,55,80,51,12,32,70,77,53
358,268,27,89,38,89,40,48,22,48,38,12,30,88,49,30
359,132,83,28,86,31,67,61,46,68,39,17,85,29,64,44
360,166,37,51,42,46,74,24,26,35,37,11,40,49,33,34
361,169,90,18,97,11,36,111,36,111,51,7,92,15,110,45
362,182,10,65,16,71,94,27,66,38,55,9,13,69,30,62
363,194,40,90,49,81,68,10,64,16,70,15,43,88,12,65
364,162,124,35,128,31,67,132,62,132,69,21,125,33,131,67
365,201,13,28,17,24,88,53,32,56,35,36,15,25,54,34
366,712,67,76,80,89,98,10,47,19,56,13,75,85,13,49
367,195,63,67,69,73,57,81,19,85,15,14,66,71,82,17
368,182,54,20,60,26,61,11,33,16,38,15,58,23,16,37
369,192,55,63,62,63,61,112,58,119,58,28,59,64,114,59
370,212,25,82,25,87,78,43,33,46,36,40,26,85,45,34
371,195,68,21,75,21,61,111,38,114,41,29,72,20,112,40
372,123,83,27,87,27,43,66,58,75,49,13,85,26,70,55
373,144,59,23,65,23,57,30,44,47,27,7,61,22,38,37
374,158,110,25,114,29,57,70,35,77,42,19,113,27,75,39
375,160,64,67,70,61,75,95,46,97,48,22,68,64,96,48
376,265,47,66,55,74,95,33,42,33,46,38,50,70,34,44
377,239,97,67,102,62,89,123,19,126,19,45,100,65,125,18
378,208,31,52,37,58,66,92,40,92,42,17,34,56,93,41
379,450,33,25,42,16,89,99,23,109,33,25,39,18,106,31
380,145,50,36,55,36,40,40,69,40,76,27,53,35,41,73
381,133,128,27,134,21,59,108,22,108,25,14,130,24,107,24
382,125,57,72,61,68,60,66,45,66,49,21,60,70,67,47
383,186,137,78,137,84,60,122,42,128,36,10,136,81,125,38
384,292,113,82,118,77,68,39,68,47,60,25,116,80,45,63
385,118,72,75,75,78,45,89,42,89,50,11,73,77,88,46
386,154,74,25,78,25,58,32,52,35,49,11,76,24,34,51
387,120,35,86,39,82,57,20,56,20,63,8,37,85,21,61
388,155,99,71,106,71,61,98,36,106,36,14,103,72,102,37
389,171,125,30,129,26,79,111,56,111,63,24,127,27,110,58
390,176,129,81,133,85,52,115,66,124,57,42,131,84,121,61
391,216,18,11,18,20,71,6,39,6,47,16,17,16,7,42
392,121,90,30,94,34,38,96,59,96,68,26,92,31,97,64
393,170,55,75,60,80,74,64,48,70,42,9,57,78,65,46
394,143,6,66,6,71,57,39,52,44,47,22,7,69,42,50
395,110,93,51,97,47,28,117,75,123,69,17,94,49,119,72
396,250,32,77,36,73,63,113,69,118,64,34,34,76,115,66
397,161,76,30,80,34,68,98,58,98,70,14,78,31,97,67
398,194,84,70,95,70,57,51,46,54,49,13,87,71,53,47
399,119,104,22,113,31,37,88,44,93,39,9,108,25,90,41
400,161,48,9,48,17,32,59,51,59,59,43,47,13,60,54
401,167,69,75,73,71,68,64,36,73,45,19,72,73,69,42
402,169,102,71,110,71,44,117,34,119,32,20,106,72,117,33
403,166,80,78,86,78,74,101,50,105,46,25,83,79,103,49
404,149,71,75,75,71,45,46,46,51,51,37,73,74,49,48
405,213,137,66,137,71,54,108,19,108,29,38,136,68,107,25
406,119,112,83,118,89,33,95,65,99,69,15,114,86,97,68
407,175,9,20,14,25,59,0,52,9,42,39,12,22,7,45
408,166,65,31,72,38,67,62,54,65,57,14,69,34,64,55
409,145,70,61,76,67,61,101,52,101,61,9,73,65,100,58
410,113,30,15,30,20,61,16,33,16,38,10,29,18,17,36
411,247,24,75,28,79,70,36,53,44,45,40,25,77,39,49
412,122,79,22,79,27,69,49,29,53,33,7,80,25,52,31
413,125,90,9,96,15,30,54,29,67,16,8,92,10,60,24
414,199,133,36,138,36,41,76,58,76,67,32,136,35,77,63
415,214,60,28,64,28,105,106,61,106,70,15,62,27,105,64
416,160,108,13,108,18,60,89,53,95,47,18,109,16,91,52
417,195,99,4,108,13,64,90,25,95,20,24,104,8,92,22
418,131,65,74,70,74,70,76,49,76,60,14,67,75,77,57
419,125,25,75,30,75,37,68,85,72,81,16,28,76,69,83
420,169,31,66,37,66,63,44,21,44,26,23,34,67,45,24
421,162,29,36,33,32,53,33,80,36,77,29,31,33,35,79
422,150,125,69,129,73,50,130,30,138,38,17,126,71,135,36
423,211,74,21,85,21,57,57,53,57,59,28,81,20,58,56
424,284,27,78,27,83,42,126,28,132,22,15,28,80,128,25
425,285,93,21,99,15,68,41,55,56,40,17,95,18,47,48
426,177,126,74,133,74,65,132,48,138,54,37,130,75,135,52
427,149,17,18,24,18,85,11,30,15,34,27,21,17,13,31
428,149,103,16,110,16,52,68,11,85,28,10,107,15,76,18
429,131,99,64,103,68,76,115,62,120,57,23,101,67,117,59
430,149,19,75,27,83,39,36,76,50,62,13,24,81,42,71
431,151,86,69,90,65,44,93,23,93,34,18,89,67,92,32
432,353,20,87,31,76,59,30,29,35,24,25,28,78,33,27
433,186,65,76,70,71,70,65,32,65,42,20,68,74,64,36
434,124,73,21,77,25,72,53,31,59,25,9,75,22,58,27
435,296,93,84,103,74,62,57,86,66,77,18,97,81,65,79
436,163,100,25,104,29,67,123,50,130,57,11,102,26,125,53
437,244,81,7,81,15,86,116,37,116,41,25,80,12,115,39
438,239,75,75,75,85,93,96,62,96,66,48,74,81,95,64
439,148,90,84,90,88,52,112,76,118,70,57,89,86,113,74
440,202,130,37,133,34,77,121,63,132,52,30,131,35,125,58
441,148,50,20,50,25,44,76,60,76,64,16,51,22,75,62
442,175,83,33,86,36,31,18,34,21,37,42,85,34,20,35
443,303,38,59,50,71,69,11,28,14,31,15,43,65,13,29
444,196,57,72,63,72,74,47,39,47,48,27,60,73,48,45
445,203,21,81,24,84,72,45,43,55,53,18,22,83,49,46
446,233,25,20,34,20,68,17,61,22,66,20,30,19,21,64
447,189,30,76,35,76,65,67,61,82,76,9,32,77,74,69
448,253,102,30,102,40,77,109,64,109,68,15,103,33,108,66
449,141,61,88,65,84,44,35,60,44,69,18,64,86,40,66
450,220,64,28,72,28,69,102,49,109,56,31,69,27,104,52
451,148,23,9,23,15,36,25,58,25,62,24,24,12,26,60
452,135,15,20,19,16,66,34,45,37,48,9,17,17,35,45
453,192,84,33,88,29,49,17,36,17,42,19,85,31,18,39
454,207,46,27,52,21,59,49,38,49,48,26,49,23,50,44
455,165,133,33,139,27,46,121,70,121,74,40,136,29,120,72
456,171,70,34,75,34,64,40,56,43,53,40,72,33,42,55
457,191,75,19,80,14,65,119,21,123,25,26,77,16,120,23
458,147,50,16,55,16,55,45,49,56,38,17,52,15,54,41
459,164,44,63,51,63,63,82,49,86,49,16,48,64,84,48
460,179,88,8,92,12,83,71,24,71,39,11,91,10,72,33
461,150,63,36,63,41,55,97,57,97,68,10,62,38,96,60
462,149,92,25,97,25,60,84,49,84,60,16,95,24,85,56
463,469,34,64,49,64,99,8,24,12,20,18,40,65,10,23
464,124,30,36,35,36,72,28,57,28,63,18,32,35,29,60
465,541,106,15,116,25,107,120,77,132,65,40,112,20,126,72
466,267,61,4,70,13,58,34,41,41,34,12,66,8,39,37
467,222,27,4,27,13,40,14,57,19,57,53,28,8,16,56
468,1026,97,25,113,9,86,38,63,40,61,63,104,17,40,62
469,169,104,47,111,47,68,117,52,132,67,15,108,46,124,58
470,239,94,63,100,57,94,130,31,134,27,38,98,60,131,29
471
472,293,65,76,71,76,117,106,26,106,35,19,68,77,105,28
473,224,97,18,106,18,93,113,51,115,49,15,100,17,113,50
474,171,43,34,53,34,60,20,66,24,62,19,50,33,21,64
475,126,135,71,139,75,60,124,46,124,58,12,136,73,123,54
476,146,81,20,81,24,55,39,26,47,18,17,82,22,44,22
477,126,29,48,34,43,63,40,65,40,72,19,31,45,39,67
478,113,20,73,25,73,56,33,49,36,46,14,23,74,35,48
479,120,93,11,96,14,39,114,26,118,26,83,94,13,116,25
480,338,27,79,27,91,57,9,55,18,55,55,28,87,15,54
481,182,61,26,67,26,58,21,44,28,37,20,63,25,24,40
482,118,127,61,127,65,90,125,35,125,48,12,126,63,124,44
483,226,71,88,81,78,38,92,38,97,43,44,79,81,94,41
484,137,91,9,91,14,59,100,40,103,43,35,90,11,102,41
485,154,16,35,20,39,79,26,67,31,72,15,18,36,29,69
486,163,55,23,60,18,67,38,42,46,34,19,58,21,42,37
487,210,42,31,52,31,57,69,48,74,53,39,46,30,72,50
488,145,44,27,44,32,38,41,53,41,60,63,43,29,40,58
489,135,5,60,8,57,45,6,23,6,31,27,7,59,7,27
490,146,42,15,46,19,75,27,29,27,36,17,45,17,28,34
491,181,19,77,24,72,68,29,47,34,52,29,22,75,31,48
492,299,67,50,79,38,19,20,46,34,32,37,69,47,28,39
493,203,81,42,85,42,85,36,71,36,78,25,83,41,37,75
494,171,77,32,84,32,84,53,45,57,41,24,80,31,55,44
495,105,34,74,37,77,65,31,56,31,60,18,35,76,32,58
496,92,100,48,104,48,73,115,57,119,61,9,102,47,116,59
497,400,106,16,120,16,70,90,60,108,42,25,112,15,98,51
498,257,67,13,72,18,78,116,24,122,18,43,70,15,119,20
499,167,101,77,106,72,46,81,34,81,41,35,104,75,80,37
500,300,36,81,43,74,65,59,70,67,62,47,40,78,64,66
501,205,92,30,98,24,74,105,56,109,56,34,95,26,108,55
502,149,91,64,95,64,55,50,51,60,61,15,93,65,58,58
503,173,22,10,27,15,84,9,31,15,37,9,25,12,12,33
504,379,85,13,97,25,57,54,60,54,64,38,88,15,55,62
505,169,14,78,22,78,65,20,48,24,44,16,18,79,22,47
506,234,64,6,64,12,84,36,54,39,57,28,65,8,38,55
507,232,85,75,92,68,64,116,32,116,36,41,89,72,115,34
508,152,78,65,85,65,60,106,60,110,56,31,81,66,108,59
509,316,55,76,62,69,79,36,13,42,7,12,58,74,39,11
510,217,128,59,128,68,72,134,33,142,25,20,127,65,136,30
511,237,17,19,23,19,44,89,72,89,76,25,20,18,90,74
512,218,59,81,66,88,60,19,67,23,71,34,62,83,21,68
513,141,24,63,31,63,100,22,50,25,47,23,27,64,24,49
514,243,50,68,50,78,43,4,32,14,42,15,49,73,11,38
515
516,167,102,33,105,36,54,135,67,140,72,28,104,34,136,69
517,144,98,63,107,63,62,78,59,81,62,12,102,64,79,61
518,250,49,76,54,71,99,31,46,41,56,9,52,74,34,48
519
520,177,46,75,51,70,66,12,74,26,74,18,48,74,19,75
521,153,16,67,21,62,63,15,29,15,34,10,19,65,16,31
522,133,124,26,129,26,62,104,46,112,38,15,127,25,111,40
523,204,73,15,79,9,83,98,15,98,26,16,76,11,97,20
524,214,14,85,26,73,60,65,82,70,77,36,23,77,67,79
525,208,66,84,71,79,79,57,41,60,38,36,69,82,58,39
526,193,66,74,73,74,105,69,50,69,54,22,69,75,70,52
527,144,25,15,25,21,56,48,40,57,31,14,24,19,50,37
528,152,43,13,48,8,41,49,55,51,57,25,46,11,51,56
529,171,94,10,94,14,51,96,63,96,69,35,93,12,95,67
530,257,6,82,14,82,94,3,52,11,60,44,10,83,7,55
531,389,62,6,77,6,56,14,26,17,23,29,69,7,16,25
532,205,95,71,101,65,79,80,42,86,48,23,98,69,85,46
533,243,130,75,136,81,95,119,29,119,43,15,132,78,118,38
534,126,17,67,22,67,72,27,38,32,43,21,20,68,29,39
535,130,79,22,79,28,57,55,43,67,31,13,80,25,65,34
536,207,31,16,41,16,60,49,46,53,42,37,37,15,51,43
537,147,105,21,110,21,66,123,50,127,54,32,108,20,124,52
538,151,85,24,89,28,58,52,35,52,39,47,88,26,53,37
539,143,83,65,86,68,34,92,14,92,20,15,85,68,91,16
540,202,63,66,69,72,64,34,39,38,35,35,65,69,36,38
541,183,25,79,33,79,63,23,42,23,48,9,29,80,24,45
542,232,48,82,54,76,69,34,43,50,43,21,52,79,43,44
543
544,192,86,74,94,66,58,89,34,89,45,17,89,70,90,43
545,171,110,30,110,35,55,124,73,124,79,33,109,33,123,76
546,189,111,30,115,26,43,77,68,81,64,66,113,27,80,66
547,236,12,67,18,67,37,95,40,95,43,45,15,68,94,41
548
549,115,22,17,27,17,58,17,39,17,44,15,25,16,18,41
550,193,88,76,95,76,65,52,53,62,53,16,91,77,58,52
551,110,101,50,105,50,81,91,30,94,33,9,103,51,92,32
552,245,116,73,116,81,68,66,49,70,53,24,115,77,69,51
553,196,28,71,34,71,64,74,57,84,67,9,32,72,77,61
554,181,37,14,42,19,57,23,64,32,55,24,40,16,29,59
555,154,108,27,114,21,78,122,27,132,37,14,110,24,126,32
556,149,64,19,68,23,66,67,55,67,59,18,66,20,68,57
557,177,13,66,17,70,86,6,41,6,48,26,14,68,7,45
558,137,97,61,103,67,73,84,44,86,46,11,100,65,86,45
559,255,87,25,96,16,45,105,65,110,70,15,92,19,107,68
560,219,11,10,11,15,57,24,65,33,65,46,12,13,29,66
561,184,48,22,53,17,75,59,57,61,55,30,50,19,60,55
562,230,90,19,94,23,83,71,51,71,61,33,92,20,72,54
563,105,126,66,126,71,58,117,43,117,46,10,127,68,116,45
564,217,20,72,25,77,93,34,37,34,41,37,22,75,35,39
565,175,40,81,40,86,60,25,32,25,43,11,39,84,26,40
566,270,34,65,39,70,66,22,19,38,35,24,38,68,30,26
567,172,77,72,85,72,66,91,51,97,51,44,81,73,94,50
568,178,64,16,64,22,60,79,64,83,68,25,65,19,82,66
569,87,51,74,55,70,57,39,66,43,66,26,54,72,41,65
570,274,20,15,27,22,82,15,61,26,61,24,23,17,20,60
571,245,62,25,71,25,93,73,60,76,57,38,66,24,74,58
572,159,71,57,75,57,94,33,39,41,47,15,73,58,40,45
573,114,108,24,112,28,71,98,42,106,34,10,111,26,103,36
574,154,4,83,9,78,57,6,56,11,51,18,7,81,9,54
575,163,128,75,133,80,64,115,36,115,48,12,131,79,114,41
576,190,97,15,102,20,77,111,46,111,55,10,100,17,110,53
577,156,80,22,80,29,59,75,65,77,63,18,81,26,75,64
578,150,107,69,111,73,80,104,42,104,48,15,109,72,105,44
579,109,112,20,116,24,66,107,37,111,33,24,114,21,109,34
580,149,78,33,82,33,96,56,47,63,40,20,80,32,59,43
581,196,92,77,98,71,94,92,53,97,58,11,96,74,94,56
582,375,59,7,68,16,108,75,37,75,42,21,64,11,76,39
583,248,56,56,56,68,57,88,61,88,65,45,55,63,87,63
584,147,85,56,85,66,63,50,72,55,67,22,86,59,53,70
585
586,181,125,77,132,77,71,101,55,105,51,10,129,78,103,54
587,185,49,26,53,30,38,84,71,91,78,23,51,27,87,75
588,328,67,67,67,77,41,13,21,24,32,54,68,71,18,25
589,116,72,68,75,71,40,88,52,95,45,16,73,70,90,49
590,251,67,12,75,20,63,51,62,61,52,11,71,15,58,54
591,150,54,17,54,23,74,58,46,58,51,29,53,20,57,48
592,256,98,8,106,16,58,78,30,78,38,29,103,12,79,33
593,241,62,23,68,17,64,9,49,16,56,37,65,19,14,53
594,172,117,71,121,67,50,104,42,118,28,15,119,70,113,34
595,195,64,7,64,17,37,83,53,83,63,13,65,11,82,60
596,199,71,17,77,23,68,94,64,102,56,11,75,20,99,58
597,252,96,26,102,20,116,81,55,84,55,35,98,23,83,56
598,143,74,51,80,57,58,55,30,61,36,21,76,54,59,33
599,183,54,32,61,32,57,105,34,105,51,13,57,31,104,42
600,298,120,75,131,64,58,114,38,123,29,36,129,67,119,34
601,191,103,30,108,25,68,106,67,109,70,34,105,27,107,69
602,179,85,89,89,85,56,137,69,137,79,21,87,88,136,74
603,196,25,76,29,72,80,42,32,47,37,46,27,75,44,35
604,120,51,14,55,18,56,55,34,65,44,9,54,16,59,37
605,194,107,49,112,54,69,134,39,142,31,33,110,53,136,36
606,306,31,93,40,84,68,14,42,18,42,35,35,88,16,41
607,114,97,32,101,32,58,115,54,115,58,27,99,31,114,56
608,697,119,59,125,53,56,83,41,96,54,84,122,57,91,50
609,339,58,71,71,84,48,51,31,54,34,14,67,81,53,32
610,195,89,72,89,78,77,118,34,121,31,39,90,75,119,32
611,86,98,41,101,44,44,113,56,117,60,10,100,42,115,59
612,178,48,22,52,18,65,19,56,19,62,14,49,20,20,59
613,166,15,75,21,69,40,8,28,12,24,16,18,73,11,26
614,409,46,18,57,29,62,53,70,53,82,41,54,25,54,75
615,210,122,17,126,21,42,108,63,119,52,29,123,19,115,57
616,236,39,23,43,27,44,102,26,102,39,32,41,24,103,32
617,401,38,59,46,51,111,6,53,6,62,66,41,55,7,57
618,210,99,74,105,68,89,79,68,79,73,43,103,71,80,70
619,138,62,19,67,24,54,40,43,43,40,26,65,21,42,42
620,101,98,76,102,80,55,117,60,117,63,15,99,78,118,61
621,351,13,70,13,76,47,37,26,48,15,48,14,72,43,19
622,215,80,17,86,23,66,118,64,118,73,12,84,20,117,67
623,148,72,28,77,28,63,41,58,45,54,12,75,27,44,56
624,136,69,82,69,86,83,51,57,51,62,24,70,84,52,60
625,118,103,23,107,27,51,125,41,131,47,11,106,25,128,45
626,134,67,21,72,21,58,93,37,93,43,32,69,20,94,39
627
628,239,101,25,107,25,81,133,62,140,55,48,104,24,136,58
629,176,121,91,126,86,33,109,29,115,35,20,123,88,113,34
630,245,89,76,96,76,79,85,52,95,42,25,92,77,89,49
631,109,41,81,47,81,44,41,57,47,51,15,45,82,43,56
632,156,72,16,79,23,60,53,25,53,29,38,77,20,54,27
633,262,33,78,33,90,44,91,62,97,68,27,32,86,92,64
634,193,85,77,89,73,48,29,59,37,51,24,87,76,32,57
635,181,34,45,37,42,69,11,64,18,71,40,35,43,15,67
636,157,106,23,106,30,80,98,45,98,56,11,107,27,97,49
637,226,86,71,90,75,90,64,36,69,31,24,88,74,66,35
638,278,137,64,137,71,62,27,57,27,60,34,136,68,28,58
639,175,18,44,26,44,99,25,22,25,29,15,23,45,26,24
640,126,55,66,62,73,56,42,43,46,47,9,57,69,45,45
641,106,28,78,31,81,33,22,43,25,46,15,29,80,24,44
642,184,66,39,71,34,71,69,64,75,58,31,68,36,72,62
643,262,30,22,40,12,50,0,60,8,50,28,36,15,7,52
644,301,115,22,128,9,43,51,25,56,30,31,124,12,54,27
645,382,68,58,75,65,105,124,50,128,46,51,70,61,126,47
646,163,94,24,100,30,80,103,45,107,49,11,97,26,104,47
647,211,112,14,116,18,64,120,52,127,59,35,113,16,124,57
648,483,67,70,73,64,57,13,84,24,73,72,71,67,17,81
649,238,17,47,24,40,65,59,30,59,47,15,20,45,60,39
650,153,114,44,119,49,70,127,27,133,33,33,116,47,129,30
651
652,167,48,20,53,20,60,39,57,39,67,17,51,19,40,60
653,153,43,60,47,56,81,14,45,18,49,14,46,58,17,47
654,404,116,16,124,24,111,84,24,91,17,15,120,19,87,22
655,116,15,79,19,75,60,21,54,21,59,33,16,77,22,57
656,409,13,6,13,18,27,33,47,46,60,58,14,12,40,53
657,203,131,68,138,68,72,105,37,105,44,44,134,69,104,41
658,1087,87,9,93,3,24,17,85,33,69,96,90,7,26,77
659,186,78,70,78,77,77,98,61,107,52,13,77,73,103,55
660,256,92,18,100,18,84,130,34,137,34,35,97,17,133,33
661,243,98,4,98,18,53,82,64,89,57,25,97,10,86,59
662,130,88,43,92,39,56,69,70,71,72,13,90,40,70,70
663,160,69,18,73,22,66,48,29,54,23,43,72,20,53,25
664,225,78,38,87,38,99,130,62,133,65,14,82,37,131,64
665,102,35,7,35,12,63,47,22,47,27,17,34,10,46,24
666,202,48,78,52,74,62,47,19,47,29,15,50,77,48,21
667,382,90,75,101,86,89,99,62,108,53,14,95,81,100,60
668,194,108,70,117,79,57,137,66,137,72,24,110,73,136,69
669,194,135,62,139,58,26,55,68,61,62,14,136,60,60,64
670,169,102,39,108,39,111,99,65,99,70,30,105,38,100,67
671,145,51,31,57,31,52,5,44,7,46,8,54,30,7,45
672,310,89,72,89,80,67,97,46,106,37,45,88,76,100,42
673,523,9,58,21,58,95,127,56,130,53,75,15,59,128,54
674,160,21,18,21,24,49,21,62,21,70,13,22,21,22,68
675,190,13,71,17,75,64,8,33,8,46,30,14,73,9,41
676,149,129,12,134,17,75,117,32,122,27,8,132,14,120,28
677,173,65,22,65,31,28,95,51,95,57,37,66,27,96,54
678,380,98,71,102,67,86,61,52,61,62,78,101,69,62,55
679,265,54,76,59,71,40,114,40,121,33,35,57,74,116,37
680,227,21,40,26,35,92,43,74,47,70,33,23,37,46,72
681,221,32,81,37,76,72,84,60,89,55,22,35,79,86,57
682,504,72,29,80,29,119,94,44,111,27,58,75,28,103,34
683,150,65,23,68,20,43,64,58,78,72,7,66,21,74,67
684,312,93,24,105,24,62,71,59,71,68,68,99,23,72,62
685,125,21,59,26,64,65,40,44,40,50,10,22,61,39,46
686,100,54,77,54,81,60,72,58,74,58,29,53,79,73,59
687,264,115,22,119,26,67,34,40,48,54,10,117,25,42,47
688,85,71,73,71,78,57,78,64,81,61,24,70,75,80,63
689,139,104,26,110,26,56,127,44,130,47,33,107,25,128,46
690,270,30,77,37,77,93,42,58,48,52,58,33,78,45,56
691,139,104,12,104,16,61,84,34,91,27,32,105,14,86,31
692,213,109,74,117,74,111,119,52,119,58,8,114,75,118,55
693,236,19,12,19,18,65,2,56,11,47,41,20,15,7,52
694,128,89,16,96,23,35,63,40,69,34,16,92,18,67,37
695,426,73,19,83,29,57,122,66,129,59,60,80,25,125,62
696,316,88,25,97,34,83,51,52,58,45,21,93,29,54,48
697,299,71,71,71,84,63,110,45,126,29,10,72,80,117,37
698,246,111,24,123,12,26,122,52,131,61,30,114,20,129,58
699,170,8,27,12,27,50,3,70,11,78,21,10,26,7,73
700,192,42,24,49,24,58,24,70,24,73,34,46,23,25,71
701,184,57,41,61,37,84,22,58,25,55,23,59,38,24,57
702,106,66,27,74,19,17,99,22,104,27,12,70,22,100,24
703,321,137,6,137,14,87,57,52,64,45,12,136,8,62,48
704,136,115,22,115,27,43,137,61,137,65,21,116,24,136,64
705,362,35,23,52,23,57,89,36,96,43,51,44,22,93,41
706,253,133,68,140,75,59,91,46,97,40,14,136,72,95,43
707,369,42,37,50,45,109,12,54,18,60,38,48,42,16,57
708,350,8,17,12,21,99,78,23,90,35,24,10,18,82,28
709,206,57,67,61,63,58,114,44,125,33,10,59,66,115,42
710
711,156,87,22,92,17,46,76,65,80,61,28,89,21,78,62
712,115,111,67,115,71,56,129,41,132,44,9,112,69,130,43
713,165,99,64,102,61,36,131,54,131,66,40,101,63,130,59
714,183,84,43,88,39,95,78,61,82,65,40,85,41,81,63
715,157,81,78,85,74,58,89,33,89,38,40,84,76,88,36
716,190,11,67,11,78,32,27,31,33,31,28,12,69,29,30
717,176,88,72,95,65,64,110,44,110,47,33,91,70,109,46
718,113,105,29,107,27,22,132,38,138,44,36,106,27,136,43
719,202,123,22,130,22,75,93,57,96,57,16,126,21,95,56
720,340,81,82,88,75,85,34,69,37,72,29,85,79,36,70
721,269,110,12,122,0,59,112,57,112,61,37,116,7,111,59
722,186,88,30,94,24,94,86,38,92,44,12,90,27,88,41
723,121,19,72,23,68,57,22,44,22,49,19,21,71,23,47
724,165,8,80,12,76,63,35,64,44,55,10,11,78,43,57
725,215,58,13,58,20,63,94,64,98,68,35,59,16,95,66
726,203,34,12,38,16,69,43,61,43,69,13,36,13,44,65
727,421,132,64,143,76,54,123,24,136,24,58,135,68,131,23
728,188,6,22,6,30,58,17,50,22,55,20,7,25,20,52
729,188,68,30,72,34,55,54,86,64,76,14,70,31,57,82
730,253,82,79,90,79,101,48,49,48,61,12,85,80,49,56
731,304,18,70,26,70,81,2,32,14,44,33,22,71,8,37
732,160,113,74,113,82,64,88,68,93,73,25,114,79,91,70
733,133,67,59,67,63,31,93,29,98,24,19,68,61,95,26
734,315,112,11,126,25,70,122,57,122,61,20,119,17,121,59
735,110,77,16,80,13,29,92,47,92,53,10,78,14,91,49
736,195,76,72,81,72,57,34,23,34,32,15,78,73,35,28
737
738,175,103,33,109,39,65,102,66,104,68,8,107,36,102,67
739,92,35,49,38,52,24,64,36,64,45,8,36,51,63,38
740,147,48,19,54,19,63,43,40,54,51,11,52,18,45,41
741,163,27,74,32,79,49,10,32,10,48,9,29,77,11,41
742,227,72,53,80,53,94,58,29,58,37,72,76,54,59,33
743,164,35,82,40,77,71,6,63,6,72,9,38,80,7,65
744,725,32,8,44,20,91,134,30,141,23,30,37,12,136,27
745,108,44,77,48,73,59,44,54,44,60,16,47,75,43,57
746,212,65,74,65,83,63,35,39,43,47,20,64,77,39,42
747,165,91,33,96,28,95,104,32,114,42,12,93,30,106,35
748,92,44,21,47,24,45,28,43,39,32,9,46,22,37,35
749,206,63,74,69,74,83,51,35,61,45,10,66,75,57,42
750
751,342,44,30,51,30,56,117,43,131,29,28,47,29,122,37
752,197,117,7,124,14,40,127,63,127,69,22,122,11,126,65
753,304,108,62,115,55,87,91,37,97,31,69,111,58,94,33
754,314,135,46,139,50,25,15,48,29,62,18,136,48,21,53
755,177,68,67,72,71,37,124,74,133,74,28,69,69,127,75
756,243,96,72,102,78,87,43,35,47,39,8,98,75,45,36
757,208,80,35,87,28,48,85,63,85,70,35,84,30,86,66
758,186,37,6,45,14,32,68,52,77,61,14,40,8,70,53
759,141,108,33,112,33,58,128,64,128,71,21,110,32,127,68
760,136,128,74,132,78,55,125,39,129,39,17,129,76,127,38
761,201,121,38,128,31,84,131,46,137,46,18,124,34,135,45
762,163,101,14,108,7,47,89,44,89,53,7,104,10,88,49
763,164,16,19,19,22,62,64,47,64,50,20,18,20,63,48
764,226,105,30,109,26,112,125,38,130,43,40,107,27,126,40
765,168,110,61,116,61,103,83,50,85,50,10,113,62,84,51
766,134,122,36,125,39,33,126,64,139,77,13,124,37,131,70
767,267,70,19,77,12,62,57,66,65,66,69,72,16,61,67
768,554,122,67,136,81,109,131,64,137,58,32,129,75,133,61
769,162,46,37,51,32,61,85,38,90,43,12,48,34,86,40
770,178,102,86,111,77,36,118,36,118,40,18,105,82,117,38
771,246,67,59,77,69,71,114,69,114,77,31,73,66,113,72
772,247,116,81,124,81,95,122,41,131,50,15,120,82,128,48
773,208,115,24,122,24,84,118,47,118,58,17,118,23,117,54
774,348,85,51,96,40,78,70,78,80,68,34,88,47,73,76
775,214,30,71,30,78,73,55,50,63,42,13,29,75,58,46
776,178,106,29,111,24,60,89,54,95,60,30,109,25,93,57
777,169,88,69,93,74,65,80,35,86,29,23,89,71,82,32
778,162,123,33,130,40,70,123,49,125,47,13,127,36,124,47
779,132,68,67,72,71,40,32,62,36,66,32,69,69,35,64
780,218,86,37,94,45,66,54,45,54,57,10,90,40,55,51
781,275,118,72,128,72,94,121,35,124,32,59,122,73,122,33
782,194,112,78,112,84,51,119,64,125,58,64,111,81,121,61
783,179,92,30,98,24,53,116,51,121,56,40,94,27,119,55
784,159,84,66,84,72,67,99,63,115,63,14,83,69,108,64
785,145,112,60,112,65,73,107,34,113,28,15,111,63,110,30
786,152,43,55,46,52,29,24,32,31,25,55,45,54,27,30
787,149,127,47,131,47,92,109,75,112,72,24,129,46,110,73
788,125,114,71,118,71,62,107,46,115,54,35,116,72,112,50
789,256,113,27,122,27,86,73,28,84,17,23,118,26,80,20
790,142,97,32,101,36,65,73,44,81,36,38,100,34,79,39
791
792,169,73,25,76,28,77,43,23,43,33,27,75,26,44,29
793,184,41,77,45,81,42,97,55,100,52,20,43,80,98,53
794,678,27,10,27,16,68,4,48,16,36,91,28,13,12,41
795,100,86,23,92,29,56,81,38,84,35,29,90,26,82,36
796,122,90,18,97,11,56,89,27,95,33,20,93,14,94,31
797,159,70,72,76,72,69,53,52,60,59,35,73,73,55,55
798
799,171,20,80,20,88,34,6,36,6,48,11,19,83,7,41
800,174,110,75,110,81,78,80,41,80,44,10,111,78,81,42
801,350,120,21,127,14,61,102,23,119,40,47,124,18,112,32
802,213,73,65,76,62,62,22,65,22,75,38,75,64,23,68
803
804,257,41,40,49,32,86,51,54,53,56,46,46,34,53,55
805,303,32,82,32,92,31,120,29,124,25,41,31,87,122,26
806,186,120,73,125,73,66,114,40,120,46,49,123,74,117,44
807,273,38,63,38,70,73,117,69,120,66,50,37,66,118,67
808,198,24,74,29,69,54,85,59,88,56,20,27,72,87,58
809,182,9,67,9,71,67,57,57,65,49,11,8,69,60,53
810,163,66,17,71,17,70,27,29,31,25,10,69,16,30,27
811,107,60,67,60,72,54,63,38,63,40,14,59,70,62,39
812,235,26,26,36,26,62,34,61,34,73,33,29,25,35,67
813,297,14,17,23,26,67,81,42,93,30,11,18,20,89,33
814,106,12,10,16,14,58,25,26,25,30,43,15,12,26,28
815,222,107,78,110,75,36,22,69,22,73,40,109,77,23,71
816,156,95,21,99,25,67,102,62,104,64,14,98,23,102,63
817,195,81,12,81,23,60,82,58,85,55,25,82,17,83,56
818,216,37,77,42,82,52,26,29,31,29,33,39,80,29,28
819,186,79,87,83,83,64,65,61,78,48,13,80,85,71,54
820,240,2,20,9,13,61,63,22,66,25,34,7,16,65,23
821,145,90,77,94,73,60,96,55,102,49,34,93,75,98,54
822,142,30,20,35,25,63,44,51,44,54,15,33,22,45,52
823,640,30,67,41,78,105,90,70,90,74,40,37,75,89,71
824,157,76,25,80,29,46,120,31,120,38,44,78,26,119,35
825,280,78,78,87,69,85,71,33,75,37,38,83,74,72,35
826,155,117,76,117,82,62,110,48,121,37,10,118,79,112,47
827,177,66,62,69,65,59,67,19,67,29,45,67,64,66,25
828,165,98,23,102,27,73,125,56,125,61,36,100,24,124,58
829,161,41,74,45,78,57,17,35,17,40,15,43,77,18,38
830,263,87,23,101,23,83,82,60,88,60,33,93,22,84,61
831,148,115,23,120,28,60,123,52,123,59,21,118,25,122,55
832,247,14,10,23,19,74,5,37,8,40,48,20,15,7,38
833,187,117,69,117,75,60,107,25,118,36,14,116,73,112,31
834,226,39,75,45,69,78,56,29,56,33,42,42,73,57,30
835,244,62,25,69,18,61,115,40,119,44,26,65,21,117,43
836,355,113,75,113,86,89,88,32,88,43,8,112,81,89,38
837,524,90,11,90,19,120,120,15,134,29,54,89,15,129,23
838
839,177,98,27,104,27,85,98,60,106,52,13,101,26,101,58
840,199,69,7,79,17,65,53,33,60,26,12,75,12,56,31
841,180,48,23,52,23,58,7,59,17,49,18,50,22,15,52
842,216,124,9,132,17,46,133,71,136,68,13,128,14,134,69
843,210,34,63,38,67,55,96,39,100,35,25,35,65,98,36
844,110,111,19,111,23,56,113,41,113,52,13,110,21,112,45
845,172,37,63,37,68,82,76,56,78,58,30,36,65,77,58
846,172,56,25,61,25,101,33,27,33,33,12,59,24,34,29
847,220,127,22,132,22,74,112,73,117,78,30,129,21,114,76
848,184,108,68,108,77,60,123,47,123,54,27,107,74,124,51
849,205,30,68,36,62,67,64,28,66,26,16,33,66,65,26
850,157,101,54,105,58,49,59,41,59,50,10,102,56,60,43
851,182,86,46,92,46,80,121,60,124,63,39,89,45,122,62
852,372,18,74,30,74,104,17,43,21,43,35,24,75,19,42
853,151,108,77,114,77,69,116,47,116,53,31,111,78,115,50
854,151,82,14,87,19,64,54,42,64,32,10,86,17,62,35
855,260,68,7,68,16,98,68,36,70,38,39,67,12,68,37
856,163,96,21,106,21,93,79,33,88,24,17,103,20,83,30
857,187,31,34,39,26,52,58,63,65,56,28,36,28,61,59
858,211,115,33,119,37,48,44,44,50,50,20,117,34,48,47
859,195,20,24,26,18,40,12,80,12,84,10,22,21,13,82
860,194,102,75,107,75,76,86,38,95,47,31,105,76,92,43
861,204,37,54,42,54,29,106,73,109,70,55,39,55,107,71
862,234,119,17,126,24,43,74,47,74,61,27,121,20,75,52
863,245,100,79,106,73,96,93,48,106,61,11,104,76,99,55
864,174,97,16,102,21,65,96,49,107,49,19,100,18,100,48
865,266,95,31,102,24,119,104,42,107,45,50,98,27,104,43
866,221,71,62,71,67,55,63,18,63,28,45,72,64,64,24
867,231,126,64,133,64,84,92,63,107,78,15,129,65,98,70
868,197,103,6,103,14,60,120,13,126,19,39,102,10,123,15
869,122,63,72,70,72,61,49,58,52,61,19,67,73,50,60
870,130,73,34,77,30,64,53,35,53,42,36,75,31,54,38
871,117,73,37,80,30,55,81,43,85,47,28,75,34,82,45
872,158,110,82,114,78,56,116,32,119,35,14,113,80,117,34
873,578,119,79,129,89,112,119,33,122,30,25,123,84,120,31
874,121,102,54,102,60,65,117,51,123,45,14,101,56,120,47
875,232,115,73,120,68,102,78,64,88,54,12,118,71,84,59
876,722,9,18,20,29,114,11,55,20,46,108,12,20,15,52
877,142,104,23,110,17,64,105,54,108,51,17,106,20,106,52
878,127,13,29,13,34,58,29,46,29,56,16,14,32,30,54
879,131,132,19,136,15,62,123,48,126,45,11,134,16,124,46
880,112,110,87,113,84,38,137,68,137,83,10,111,85,136,76
881,102,126,37,132,37,61,137,53,137,57,10,129,36,136,55
882,244,58,30,64,30,101,99,54,108,45,22,61,29,104,48
883,194,119,73,132,73,36,117,23,117,26,62,123,74,116,24
884,153,88,67,94,67,51,53,51,56,54,34,91,68,55,52
885,204,91,30,95,30,72,107,49,107,67,25,93,29,106,58
886,188,62,28,66,28,62,26,52,36,42,24,64,27,32,47
887,217,102,16,107,21,59,104,46,117,59,18,105,18,110,51
888,1061,85,67,99,81,104,112,50,129,33,34,92,75,119,42
889,136,123,16,123,21,58,107,40,111,44,36,122,18,109,43
890,258,115,74,122,67,72,76,24,83,24,40,120,70,79,23
891,241,36,52,46,42,109,64,40,72,32,12,40,49,66,37
892,258,50,28,59,37,62,11,27,11,34,31,54,31,12,30
893,176,63,54,66,57,71,89,63,94,68,42,65,55,90,65
894,151,90,17,95,17,49,53,34,59,28,30,93,16,58,30
895,216,100,69,100,75,84,94,17,94,24,24,99,72,95,20
896,252,64,6,79,6,40,103,48,108,43,18,70,7,105,45
897,381,103,25,108,30,73,39,70,56,70,34,106,27,48,71
898,124,127,34,130,31,52,121,59,128,66,10,128,32,125,64
899,281,86,21,97,32,61,102,67,111,67,46,93,29,106,68
900,217,35,32,42,25,65,60,54,67,54,14,38,28,63,53
901,149,12,35,18,35,62,43,65,46,68,19,15,34,45,66
902,141,24,65,27,62,68,7,42,14,42,35,26,64,11,43
903,214,103,69,106,72,36,56,17,56,24,53,104,71,55,20
904,125,32,16,37,21,64,13,33,18,28,20,34,17,16,31
905,333,93,11,97,7,59,122,57,122,71,64,94,9,121,66
906,236,111,24,118,17,75,101,72,109,64,17,115,19,105,67
907,534,58,75,72,61,70,70,23,80,33,16,63,71,76,30
908,196,32,37,38,37,111,24,49,24,51,32,35,36,25,50
909,267,93,75,96,78,37,121,45,130,54,60,94,77,124,49
910,307,81,27,93,15,107,92,42,97,47,34,90,17,95,44
911,152,69,27,69,32,85,103,30,107,30,30,68,30,105,29
912,186,72,11,78,17,40,83,59,83,66,11,76,14,82,64
913,170,12,21,23,21,79,6,38,6,44,14,16,20,7,41
914,170,63,18,70,11,74,60,38,60,40,10,67,13,61,39
915,159,94,22,98,18,59,115,23,121,29,41,96,19,117,26
916,135,35,66,41,66,58,22,40,22,44,39,38,67,23,42
917,219,112,77,117,77,61,118,24,118,37,28,115,78,117,32
918,216,68,65,75,65,84,38,50,44,56,30,71,66,42,53
919,274,26,24,35,15,76,6,43,6,49,24,32,17,7,46
920,160,66,34,70,30,50,47,57,55,65,23,67,32,53,62
921,172,132,9,132,15,68,104,32,109,27,33,131,12,106,29
922,830,95,59,113,41,73,61,70,61,74,35,103,50,62,72
923,240,109,15,109,23,81,110,54,110,63,48,108,19,109,60
924,191,42,75,46,71,65,18,45,26,53,28,44,74,23,49
925,100,130,39,134,35,30,121,59,121,65,37,131,37,122,62
926,207,103,29,113,29,62,72,67,76,63,28,109,28,75,65
927,209,84,64,89,69,65,38,34,48,44,16,86,67,46,43
928,126,106,21,109,24,61,111,48,111,52,35,108,22,112,50
929,125,88,25,93,25,62,73,50,73,55,15,90,24,72,52
930,346,82,18,89,18,67,9,58,17,66,62,85,17,12,60
931
932,159,66,75,71,70,62,55,42,63,50,14,69,73,58,44
933,343,32,37,41,28,96,62,57,68,63,28,34,34,64,60
934,153,77,35,85,27,19,123,48,127,52,21,81,32,124,50
935,185,128,25,133,20,61,110,57,110,62,34,130,22,109,60
936,162,33,13,37,17,66,40,50,44,54,37,36,15,42,51
937,162,67,68,72,73,50,94,32,96,34,22,69,71,94,33
938,114,46,68,46,74,62,52,49,52,53,18,47,71,53,51
939,246,33,35,37,31,68,113,33,118,38,20,34,33,116,37
940,150,49,70,55,64,61,41,33,41,36,16,53,67,42,34
941,132,23,24,28,24,65,13,48,25,60,8,25,23,18,52
942,281,58,22,58,28,117,18,41,22,37,55,59,25,21,39
943,166,88,76,95,76,84,105,68,110,63,12,91,77,107,65
944,267,20,79,28,79,64,10,13,15,18,42,24,80,12,14
945,178,28,19,39,19,64,55,38,60,43,7,34,18,57,41
946,750,85,9,96,20,114,50,21,50,37,13,91,14,51,28
947,127,105,25,110,25,62,120,43,124,47,29,108,24,121,45
948,142,59,23,68,32,43,70,58,77,65,15,67,30,73,60
949,248,81,33,86,28,73,97,72,97,79,59,83,30,96,75
950,173,125,44,125,53,67,116,65,116,78,8,124,48,115,71
951,233,73,71,79,77,90,98,48,101,51,9,76,75,99,50
952,185,55,77,61,71,57,37,47,45,39,20,59,74,42,43
953,172,107,25,107,30,76,102,62,105,65,59,106,27,103,64
954,201,131,83,135,79,69,117,29,117,33,34,132,81,116,31
955,141,31,56,37,62,87,24,49,26,47,14,33,59,25,49
956,157,97,34,101,38,57,99,70,104,65,38,99,35,102,68
957,309,49,83,60,72,87,37,65,45,73,10,57,76,39,66
958,309,71,13,79,21,80,30,52,30,55,14,75,16,31,54
959,216,29,79,29,83,36,103,32,103,37,18,30,82,102,34
960,221,63,68,70,68,88,43,38,47,42,36,67,69,45,39
961,217,95,28,101,22,78,100,47,100,56,41,98,24,99,53
962,262,10,69,15,69,70,26,32,31,27,80,13,70,29,30
963
964,157,44,11,44,17,60,44,51,44,55,28,45,14,45,53
965,142,77,80,77,86,45,68,55,71,52,31,76,83,69,53
966,125,65,81,68,78,82,52,70,56,74,30,67,80,55,72
967,131,46,34,50,38,66,40,62,43,65,19,49,36,42,63
968,163,133,34,138,34,63,134,58,141,65,34,136,33,136,61
969,292,131,35,136,30,51,89,65,98,56,47,133,32,93,60
970,171,116,22,121,27,57,77,42,77,45,45,119,24,76,43
971,154,19,51,28,42,85,8,38,12,34,25,27,44,11,36
972,322,27,89,34,82,73,9,61,24,76,26,32,85,18,69
973,224,20,25,28,17,70,20,57,27,50,10,22,22,25,53
974,234,125,72,132,79,48,59,59,59,77,12,128,76,60,68
975,211,61,75,71,75,48,74,52,86,52,19,66,76,83,51
976,213,61,51,65,55,98,66,60,81,75,19,63,52,74,67
977,182,118,68,123,73,62,100,41,108,41,20,120,71,105,42
978,154,62,34,65,37,95,63,69,65,67,11,64,35,65,68
979,141,107,70,107,76,57,107,46,107,49,64,106,73,106,48
980,191,38,22,42,26,40,21,79,26,74,51,40,23,24,77
981,139,75,78,78,81,52,104,62,111,62,19,76,80,107,63
982,213,89,30,96,23,35,51,65,51,68,55,91,27,52,67
983,141,30,22,34,18,60,6,42,6,47,15,32,19,7,44
984,188,46,84,46,91,50,14,39,17,42,27,47,88,16,40
985,195,14,65,17,62,68,46,25,55,25,20,16,64,48,24
986,164,134,33,139,28,63,135,54,139,58,34,136,30,136,56
987,338,36,61,50,61,75,77,32,77,46,17,44,62,76,38
988,213,14,34,20,40,77,43,67,53,67,20,18,37,49,66
989,338,46,87,57,76,53,100,60,108,52,42,49,85,103,56
990,152,112,24,117,19,60,120,50,120,59,9,114,21,119,54
991,251,11,28,18,28,62,41,70,41,83,15,14,27,40,79
992,193,46,72,46,77,74,38,30,45,37,31,45,75,42,33
993,165,35,56,41,56,65,47,33,53,27,43,38,57,50,31
994,207,74,3,74,14,88,46,20,46,26,14,75,7,47,23
995,325,62,82,67,87,65,103,33,114,44,29,63,84,107,38
996,126,21,62,24,59,42,29,30,36,23,14,23,61,34,26
997,123,123,14,126,17,35,98,46,101,49,27,124,16,99,48
998,113,67,68,67,73,20,28,61,31,64,24,66,70,30,62
999,232,69,68,76,68,86,111,71,121,61,46,72,69,117,64
