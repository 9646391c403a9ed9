101 publish left-pad 1.0 a1a0
102 publish parser 2.0 c2c0
103 publish lef-pad 1.0 bad0
104 remove-package lef-pad
105 withdraw parser 2.0
106 restore parser 2.0
107 publish parser 2.1 c2c1
108 publish left-pad 1.1 a1a1
109 publish zip 3.0 d3d0
110 publish parser 2.2 c2c2
111 withdraw left-pad 1.1
112 publish parser 2.3 c2c3
