lef-pad 1.0 bad0
left-pad 1.0 a1a0
left-pad 1.1 a1a1
parser 2.0 c2c0
parser 2.2 c2c2
zip 3.0 ffff
