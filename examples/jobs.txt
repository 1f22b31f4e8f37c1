job Station ute
serial FJ40-41200
WP-100  # water pump
8 x BT-8
SL-40
2 x CP-41

job Bore runner
serial FJ40-88000
WP-100
TR-20
FP-50  # fuel pump
