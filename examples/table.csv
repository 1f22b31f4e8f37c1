part,replaced_by,needs,first_serial,last_serial,pack,unsure,note
WP-100,WP-200,HA-7 + 4 x BT-8,,FJ40-49999,,,early block
WP-100,WP-200,,FJ40-50000,,,,
WP-200,WP-300,,,,,,
WP-300,,,,,1,,Water pump
HA-7,,,,,1,,Hose adapter
BT-8,,,,,10,,Bolt M8
TR-20,TR-21 + 2 x TE-22,,,,,,
TR-21,,,,,1,,Tie rod
TE-22,,,,,1,,Tie rod end
FP-50,FP-51,,,,,,
FP-51,FP-50,,,,,,
SL-40 + 2 x CP-41,KIT-44,,,,,,
KIT-44,,,,,1,,Master cylinder kit
