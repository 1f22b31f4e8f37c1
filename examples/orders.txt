JOB    Station ute, serial FJ40-41200
ORDER  2 packs of BT-8  (10 a pack: 12 needed, 8 left over)  # Bolt M8
         line 3: WP-100 # water pump
         line 4: 8 x BT-8
         1 x WP-100 -> 1 x WP-200 with 1 x HA-7 + 4 x BT-8  (table line 2, serials up to FJ40-49999: early block)
ORDER  1 x HA-7  # Hose adapter
         line 3: WP-100 # water pump
         1 x WP-100 -> 1 x WP-200 with 1 x HA-7 + 4 x BT-8  (table line 2, serials up to FJ40-49999: early block)
ORDER  1 x KIT-44  # Master cylinder kit
         line 5: SL-40
         line 6: 2 x CP-41
         1 x SL-40 + 2 x CP-41 -> 1 x KIT-44  (table line 13)
ORDER  1 x WP-300  # Water pump
         line 3: WP-100 # water pump
         1 x WP-100 -> 1 x WP-200 with 1 x HA-7 + 4 x BT-8  (table line 2, serials up to FJ40-49999: early block)
         1 x WP-200 -> 1 x WP-300  (table line 4)

JOB    Bore runner, serial FJ40-88000
ORDER  2 x TE-22  # Tie rod end
         line 11: TR-20
         1 x TR-20 -> 1 x TR-21 + 2 x TE-22  (table line 8)
ORDER  1 x TR-21  # Tie rod
         line 11: TR-20
         1 x TR-20 -> 1 x TR-21 + 2 x TE-22  (table line 8)
ORDER  1 x WP-300  # Water pump
         line 10: WP-100
         1 x WP-100 -> 1 x WP-200  (table line 3, serials from FJ40-50000)
         1 x WP-200 -> 1 x WP-300  (table line 4)
FLAG   line 12: FP-50 # fuel pump
         FP-50 has replacements that go round in a circle:
           1 x FP-50 -> 1 x FP-51  (table line 11)
           1 x FP-51 -> 1 x FP-50  (table line 12)

