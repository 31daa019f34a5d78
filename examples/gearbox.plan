# A quieter gearbox. The helical gears fail a check after they've already changed the housing, and
# a crash then orphans the work on the bearing seats. The change commits all the same.

vault office
  part assembly r12 gearbox, 40 kW
vault gears
  part pinion r3 spur, 18 teeth
  part wheel r5 spur, 54 teeth
vault shafts
  part input-shaft r2 solid, 25 mm
  part output-shaft r4 solid, 40 mm
vault housings
  part case r7 cast iron

change quiet-gearbox on office
  try ribs on housings
    edit case cast iron, ribbed
  try helical on gears
    edit pinion helical, 19 teeth
    edit wheel helical, 57 teeth
    try thrust-collar on housings
      edit case cast iron, ribbed, thrust collar
    reject too much axial load
  or herringbone on gears
    edit pinion herringbone, 19 teeth
    edit wheel herringbone, 57 teeth
  try stiffen on shafts
    edit input-shaft solid, 30 mm
    try seats on housings
      edit case cast iron, ribbed, 30 mm seats
      work 400
  edit assembly quiet gearbox, 40 kW

crash shafts at 200 for 60
