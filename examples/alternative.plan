vault gears
  part pinion r3 spur
vault housings
  part case r7 cast iron

change gearbox on housings
  try helical on gears
    edit pinion helical
    reject too much axial load
  or herringbone on gears
    edit pinion herringbone
  edit case ribbed
