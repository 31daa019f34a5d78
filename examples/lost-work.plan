# The gears vault crashes after it has handed up its edit. Nobody notices until the vote.

vault housings
  part case r7 cast iron
vault gears
  part pinion r3 spur, 18 teeth

change light-gearbox on housings
  try lighten on gears
    edit pinion spur, 18 teeth, webbed
  edit case aluminium
  work 300

crash gears at 100 for 50
