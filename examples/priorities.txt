priority normal 8h
priority urgent 4h on always

calendar always
  hours mon-sun 00:00-24:00
  offset +00:00
