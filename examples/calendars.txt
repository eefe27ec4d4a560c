calendar london
  hours mon-fri 09:00-17:00
  holiday 2027-01-01             # New Year's Day
  holiday 2027-03-26 2027-03-29  # Easter
  offset +00:00
  offset +01:00 from 2027-03-28T01:00Z
  offset +00:00 from 2027-10-31T01:00Z

calendar tokyo
  hours mon-fri 09:00-12:00 13:00-18:00
  holiday 2027-03-22
  offset +09:00
