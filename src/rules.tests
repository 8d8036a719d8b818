const office = Rules {
  full_day_minutes: 300,
  center: Rates { part_day: 30, full_day: 50 },
  home: Rates { part_day: 20, full_day: 35 },
  division: :proportional,
}

expect office.day_price(:center, 0) == 0
expect office.day_price(:center, 1) == 30
expect office.day_price(:center, 299) == 30
expect office.day_price(:center, 300) == 50
expect office.day_price(:home, 299) == 20
expect office.day_price(:home, 1440) == 35
