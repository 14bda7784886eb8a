import ./point { at_mm, mm }

expect long_date(0) == "1 September"
expect long_date(30 * ticks_per_day - 1) == "30 September"
expect long_date(30 * ticks_per_day) == "1 October"
expect short_date(60 * ticks_per_day) == "31 Oct"
expect short_date(90 * ticks_per_day) == "30 Nov"
expect long_date(last_tick) == "21 December"

expect date_range(0, 19) == "1 Sep"
expect date_range(0, 20) == "1–2 Sep"
expect date_range(0, 600) == "1 Sep–1 Oct"

expect throw(0, 100 * mm) == at_mm(-150, -30)
expect throw(2000, 100 * mm) == at_mm(-550, 110)
