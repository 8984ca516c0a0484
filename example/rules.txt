bases = MEM IND

report = 1h
release = 15m
min_connection = 45m
max_connection = 5h
min_rest = 10h
max_rest = 30h

max_duty = 12h
max_duty_flying = 8h
max_duty_flights = 4
max_duties = 4
max_trip = 4d
