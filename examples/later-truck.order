step pack 07:00 to 12:00
step truck 06:00 to 18:00
loading: truck at least 30m after pack
departure: truck at 07:00
tick 2 change departure: truck at 11:00
