GAUGE = 2.2
chest = 96
body = round(chest * GAUGE)  # require: multiple of 4 (2x2 rib)
front = body // 2
