GAUGE = 2.2  # stitches to the centimeter
EDGE_STS = 5


def round_to(stitches, multiple):
    return multiple * round(stitches / multiple)


def sweater(chest, wrist, upper_arm):
    body = round(chest * GAUGE)  # require: even (1x1 rib)
    front = body // 2
    panel = front - 2 * EDGE_STS  # require: multiple of 8 plus 3 (lace)

    cuff = round_to(wrist * GAUGE, 4)  # require: multiple of 4 (2x2 rib)
    sleeve = cuff
    while sleeve < upper_arm * GAUGE:
        sleeve += 2
    # require sleeve: multiple of 6 plus 1 (cable)
    return body, panel, cuff, sleeve


for size in [(86, 18, 30), (96, 19, 33), (106, 20, 36)]:
    print(sweater(*size))
