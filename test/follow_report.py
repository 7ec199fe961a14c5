#!/usr/bin/env python3
# Plans voyages of real size with the built program, and follows each printed report as an engineer
# would, a ton at a time. Every rule has to hold, and every printed figure has to match.
import os
import random
import re
import subprocess
from decimal import Decimal


def make_voyage(seed, tank_count, port_count):
    rng = random.Random(seed)
    sizes = [rng.randrange(400, 900) for _ in range(tank_count)]
    # Each tank is [tons, grade, the day its test is back].
    tanks = [[400, "F", 0], [400, "F", 0], [200, "G", 0]] + [[0, None, 0] for _ in sizes[3:]]
    lines = [f"tank T{n} {size} t holds {tanks[n][0]} t {tanks[n][1] or 'F'}" for n, size in enumerate(sizes)]
    offers, legs, day = {}, [], 0
    for port in range(port_count):
        lines.append(f"port P{port}")
        for grade in "FG":
            price, fee, test = Decimal(rng.randrange(50000, 90000)) / 100, rng.randrange(9000), rng.randrange(5)
            offers[day, grade] = (price, fee, test)
            lines.append(f"sells {grade} at {price} fee {fee} test {test} days")
        days = rng.randrange(3, 12)
        leg = (days, days * rng.randrange(50, 80), "F", 120) if port % 4 < 3 else (3, 170, "G", 40)
        lines.append("leg %d days burns %d t %s reserve %d t" % leg)
        legs.append(leg)
        day += leg[0]
    return "\n".join(lines + ["port End"]), sizes, tanks, offers, legs


def rows(section):
    return [re.split(r" {2,}", line.strip()) for line in section.splitlines()[2:]]


def money(text):
    return Decimal(text.replace(",", ""))


def follow(report, sizes, tanks, offers, legs):
    purchases, verdict, levels, burns, balances = report.split("\n\n")
    levels = rows(levels)[1:]
    passages = []  # The least usable fuel on each leg, and its draws as (day, tank, tons)
    for row in rows(burns):
        if len(row) == 8:
            passages.append((int(row[4]), []))
        passages[-1][1].append((int(row[-3]), int(row[-2][1:]), int(row[-1])))

    def aboard(grade):
        return sum(tank[0] for tank in tanks if tank[1] == grade)

    def expect_levels(moment):
        cells = [f"{tons} {grade}{'*' * (tested > day)}" if tons else "-" for tons, grade, tested in tanks]
        assert levels.pop(0)[-len(tanks) - 1:] == [moment] + cells

    start, bought, cost, day = {g: aboard(g) for g in "FG"}, {"F": 0, "G": 0}, 0, 0
    assert len(passages) == len(legs)
    for (days, tons, grade, reserve), (least_usable, draws) in zip(legs, passages):
        expect_levels("arrive")
        deliveries = [row for row in rows(purchases) if int(row[0]) == day]
        for _, _, sold, total, _, _, charged, test_back, into in deliveries:
            price, fee, test = offers[day, sold]
            fills = [(int(tank), int(share)) for tank, share in re.findall(r"T(\d+): (\d+)", into)]
            for tank, share in fills:
                assert tanks[tank][0] == 0 and share <= sizes[tank]
                tanks[tank] = [share, sold, day + test]
            assert sum(share for _, share in fills) == int(total) and test_back == f"day {day + test}"
            assert money(charged) == price * int(total) + fee
            bought[sold] += int(total)
            cost += money(charged)
        if deliveries:
            expect_levels("leave")

        usable = []
        feed = [(from_day, tank, ton == 0) for from_day, tank, share in draws for ton in range(share)]
        assert len(feed) == tons
        for ton, (from_day, tank, is_first) in enumerate(feed):
            today = day + ton * days // tons
            assert from_day == today or not is_first
            assert tanks[tank][0] > 0 and tanks[tank][1] == grade and tanks[tank][2] <= today
            tanks[tank][0] -= 1
            usable.append(sum(t[0] for t in tanks if t[1] == grade and t[2] <= today))
        assert least_usable == min(usable) >= reserve
        day += days

    expect_levels("arrive")
    assert money(re.match(r"Total cost (\S+)\. ", verdict)[1]) == cost
    for row, grade in zip(rows(balances), "FG"):
        burned = sum(leg[1] for leg in legs if leg[2] == grade)
        assert row == [grade] + [str(n) for n in (start[grade], bought[grade], burned, aboard(grade))]
        assert start[grade] + bought[grade] - burned == aboard(grade)

    saving = re.search(r"save at most (\S+)\. ", verdict)
    assert not saving or 0 < money(saving[1]) < cost * Decimal("0.03"), verdict


for seed, (tank_count, port_count) in enumerate([(5, 8), (6, 12), (8, 15), (12, 20), (10, 50)]):
    text, *voyage = make_voyage(seed, tank_count, port_count)
    print(f"{tank_count} tanks and {port_count} ports")
    command = [os.environ["PROGRAM"], "-", "--effort", "2"]
    follow(subprocess.run(command, input=text, stdout=subprocess.PIPE, text=True, check=True).stdout, *voyage)
