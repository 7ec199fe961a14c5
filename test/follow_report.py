#!/usr/bin/env python3
# Plans voyages of real size with the built program, and follows each printed report as an engineer
# would, a ton at a time. Every rule has to hold, and every printed figure has to match.
import os
import random
import re
import subprocess
from collections import namedtuple
from dataclasses import dataclass, field, replace
from decimal import Decimal

Offer = namedtuple("Offer", "grade price fee test")
Leg = namedtuple("Leg", "days tons grade reserve")
Cleaning = namedtuple("Cleaning", "days cost")
Port = namedtuple("Port", "name offers legs")  # The legs are those to the next port.

# The total, the most that another plan is said to save, and the notable cases that were met
Followed = namedtuple("Followed", "cost saving met")


@dataclass
class Tank:
    size: int
    tons: int = 0
    grade: str = "F"
    tested_on: int = 0
    is_starting_fuel: bool = True
    takes: dict = field(default_factory=dict)  # Each grade's Cleaning, or None
    empty_from: int = 0  # The day after the last one on which it was burned


def no_takes_voyage(seed, tank_count, port_count):
    rng = random.Random(seed)
    sizes = [rng.randrange(400, 900) for _ in range(tank_count)]
    tanks = [Tank(sizes[0], 400), Tank(sizes[1], 400), Tank(sizes[2], 200, "G")] + [Tank(size) for size in sizes[3:]]
    ports = []
    for number in range(port_count):
        offers = [random_offer(rng, grade) for grade in "FG"]
        days = rng.randrange(3, 12)
        leg = Leg(days, days * rng.randrange(50, 80), "F", 120) if number % 4 < 3 else Leg(3, 170, "G", 40)
        ports.append(Port(f"P{number}", offers, [leg]))
    return tanks, ports + [Port("End", [], [])]


# It invites the cases in AWKWARD_CASES, and its legs don't divide evenly into days.
def awkward_voyage(seed, tank_count, port_count):
    rng = random.Random(seed)
    tanks = [Tank(900, 500, "F", 3), Tank(600, 450), Tank(300, 260, "G"), Tank(200, 150, "H", 9)]
    tanks += [Tank(rng.randrange(300, 900)) for _ in range(tank_count - 4)]
    ports = []
    for number in range(port_count):
        offers = [random_offer(rng, grade) for grade in "FGH"]
        offers.append(Offer("X", 0, 0, 0))  # It's free, but no leg burns it.
        if number % 4 == 1:  # This is cheap, but so slow that the other offer of F may be needed too.
            offers.append(Offer("F", rng.randrange(300, 400), 500, rng.randrange(12, 16)))
        days = rng.randrange(6, 12)
        legs = [Leg(days, days * 60 + rng.randrange(days), "F", 120)]
        if number % 2 == 1:
            legs.append(Leg(3, rng.randrange(70, 130), rng.choice("GH"), 30))
        if number % 5 == 3:
            legs.append(Leg(2, 0, "G", 10))
        ports.append(Port(f"Port {number}", [] if number % 4 == 2 else offers, legs))
    return tanks, ports + [Port("End", [Offer("F", 0, 0, 0)], [])]


AWKWARD_CASES = {
    "starting fuel that waits for its test, and is then burned",
    "a change of grade at sea",
    "two deliveries of one grade at a port",
    "a port that sells nothing",
    "a leg that burns nothing",
    "a delivery into several tanks",
    "a tank that changes grade",
    "a grade that no leg burns, after a saving",
}


# Its first tank is for diesel (G), and some of its heavy fuel tanks (F) can be cleaned for that.
def piped_voyage(seed, tank_count, port_count):
    rng = random.Random(seed)
    tanks = [Tank(300, 250, "G", takes={"G": None})]
    for number in range(1, tank_count):
        cleaning = Cleaning(rng.randrange(5), Decimal(rng.randrange(2_000_000)) / 100)
        choices = [{"F": None}, {"F": None, "G": cleaning}, {"G": cleaning, "F": cleaning}]
        tanks.append(Tank(rng.randrange(400, 900), 400 * (number < 3), takes=rng.choice(choices)))
    tanks[-1] = Tank(rng.randrange(150, 300), 0, "G", takes=rng.choice([{}, {"G": None}]))
    ports = []
    for number in range(port_count):
        days = rng.randrange(4, 12)
        legs = [Leg(days, days * rng.randrange(45, 70), "F", 120)]
        if rng.random() < 0.6:
            legs.append(Leg(3, rng.randrange(80, 200 if number < 2 else 500), "G", 40))
        ports.append(Port(f"P{number}", [random_offer(rng, grade) for grade in "FG"], legs))
    return tanks, ports + [Port("End", [], [])]


CLEANING_CASES = {
    "a cleaning that starts as soon as its tank is empty",
    "a tank that's cleaned twice",
    "a fill that's spared a cleaning by the last fuel",
}


# Sails a random plan that buys each grade only at its lowest price, with no fee, and burns all that
# it buys. The voyage is then written to fit, so no plan can cost less than that one.
def voyage_with_known_cost(seed, tank_count, port_count):
    rng = random.Random(seed)
    lowest = {"F": Decimal("500.25"), "G": Decimal("700.10"), "H": Decimal("610.99")}
    tanks = [Tank(rng.randrange(300, 900)) for _ in range(tank_count)]
    aboard, ports, cost = [replace(tank) for tank in tanks], [], 0
    for number in range(port_count):
        offers = [Offer(grade, low + rng.randrange(1, 50), rng.randrange(900), 0) for grade, low in lowest.items()]
        if number % 2 == 0:
            offers += [Offer(grade, low, 0, 0) for grade, low in lowest.items()]
            for tank in aboard:
                if tank.tons == 0:
                    tank.tons, tank.grade = tank.size, rng.choice("FGH")
                    cost += tank.size * lowest[tank.grade]
        legs, is_last = [], number == port_count - 1
        for tank in aboard if is_last else rng.sample(aboard, 2):
            tons = tank.tons if is_last or rng.random() < 0.7 else rng.randint(0, tank.tons)
            legs.append(Leg(2, tons, tank.grade, 0))
            tank.tons -= tons
        ports.append(Port(f"P{number}", offers, legs))
    return tanks, ports + [Port("End", [], [])], cost


# Each grade has tanks of its own, of which half start full. A leg burns about `share` of their room.
def separate_voyage(seed, grades, tank_count, port_count, share):
    rng = random.Random(seed)
    tanks, room = [], dict.fromkeys(grades, 0)
    for number in range(tank_count):
        grade, size = grades[number % len(grades)], rng.randrange(300, 900)
        tanks.append(Tank(size, size * (number < tank_count / 2), grade, takes={grade: None}))
        room[grade] += size
    ports = []
    for number in range(port_count):
        tons = {grade: int(room[grade] * share * rng.uniform(0.6, 1.4)) for grade in grades}
        legs = [Leg(rng.randrange(5, 12), tons[grade], grade, 100) for grade in grades]
        ports.append(Port(f"P{number}", [random_offer(rng, grade) for grade in grades], legs))
    return tanks, ports + [Port("End", [], [])]


def random_offer(rng, grade):
    return Offer(grade, Decimal(rng.randrange(50000, 90000)) / 100, rng.randrange(9000), rng.randrange(5))


def file_lines(tanks, ports):
    lines = []
    for number, tank in enumerate(tanks):
        lines.append(f"tank T{number} {tank.size} t holds {tank.tons} t {tank.grade} test {tank.tested_on} days")
        for grade, cleaning in tank.takes.items():
            lines.append(f"takes {grade}" + (" after cleaning %d days cost %s" % cleaning if cleaning else ""))
    for port in ports:
        lines.append(f"port {port.name}")
        lines += ["sells %s at %s fee %s test %d days" % offer for offer in port.offers]
        lines += ["leg %d days burns %d t %s reserve %d t" % leg for leg in port.legs]
    return lines


def plan(lines, effort, *options):
    command = [os.environ["PROGRAM"], "-", "--effort", str(effort), *options]
    answer = subprocess.run(command, input="\n".join(lines), capture_output=True, text=True)
    assert answer.returncode == 0, answer.stderr
    return answer


def rows(section):
    return [re.split(r" {2,}", line.strip()) for line in section.splitlines()[2:]]


def money(text):
    return Decimal(text.replace(",", ""))


# Takes the report's rows one by one as it sails, and notes the awkward cases that it meets.
class Engineer:
    def __init__(self, report, tanks):
        sections = report.split("\n\n")
        self.listed_cleanings = rows(sections.pop(1)) if sections[1].startswith("CLEANING\n") else None
        purchases, self.verdict, levels, burns, balances = sections
        self.purchases, self.levels, self.burns, self.balances = map(rows, (purchases, levels, burns, balances))
        assert levels.splitlines()[1].split() == ["Day", "Port"] + [f"T{number}" for number in range(len(tanks))]
        assert self.levels.pop(0) == ["size"] + [str(tank.size) for tank in tanks]
        if any(tank.takes for tank in tanks):
            assert self.levels.pop(0) == ["takes"] + ["/".join(tank.takes) or "any" for tank in tanks]
        self.tanks, self.cleanings, self.deliveries = [replace(tank) for tank in tanks], [], []
        self.day, self.legs_sailed, self.cost, self.bought, self.met = 0, 0, 0, [], set()

    def note(self, case, is_met):
        if is_met:
            self.met.add(case)

    def expect_levels(self, *heading):
        cells = [f"{t.tons} {t.grade}{'*' * (t.tested_on > self.day)}" if t.tons else "-" for t in self.tanks]
        assert self.levels.pop(0) == [*heading, *cells]

    def call_at(self, port):
        self.expect_levels(str(self.day), port.name, "arrive")
        on_sale, grades = list(port.offers), []
        while self.purchases and self.purchases[0][:2] == [str(self.day), port.name]:
            grade, tons, price, fee, charged, test_back, into = self.purchases.pop(0)[2:]
            offer = Offer(grade, money(price), money(fee), int(test_back.removeprefix("day ")) - self.day)
            on_sale.remove(offer)  # This fails if it isn't sold here, or is charged twice.
            self.load(offer, int(tons), into)
            assert money(charged) == offer.price * int(tons) + offer.fee
            self.cost += money(charged)
            grades.append(grade)
        if grades:
            self.expect_levels("leave")
        self.note("two deliveries of one grade at a port", len(set(grades)) < len(grades))
        self.note("a port that sells nothing", port.legs and not port.offers)
        self.note("a change of grade at sea", len({leg.grade for leg in port.legs if leg.tons}) > 1)

    def load(self, offer, tons, into):
        fills = [(int(number), int(share)) for number, share in re.findall(r"T(\d+): (\d+)", into)]
        assert sum(share for _, share in fills) == tons
        for number, share in fills:
            tank = self.tanks[number]
            assert tank.tons == 0 and 0 < share <= tank.size
            self.note("a tank that changes grade", not tank.is_starting_fuel and tank.grade != offer.grade)
            self.prepare(number, offer.grade)
            self.tanks[number] = Tank(tank.size, share, offer.grade, self.day + offer.test, False, tank.takes)
        self.bought.append((offer.grade, tons))
        self.deliveries.append((tons, (self.day, offer, [number for number, _ in fills])))
        self.note("a delivery into several tanks", len(fills) > 1)

    def prepare(self, number, grade):
        tank = self.tanks[number]
        assert not tank.takes or grade in tank.takes
        cleaning = tank.takes.get(grade)
        self.note("a fill that's spared a cleaning by the last fuel", cleaning and tank.grade == grade)
        if cleaning and tank.grade != grade:
            first_day = self.day - cleaning.days
            assert first_day >= tank.empty_from
            self.note("a cleaning that starts as soon as its tank is empty", first_day == tank.empty_from > 0)
            self.note("a tank that's cleaned twice", any(each[1] == number for each in self.cleanings))
            self.cleanings.append((first_day, number, self.day, grade, cleaning.cost))
            self.cost += cleaning.cost

    def expect_cleanings(self):
        needed = [
            [str(first_day), str(ready), f"T{number}", grade, f"{cost:,.2f}"]
            for first_day, number, ready, grade, cost in sorted(self.cleanings)
        ]
        assert self.listed_cleanings == (needed or None)

    def usable(self, grade, day):
        return sum(tank.tons for tank in self.tanks if tank.grade == grade and tank.tested_on <= day)

    def sail(self, leg, toward):
        self.legs_sailed += 1
        row = self.burns.pop(0)
        assert row[:4] == [str(self.legs_sailed), toward.name, leg.grade, str(leg.reserve)]
        draws = [row[5:]] if row[5:] else []
        while self.burns and len(self.burns[0]) == 3:
            draws.append(self.burns.pop(0))
        feed = [(int(day), int(tank[1:]), ton == 0) for day, tank, tons in draws for ton in range(int(tons))]
        assert len(feed) == leg.tons

        usable = [self.usable(leg.grade, self.day)]
        for ton, (from_day, number, is_first) in enumerate(feed):
            today, tank = self.day + ton * leg.days // leg.tons, self.tanks[number]
            assert from_day == today or not is_first
            assert tank.tons > 0 and tank.grade == leg.grade and tank.tested_on <= today
            tank.tons, tank.empty_from = tank.tons - 1, today + 1
            usable.append(self.usable(leg.grade, today))
            has_waited = tank.is_starting_fuel and tank.tested_on > 0
            self.note("starting fuel that waits for its test, and is then burned", has_waited)
        assert int(row[4]) == min(usable) >= leg.reserve
        self.note("a leg that burns nothing", leg.tons == 0)
        self.day += leg.days

    def expect_balances(self, first_tanks, ports):
        legs = [leg for port in ports for leg in port.legs]
        grades = {each.grade for each in first_tanks + legs + [offer for port in ports for offer in port.offers]}
        assert sorted(row[0] for row in self.balances) == sorted(grades)
        for grade, *figures in self.balances:
            start, burned, final = (
                sum(each.tons for each in items if each.grade == grade) for items in (first_tanks, legs, self.tanks)
            )
            bought = sum(tons for sold, tons in self.bought if sold == grade)
            assert figures == [str(tons) for tons in (start, bought, burned, final)]
            assert start + bought - burned == final
            assert bought == 0 or any(leg.grade == grade for leg in legs)


# What has to be said of the grades that no leg burns.
def warnings_for(lines):
    first_lines, burned = {}, set()
    for number, line in enumerate(lines, 1):
        if mention := re.search(r"(sells|takes|holds \d+ t|burns \d+ t) (\S+)", line):
            first_lines.setdefault(mention[2], number)
            if line.startswith("leg"):
                burned.add(mention[2])
    return [
        f"No leg burns {grade} (line {number}), so none is bought or used. Check its spelling."
        for grade, number in first_lines.items()
        if grade not in burned
    ]


def sail_report(report, tanks, ports):
    engineer = Engineer(report, tanks)
    for number, port in enumerate(ports):
        engineer.call_at(port)
        for leg in port.legs:
            engineer.sail(leg, ports[number + 1])
    assert not (engineer.purchases or engineer.levels or engineer.burns)
    engineer.expect_cleanings()
    engineer.expect_balances(tanks, ports)
    assert money(re.match(r"Total cost (\S+)\. ", engineer.verdict)[1]) == engineer.cost
    return engineer


# Follows the report, and checks the wording of its verdict.
def follow(tanks, ports, effort):
    print(f"{len(tanks)} tanks and {len(ports) - 1} ports")
    lines = file_lines(tanks, ports)
    engineer = sail_report(plan(lines, effort).stdout, tanks, ports)

    verdict = engineer.verdict
    figure = re.search(r"save at most (\S+)\. ", verdict)
    assert money(figure[1]) > 0 if figure else verdict.splitlines()[0].endswith("No plan costs less."), verdict
    warnings = verdict.splitlines()[2 if figure else 1 :]
    assert warnings == warnings_for(lines), verdict
    engineer.note("a grade that no leg burns, after a saving", figure and warnings)
    return Followed(engineer.cost, money(figure[1]) if figure else 0, engineer.met)


ROUNDING_CASES = {
    "no tons added",
    "the cheapest plan",
    "a saving, and a grade that no leg burns",
    "a delivery left alone",
    "a cleaning",
}


# Follows the reports with and without --round, and compares them. Returns the cases that were met.
def follow_rounded(tanks, ports, step):
    print(f"{len(tanks)} tanks and {len(ports) - 1} ports, in {step}s")
    lines = file_lines(tanks, ports)
    unrounded, rounded = plan(lines, 1), plan(lines, 1, "--round", str(step))
    before, after = (sail_report(answer.stdout, tanks, ports) for answer in (unrounded, rounded))
    assert [where for _, where in before.deliveries] == [where for _, where in after.deliveries]
    assert before.cleanings == after.cleanings

    # Each delivery is either rounded up, or left as it was and pointed out.
    left_alone = []
    for (planned, (day, offer, _)), (tons, _) in zip(before.deliveries, after.deliveries):
        assert planned <= tons < planned + step
        if tons % step:
            assert tons == planned
            left_alone.append((str(tons), offer.grade, str(day)))
    assert re.findall(r"The (\d+) t of (\S+) at .* \(day (\d+)\) isn't rounded", rounded.stderr) == left_alone
    assert unrounded.stderr == ""

    if before.deliveries == after.deliveries:
        assert rounded.stdout == unrounded.stdout
        return {"no tons added"}

    added, figure = after.cost - before.cost, re.search(r"save at most (\S+)\. ", before.verdict)
    expected = [f"Total cost {after.cost:,.2f}. Rounding added {added:,.2f} to the cheapest plan."]
    if figure:
        expected = [
            f"Total cost {after.cost:,.2f}. This is the best plan found before the search stopped.",
            f"Another could save at most {money(figure[1]) + added:,.2f}. A higher --effort searches longer.",
            f"Rounding added {added:,.2f}.",
        ]
    assert after.verdict.splitlines() == expected + warnings_for(lines), after.verdict
    cases = {
        "the cheapest plan": not figure,
        "a saving, and a grade that no leg burns": figure and warnings_for(lines),
        "a delivery left alone": left_alone,
        "a cleaning": after.cleanings,
    }
    return {case for case, is_met in cases.items() if is_met}


def check_voyages_with_no_takes():
    for seed, size in enumerate([(5, 8), (6, 12), (8, 15), (12, 20), (10, 50)]):
        followed = follow(*no_takes_voyage(seed, *size), effort=2)
        assert followed.saving < followed.cost * Decimal("0.03")


def check_awkward_voyages():
    met = set()
    for seed, size in enumerate([(6, 4), (7, 6), (7, 9), (8, 12), (10, 25)]):
        met |= follow(*awkward_voyage(seed, *size), effort=1).met
    assert met == AWKWARD_CASES, f"no voyage had {AWKWARD_CASES - met}"


# With cleanings too, 8 tanks and 12 ports should usually be settled at the usual effort. Some of
# these have no room to spare, and README.md gives savings of a few percent for them.
def check_cleanings():
    short = [follow(*piped_voyage(seed, 8, 12), effort=5) for seed in range(20)]
    long = follow(*piped_voyage(20, 12, 40), effort=5)
    met = set()
    for followed in short + [long]:
        assert followed.saving < followed.cost * Decimal("0.04")
        met |= followed.met
    assert met >= CLEANING_CASES, f"no voyage had {CLEANING_CASES - met}"
    savings = [followed.saving for followed in short]
    assert savings.count(0) >= 16, savings


# Grades in their own tanks are searched apart, and their plans are put together.
def check_separate_grades():
    for seed, size in enumerate([("FG", 8, 12), ("FGH", 12, 12), ("FGHIJ", 20, 10)]):
        assert follow(*separate_voyage(seed, *size, share=0.15), effort=5).saving == 0


# The first gets little further than the plain way. The limits are README.md's figures.
def check_savings_on_100_ports():
    for share, most in [(0.25, "0.18"), (0.1, "0.01")]:
        followed = follow(*separate_voyage(0, "F", 12, 100, share), effort=5)
        assert followed.saving < followed.cost * Decimal(most)


# These are too large for the models. No plan is cheaper than `least`, and one costs just that.
def check_savings_against_known_costs():
    was_beaten = False
    for seed in range(8):
        tanks, ports, least = voyage_with_known_cost(seed, 8, 60)
        followed = follow(tanks, ports, effort=1)
        assert followed.cost - followed.saving <= least <= followed.cost, (followed, least)
        was_beaten |= least < followed.cost
    assert was_beaten, "the search found every cheapest plan, so it takes harder voyages to test the saving"


def check_rounding():
    met = set()
    for seed, (size, step) in enumerate([((6, 4), 1), ((7, 6), 1000), ((8, 12), 50), ((10, 25), 25), ((12, 40), 10)]):
        for voyage in (awkward_voyage, piped_voyage):
            met |= follow_rounded(*voyage(seed, *size), step)
    assert met == ROUNDING_CASES, f"no voyage had {ROUNDING_CASES - met}"


check_voyages_with_no_takes()
check_awkward_voyages()
check_cleanings()
check_separate_grades()
check_savings_on_100_ports()
check_savings_against_known_costs()
check_rounding()
