"""A plain model of the neighbor, for writing saves. Moves are 1, 0 and -1.

The page reads a save only if its days follow from its policy, so it checks this model on every load.
"""
from collections import deque, namedtuple
from functools import cache
from itertools import product

Day = namedtuple("Day", "ours theirs our_height their_height")
Policy = namedtuple("Policy", "year date celebration offense length reprisal habit")
MOVES = {1: "raise", 0: "hold", -1: "lower"}


def ago(days, count):
    return days[-count] if count <= len(days) else Day(0, 0, 8, 8)


def toward(difference):
    return (difference > 0) - (difference < 0)


def lower_if(is_pleased):
    return -1 if is_pleased else 1


# Each is given a day, our move on the day before if there was one, and whether it's an anniversary.
OFFENSES = {
    "raising": lambda day, eve, is_festive: day.ours == 1,
    "looming": lambda day, eve, is_festive: day.our_height > day.their_height,
    "showing_up": lambda day, eve, is_festive: day.our_height + 3 <= day.their_height,
    "lowering_twice": lambda day, eve, is_festive: day.ours == eve == -1,
    "holding_twice": lambda day, eve, is_festive: day.ours == eve == 0,
    "changing_course": lambda day, eve, is_festive: day.ours != 0 and eve == -day.ours,
    "mimicry": lambda day, eve, is_festive: day.ours == day.theirs,
    "irreverence": lambda day, eve, is_festive: day.ours != 0 and is_festive,
}

REPRISALS = {"escalate": lambda last: 1, "sulk": lambda last: 0, "spite": lambda last: -last.ours}

# Each is given the last three days, latest first.
HABITS = {
    "copycat": lambda a, b, c: a.ours,
    "echo": lambda a, b, c: b.ours,
    "contrary": lambda a, b, c: -a.ours,
    "level": lambda a, b, c: toward(a.our_height - a.their_height),
    "one_up": lambda a, b, c: toward(a.our_height + 1 - a.their_height),
    "trend": lambda a, b, c: toward(a.ours + b.ours + c.ours),
    "patient": lambda a, b, c: lower_if(a.ours == 0),
    "steady": lambda a, b, c: lower_if(a.ours == b.ours),
    "restless": lambda a, b, c: lower_if(a.ours != b.ours),
    "flattered": lambda a, b, c: lower_if(a.ours == a.theirs),
}

POLICIES = [
    Policy(year, date, *rest)
    for year in (3, 4, 5) for date in range(1, year + 1)
    for rest in product(MOVES, OFFENSES, (2, 3, 4), REPRISALS, HABITS)
]


def is_anniversary(policy, number):
    return (number - policy.date) % policy.year == 0


def gave_offense(policy, days, number):
    eve = days[number - 2].ours if number > 1 else None
    return number > 0 and OFFENSES[policy.offense](days[number - 1], eve, is_anniversary(policy, number))


def grudge_left(policy, days):
    ages = (age for age in range(min(policy.length, len(days))) if gave_offense(policy, days, len(days) - age))
    return policy.length - next(ages, policy.length)


def answer(policy, days):
    """The article that decides the next morning, and its move."""
    if is_anniversary(policy, len(days) + 1):
        return "anniversary", policy.celebration
    if grudge_left(policy, days):
        return "grudge", REPRISALS[policy.reprisal](ago(days, 1))
    return "habit", HABITS[policy.habit](ago(days, 1), ago(days, 2), ago(days, 3))


def after_move(policy, days, ours):
    theirs, last = answer(policy, days)[1], ago(days, 1)
    heights = (min(12, max(1, it)) for it in (last.our_height + ours, last.their_height + theirs))
    return [*days, Day(ours, theirs, *heights)]


def is_low(day):
    return max(day.our_height, day.their_height) <= 3


@cache
def solution(policy):
    """Days that end with both poles low, or None if it finds none."""
    waiting, seen = deque([[]]), set()
    while waiting:
        days = waiting.popleft()
        if is_low(ago(days, 1)):
            return days
        outlook = (len(days) % policy.year, ago(days, 1), ago(days, 2).ours, grudge_left(policy, days))
        if outlook not in seen:
            seen.add(outlook)
            waiting.extend(after_move(policy, days, move) for move in MOVES)


def saved_history(policy, days, predictions):
    return {
        "policy": {
            "anniversary": {"year": policy.year, "date": policy.date, "move": MOVES[policy.celebration]},
            "grudge": {"offense": policy.offense, "length": policy.length, "reprisal": policy.reprisal},
            "habit": policy.habit,
        },
        "days": [{**day._asdict(), "ours": MOVES[day.ours], "theirs": MOVES[day.theirs]} for day in days],
        "predictions": [MOVES.get(it) for it in predictions],
    }


def saved_posting(policy, days, predictions, **rest):
    solved = solution(policy)
    return {
        "history": saved_history(policy, days, predictions),
        "solution": saved_history(policy, solved, [day.theirs for day in solved]),
        **rest,
    }
