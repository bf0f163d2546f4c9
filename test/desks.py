"""Writes the board.json that a script begins with."""
import datetime
import json
import os

# The day begins in an hour, so the minutes that a test takes don't change anyone's capacity.
start = datetime.datetime.now(datetime.timezone.utc).replace(second=0, microsecond=0)
start += datetime.timedelta(hours=1)

names = [f"Reporter {n}" for n in range(100)]


def at(minutes):
    """Returns the time this long after the day begins, so at(-60) is now."""
    return (start + datetime.timedelta(minutes=minutes)).strftime("%Y-%m-%dT%H:%M:%SZ")


def saved_reporter(name, starts, ends):
    return {"name": name, "starts": at(starts), "ends": at(ends)}


def saved_story(title, due, minutes, reporter):
    return {"title": title, "deadline": at(due), "minutes": minutes, "editor": "Edna", "reporter": reporter}


def large_desk(shifts_start, first_due=0):
    """Returns 100 reporters, and 5,000 short stories that are dealt to them in turn."""
    reporters = [saved_reporter(name, shifts_start, 6000) for name in names]
    stories = [saved_story(f"Story {n}", first_due + n, 5, names[n % 100]) for n in range(5000)]
    return reporters, stories


def write_board(reporters, stories):
    """Writes the file, and returns its text."""
    text = json.dumps({"editors": ["Edna"], "reporters": reporters, "stories": stories})
    os.makedirs("desk", exist_ok=True)
    with open("desk/board.json", "w") as file:
        file.write(text)
    return text
