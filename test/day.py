"""Times for a board.json that a test writes."""
import datetime

# The day begins in an hour, so the minutes that a test takes don't change anyone's capacity.
start = datetime.datetime.now(datetime.timezone.utc).replace(second=0, microsecond=0)
start += datetime.timedelta(hours=1)


def at(minutes):
    return (start + datetime.timedelta(minutes=minutes)).strftime("%Y-%m-%dT%H:%M:%SZ")
