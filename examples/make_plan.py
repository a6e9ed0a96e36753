"""Prints a plan for two of the sites in sites.csv. It begins with this hour, so it's never stale."""
import datetime

# Each site's usual load in MVA, and its load in a three-hour peak on each day.
LOADS = {"Mill Lane": (32, 48), "Harbour Road": (22, 30)}
PEAK_HOURS = (8, 9, 10)

this_hour = datetime.datetime.now(datetime.timezone.utc).replace(minute=0, second=0, microsecond=0)
print("name,time,load_mva")
for name, (usual, peak) in LOADS.items():
    # The hour may change before the run starts, so there's one to spare.
    for hour in range(49):
        time = this_hour + datetime.timedelta(hours=hour)
        print(f"{name},{time:%Y-%m-%dT%H:%M:%SZ},{peak if hour % 24 in PEAK_HOURS else usual}")
