"""An installer's estimate of how long a backup battery lasts."""

RESERVE_WH = 200  # The inverter shuts down with this much left.
IDLE_WATTS = 15
MAX_HOURS = 72  # Nothing longer is promised.


def backup_hours(battery_wh, load_watts, efficiency=0.9):
    if battery_wh < 0 or load_watts < 0 or efficiency <= 0:
        raise ValueError("that isn't a real system")
    usable_wh = max(battery_wh - RESERVE_WH, 0) * efficiency
    return min(usable_wh / (load_watts + IDLE_WATTS), MAX_HOURS)
